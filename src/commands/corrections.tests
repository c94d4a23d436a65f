// Correcting a report.
import server/scenarios { CommandResult, read_file, run_command, write_file }
import ../samples { reports }
import ./tool { expect_refusal, has_row, output_of, with_tool }

test "a corrected report is evidence about the configuration that it now names" with scenarios {
  with_tool(() => {
    write_file("r.csv", reports([
      "1,psr,aster 14,lx140,k7,1.2,helped",
      "2,psr,astr 14,lx140,k7,1.4,harmed",
      "3,psr,aster 14,lx140,k7,1.6,helped",
      "4,psr,aster 14,lx140,kk7,v1.6,no effect",
      "5,psr,aster 14,lx140,k7,1.8,helped",
    ]))
    expect output_of("add r.csv") == """
      Added 5 reports (0 already known).

      == psr ==

      Proposed rules: 1
        MODEL     PANEL  BOARD  FIRMWARE  CONFIRMED  CHANGE
        aster 14  lx140  k7     1.2..1.8  3          new

      Shipped rules to remove: none

      Configurations whose treatment would change: 3
        MODEL     PANEL  BOARD  FIRMWARE  WORKAROUND  EVIDENCE
        aster 14  lx140  k7     1.2       turns on    helped
        aster 14  lx140  k7     1.6       turns on    helped
        aster 14  lx140  k7     1.8       turns on    helped

      Conflicts for a person to decide: none

      Untested configurations most worth borrowing: none

      """
    expect output_of("correct 2 --model 'Aster  14'")
      == "Corrected 2 (psr on aster 14 / lx140 / k7 / 1.4: harmed).\n"
    expect output_of("correct 4 --firmware 1.6 --board K7")
      == "Corrected 4 (psr on aster 14 / lx140 / k7 / 1.6: no effect).\n"

    write_file("fixed.csv", reports(["2,psr,aster 14,lx140,k7,1.4,harmed"]))
    expect output_of("add fixed.csv") == """
      Added 0 reports (1 already known).

      == psr ==

      Proposed rules: 2
        MODEL     PANEL  BOARD  FIRMWARE  CONFIRMED  CHANGE
        aster 14  lx140  k7     1.2       1          new
        aster 14  lx140  k7     1.8       1          new

      Shipped rules to remove: none

      Configurations whose treatment would change: 2
        MODEL     PANEL  BOARD  FIRMWARE  WORKAROUND  EVIDENCE
        aster 14  lx140  k7     1.2       turns on    helped
        aster 14  lx140  k7     1.8       turns on    helped

      Conflicts for a person to decide: 1
        MODEL     PANEL  BOARD  FIRMWARE  REPORTS
        aster 14  lx140  k7     1.6       helped: 3; no effect: 4

      Untested configurations most worth borrowing: none

      """
    expect output_of("harms") == """
      Reports of harm: 1
        MODEL     PANEL  BOARD  FIRMWARE  WORKAROUND  REPORT  SHIPPED RULES THAT MATCHED  STATUS
        aster 14  lx140  k7     1.4       psr         2       none                        standing

      """

    saved = read_file("quirks.json")
    expect output_of("correct 2 --model 'ASTER 14' --panel lx140") == "2 says that already.\n"
    expect output_of("add r.csv").starts_with("Added 0 reports (5 already known).\n")
    expect read_file("quirks.json") == saved
    expect_refusal("correct 9 --model 'aster 14'", "there is no report with the id 9")
    expect run_command("correct 2") == CommandResult {
      exit_code: 2,
      stderr: "quirks: give at least one of --model, --panel, --board and --firmware (see --help)\n",
    }
  })
}

test "a report can be corrected again, until it's withdrawn" with scenarios {
  with_tool(() => {
    _ = output_of("add second.csv")
    _ = output_of("correct r3 --panel q")
    expect output_of("correct R3 --board k") == "Corrected r3 (psr on a / q / k / 2: harmed).\n"
    expect output_of("withdraw r3 --reason x") == "Withdrew r3 (psr on a / q / k / 2: harmed).\n"
    expect_refusal(
      each("correct r3 --board b", "correct r3 --board k"),
      "report r3 was withdrawn, so it can't be corrected",
    )
  })
}

test "a laptop that harm was corrected away from is listed when it would gain the workaround"
    with scenarios {
  with_tool(() => {
    _ = output_of("add first.csv second.csv")
    _ = output_of("correct r3 --firmware 4")
    output = output_of("propose")
    expect has_row(output, "a p b 1..3 2 new") and has_row(output, "a p b 2 turns on untested")
  })
}

test "a shipped rule is cut around harm that's corrected into it" with scenarios {
  with_tool(() => {
    write_file("typo.csv", reports(["r3,psr,a,p,b,v2,harmed"]))
    _ = output_of("shipped wide.csv")
    _ = output_of("inventory lab.csv")
    expect has_row(output_of("add first.csv typo.csv"), "a p b 1..3 2 kept")

    _ = output_of("correct r3 --firmware 2")
    output = output_of("propose")
    expect has_row(output, "a p b 2 turns off harmed")
      and has_row(output, "a p b 1..1.5 1 narrowed")
    expect has_row(output_of("harms"), "a p b 2 psr r3 a / p / b / 1..3 in release 1 standing")
  })
}

test "a correction can't give what a file couldn't" with scenarios {
  with_tool(() => {
    _ = output_of("add first.csv")
    saved = read_file("quirks.json")
    option = each("--model", "--panel", "--board", "--firmware")
    value = each("", " ", "*", "a*", "1.*")
    why = if value.size > 1 {
      ": must not have a * among other characters"
    } else {
      " must not be blank, be * or have control characters"
    }

    expect run_command("correct r1 {option} '{value}'")
      == CommandResult { exit_code: 2, stderr: "quirks: {option}{why} (see --help)\n" }
    expect read_file("quirks.json") == saved
  })
}
