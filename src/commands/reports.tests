// Adding reports, and withdrawing them.
import server/scenarios { read_file, write_file }
import ../samples { reports, rule_table }
import ./tool { expect_refusal, has_row, output_of, with_tool }

test "reports are remembered, and count once" with scenarios {
  with_tool(() => {
    expect output_of("add first.csv first.csv").starts_with("Added 2 reports (2 already known).\n")
    saved = read_file("quirks.json")
    expect output_of("add first.csv").starts_with("Added 0 reports (2 already known).\n")
    expect read_file("quirks.json") == saved
    expect output_of("add first.csv second.csv").starts_with("Added 1 report (2 already known).\n")
    expect output_of("--book other.json add first.csv").starts_with("Added 2 reports")
  })
}

test "a person settles a conflict, and loading the report again doesn't undo that" with scenarios {
  with_tool(() => {
    write_file("more.csv", reports(["r4,psr,a,p,b,2,helped"]))
    _ = output_of("add first.csv second.csv more.csv")
    expect_refusal("withdraw r9 --reason typo", "there is no report with the id r9")
    expect output_of("withdraw R3 --reason 'bad cable'")
      == "Withdrew r3 (psr on a / p / b / 2: harmed).\n"
    expect output_of("withdraw r3 --reason again") == "r3 was withdrawn already.\n"

    output = output_of("add second.csv")
    expect has_row(output, "a p b 1..3 3 new")
    expect has_row(output, "Conflicts for a person to decide: none")
    expect has_row(output_of("harms"), "a p b 2 psr r3 none withdrawn: bad cable")

    write_file("again.csv", reports(["r5,psr,a,p,b,2,harmed"]))
    expect has_row(output_of("add again.csv"), "a p b 2 helped: r4; harmed: r5")
  })
}

test "a laptop whose harm was withdrawn is listed when it would gain the workaround"
    with scenarios {
  with_tool(() => {
    write_file("r.csv", reports([
      "1,psr,aster 14,lx140,k7,1.2,helped",
      "2,psr,aster 14,lx140,k7,1.4,harmed",
      "3,psr,aster 14,lx140,k7,1.6,helped",
    ]))
    expect has_row(output_of("add r.csv"), "Configurations whose treatment would change: 2")
    expect output_of("withdraw 2 --reason 'loose cable'")
      == "Withdrew 2 (psr on aster 14 / lx140 / k7 / 1.4: harmed).\n"
    expect output_of("propose") == """
      == psr ==

      Proposed rules: 1
        MODEL     PANEL  BOARD  FIRMWARE  CONFIRMED  CHANGE
        aster 14  lx140  k7     1.2..1.6  2          new

      Shipped rules to remove: none

      Configurations whose treatment would change: 3
        MODEL     PANEL  BOARD  FIRMWARE  WORKAROUND  EVIDENCE
        aster 14  lx140  k7     1.2       turns on    helped
        aster 14  lx140  k7     1.4       turns on    withdrawn
        aster 14  lx140  k7     1.6       turns on    helped

      Conflicts for a person to decide: none

      Untested configurations most worth borrowing: none

      """
  })
}

test "the evidence is withdrawn only if all of this workaround's reports are" with scenarios {
  with_tool(() => {
    write_file("broad.csv", rule_table(["psr,c,*,*,*,*"]))
    _ = output_of("shipped broad.csv")
    write_file("more.csv", reports([
      "w1,psr,a,p,b,1.1,helped",
      "w2,psr,a,p,b,1.1,no effect",
      "s1,aspm,a,p,b,1.1,no effect",
      "w3,aspm,a,p,b,1.2,harmed",
      "w4,psr,a,p,b,3,harmed",
      "w5,psr,c,p,b,1,helped",
      "s2,psr,c,p,b,2,harmed",
    ]))
    _ = output_of("add first.csv more.csv")
    for number in 1..=5 { _ = output_of("withdraw w{number} --reason typo") }

    expect output_of("propose").contains("""
      Configurations whose treatment would change: 6
        MODEL  PANEL  BOARD  FIRMWARE  WORKAROUND  EVIDENCE
        c      p      b      1         turns off   withdrawn
        c      p      b      2         turns off   harmed
        a      p      b      1         turns on    helped
        a      p      b      1.1       turns on    withdrawn
        a      p      b      1.2       turns on    untested
        a      p      b      3         turns on    helped
      """)
  })
}
