// The command line as a whole. The tests of each subject are in commands/.
import server/scenarios { run_command, write_file }
import ./commands/tool { expect_refusal, output_of, with_tool }
import ./samples { reports, table_with_exceptions }

test "a wrong command line exits with 2" with scenarios {
  with_tool(() => {
    expect run_command(
      each(
        "",
        "add",
        "frob",
        "propose --borrow 0",
        "withdraw r1",
        "withdraw r1 --reason ' '",
        "harms --exceptions",
      )
    ).exit_code == 2
    expect output_of("--help").contains("usage")
  })
}

test "a team takes stock, ships a table, adds reports and settles a conflict" with scenarios {
  with_tool(() => {
    write_file(
      "i.csv",
      "Firmware,Owner,Board,Panel,Model\r\n"
        + "1.3,lab,k7,lx140,aster 14\r\n"
        + "1.4,lab,k7,lx140,dune 14\r\n"
        + ",,,,\r\n"
        + "1.2,\"lab, shelf 2\",k9,lx140,elm 16\r\n"
        + "1.2,,k8,lx140,fir 11\r\n"
        + "1.3,sales,K7,LX140, Aster  14\r\n",
    )
    expect output_of("inventory i.csv") == "The inventory has 4 configurations.\n"

    shipped = [
      "psr,*,lx140,*,*,*,,,,,",
      "dim,gum,zq,k1,a1,a5,,,,,",
      "dim,gum,zq,k1,b7,b9,,,,,",
      "dim,ivy,wx,k2,1.0,1.2,,,,,",
      "dim,ivy,wx,k2,1.2.4,1.2.6,,,,,",
      "aspm,holly,yv,*,1,8,*,*,k9,*,*",
      "aspm,holly,yv,*,3,4,holly,yv,k9,*,*",
    ]
    write_file("t.csv", table_with_exceptions(shipped))
    expect output_of("shipped t.csv") == "Recorded release 1.\n"

    write_file("r.csv", reports([
      "1,psr,aster 14,lx140,k7,1.2,helped",
      "2,psr,birch 13,lx140,k7,1.4,helped",
      "3,psr,cedar 15,lx140,k9,1.2,harmed",
      "4,psr,cedar 15,lx140,k9,1.2,helped",
      "5,dim,gum,zq,k1,b5,helped",
      "6,dim,ivy,wx,k2,1.2.3,helped",
      "7,aspm,holly,yv,k1,1,helped",
      "8,aspm,holly,yv,k2,1,helped",
      "9,aspm,holly,yv,k3,9,helped",
      "1,PSR,Aster 14,LX140,K7,1.2,Helped",
    ]))
    expect output_of("add r.csv --borrow 2") == """
      Added 9 reports (1 already known).

      == aspm ==

      Proposed rules: 3
        MODEL  PANEL  BOARD  FIRMWARE  CONFIRMED  CHANGE  EXCEPT
        holly  yv     *      1..8      2          kept    * / * / k9 / *
        holly  yv     *      3..4      0          kept    holly / yv / k9 / *
        holly  yv     k3     9         1          new     none

      Shipped rules to remove: none

      Configurations whose treatment would change: 1
        MODEL  PANEL  BOARD  FIRMWARE  WORKAROUND  EVIDENCE
        holly  yv     k3     9         turns on    helped

      Conflicts for a person to decide: none

      Untested configurations most worth borrowing: none

      == dim ==

      Proposed rules: 4
        MODEL  PANEL  BOARD  FIRMWARE      CONFIRMED  CHANGE
        gum    zq     k1     a1..b5        1          widened
        gum    zq     k1     b7..b9        0          kept
        ivy    wx     k2     1.0..1.2      0          kept
        ivy    wx     k2     1.2.3..1.2.6  1          widened

      Shipped rules to remove: 2
        MODEL  PANEL  BOARD  FIRMWARE      WHY
        gum    zq     k1     a1..a5        part of a wider rule
        ivy    wx     k2     1.2.4..1.2.6  part of a wider rule

      Configurations whose treatment would change: 2
        MODEL  PANEL  BOARD  FIRMWARE  WORKAROUND  EVIDENCE
        gum    zq     k1     b5        turns on    helped
        ivy    wx     k2     1.2.3     turns on    helped

      Conflicts for a person to decide: none

      Untested configurations most worth borrowing: none

      == psr ==

      Proposed rules: 2
        MODEL  PANEL  BOARD  FIRMWARE  CONFIRMED  CHANGE
        *      lx140  k7     *         2          narrowed
        *      lx140  k8     *         0          narrowed

      Shipped rules to remove: 1
        MODEL  PANEL  BOARD  FIRMWARE  WHY
        *      lx140  *      *         harms cedar 15 / lx140 / k9 / 1.2

      Configurations whose treatment would change: 2
        MODEL     PANEL  BOARD  FIRMWARE  WORKAROUND  EVIDENCE
        cedar 15  lx140  k9     1.2       turns off   conflict
        elm 16    lx140  k9     1.2       turns off   untested

      Conflicts for a person to decide: 1
        MODEL     PANEL  BOARD  FIRMWARE  REPORTS
        cedar 15  lx140  k9     1.2       helped: 4; harmed: 3

      Untested configurations most worth borrowing: 2
        MODEL     PANEL  BOARD  FIRMWARE  WHY
        elm 16    lx140  k9     1.2       would lose it
        aster 14  lx140  k7     1.3       gets it, and was never tested

      """

    write_file("again.csv", table_with_exceptions(shipped.reversed()))
    expect output_of("shipped again.csv")
      == "That is release 1 already.\n"
        + "Warning: it applies psr to cedar 15 / lx140 / k9 / 1.2, which has a standing report of harm.\n"

    write_file("clash.csv", reports([
      "10,psr,dune 14,lx140,k7,1.4,harmed",
      "2,psr,birch 13,lx140,k7,1.4,harmed",
    ]))
    expect_refusal(
      "add clash.csv",
      "report 2 already says something else (psr on birch 13 / lx140 / k7 / 1.4: helped), "
        + "so this one needs its own id",
    )

    expect output_of("withdraw 3 --reason 'loose cable'")
      == "Withdrew 3 (psr on cedar 15 / lx140 / k9 / 1.2: harmed).\n"
    expect_refusal("correct 3 --board k8", "report 3 was withdrawn, so it can't be corrected")
    expect output_of("harms") == """
      Reports of harm: 1
        MODEL     PANEL  BOARD  FIRMWARE  WORKAROUND  REPORT  SHIPPED RULES THAT MATCHED      STATUS
        cedar 15  lx140  k9     1.2       psr         3       * / lx140 / * / * in release 1  withdrawn: loose cable

      """
  })
}
