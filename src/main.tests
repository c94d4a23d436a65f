// These tests run the real main on a simulated machine.
import server/scenarios { run_command, write_file }
import ./commands/tool { expect_refusal, has_row, output_of, with_tool }
import ./samples { reports, table_with_exceptions }

test "a wrong command line exits with 2" with scenarios {
  with_tool(() => {
    expect run_command(
      each(
        "",
        "add",
        "frob",
        "propose --borrow 0",
        "withdraw r1",
        "withdraw r1 --reason ' '",
        "harms --exceptions",
      )
    ).exit_code == 2
    expect output_of("--help").contains("usage")
  })
}

// Ships a table with an exception, and returns what's printed for reports of harm by each rule.
fn ship_and_harm() -> Text {
  write_file("t.csv", table_with_exceptions([
    "psr,*,lx140,*,*,*,*,*,K9,*,*",
    "aspm,aster 14,lx140,k7,1.1,1.9,,,,,",
    "dim,birch 13,*,k8,*,*,,,,,",
  ]))
  expect output_of("shipped t.csv") == "Recorded release 1.\n"
  write_file("r.csv", reports([
    "1,psr,aster 14,lx140,k7,1.2,helped",
    "2,psr,birch 13,lx140,k8,1.2,harmed",
    "3,psr,cedar 15,lx140,k9,1.2,harmed",
    "4,psr,elm 12,zq1,k9,2.0,helped",
    "5,psr,elm 12,zq2,k9,2.0,helped",
    "6,psr,elm 12,zq3,k9,2.0,helped",
    "7,aspm,aster 14,lx140,k7,1.3,helped",
    "8,aspm,aster 14,lx140,k7,1.5,harmed",
    "9,aspm,aster 14,lx140,k7,1.6,harmed",
    "10,dim,birch 13,lx140,k8,1.2,harmed",
  ]))
  output_of("add r.csv")
}

// What's proposed for the other two workarounds, which is the same with or without --exceptions.
const dim_and_psr = """
  == dim ==

  Proposed rules: none

  Shipped rules to remove: 1
    MODEL     PANEL  BOARD  FIRMWARE  WHY
    birch 13  *      k8     *         harms birch 13 / lx140 / k8 / 1.2

  Configurations whose treatment would change: 1
    MODEL     PANEL  BOARD  FIRMWARE  WORKAROUND  EVIDENCE
    birch 13  lx140  k8     1.2       turns off   harmed

  Conflicts for a person to decide: none

  Untested configurations most worth borrowing: none

  == psr ==

  Proposed rules: 4
    MODEL   PANEL  BOARD  FIRMWARE  CONFIRMED  CHANGE    EXCEPT
    *       lx140  *      *         1          narrowed  * / * / k8 / *; * / * / k9 / *
    elm 12  zq1    k9     2.0       1          new       none
    elm 12  zq2    k9     2.0       1          new       none
    elm 12  zq3    k9     2.0       1          new       none

  Shipped rules to remove: 1
    MODEL  PANEL  BOARD  FIRMWARE  WHY                                EXCEPT
    *      lx140  *      *         harms birch 13 / lx140 / k8 / 1.2  * / * / k9 / *

  Configurations whose treatment would change: 4
    MODEL     PANEL  BOARD  FIRMWARE  WORKAROUND  EVIDENCE
    birch 13  lx140  k8     1.2       turns off   harmed
    elm 12    zq1    k9     2.0       turns on    helped
    elm 12    zq2    k9     2.0       turns on    helped
    elm 12    zq3    k9     2.0       turns on    helped

  Conflicts for a person to decide: none

  Untested configurations most worth borrowing: 1
    MODEL     PANEL  BOARD  FIRMWARE  WHY
    aster 14  lx140  k7     1.3       gets it, and was never tested

  """

test "a rule with an exception gains another, while the rest are cut" with scenarios {
  with_tool(() => {
    expect ship_and_harm()
      == """
        Added 10 reports (0 already known).

        == aspm ==

        Proposed rules: 1
          MODEL     PANEL  BOARD  FIRMWARE  CONFIRMED  CHANGE
          aster 14  lx140  k7     1.1..1.3  1          narrowed

        Shipped rules to remove: 1
          MODEL     PANEL  BOARD  FIRMWARE  WHY
          aster 14  lx140  k7     1.1..1.9  harms aster 14 / lx140 / k7 / 1.5 and 1 more

        Configurations whose treatment would change: 2
          MODEL     PANEL  BOARD  FIRMWARE  WORKAROUND  EVIDENCE
          aster 14  lx140  k7     1.5       turns off   harmed
          aster 14  lx140  k7     1.6       turns off   harmed

        Conflicts for a person to decide: none

        Untested configurations most worth borrowing: 1
          MODEL     PANEL  BOARD  FIRMWARE  WHY
          aster 14  lx140  k7     1.2       gets it, but a neighbor was harmed


        """
        + dim_and_psr
  })
}

test "harms and shipped heed exceptions, and don't spell them out" with scenarios {
  with_tool(() => {
    _ = ship_and_harm()
    expect output_of("harms") == """
      Reports of harm: 5
        MODEL     PANEL  BOARD  FIRMWARE  WORKAROUND  REPORT  SHIPPED RULES THAT MATCHED                     STATUS
        birch 13  lx140  k8     1.2       psr         2       * / lx140 / * / * in release 1                 standing
        cedar 15  lx140  k9     1.2       psr         3       none                                           standing
        aster 14  lx140  k7     1.5       aspm        8       aster 14 / lx140 / k7 / 1.1..1.9 in release 1  standing
        aster 14  lx140  k7     1.6       aspm        9       aster 14 / lx140 / k7 / 1.1..1.9 in release 1  standing
        birch 13  lx140  k8     1.2       dim         10      birch 13 / * / k8 / * in release 1             standing

      """

    write_file("t.csv", table_with_exceptions(["psr,*,lx140,*,*,*,cedar 15,*,*,*,*"]))
    expect output_of("shipped t.csv")
      == "Recorded release 2.\n"
        + "Warning: it applies psr to birch 13 / lx140 / k8 / 1.2, which has a standing report of harm.\n"
    expect output_of("harms").contains("* / lx140 / * / * in release 1, 2 ")
  })
}

test "with --exceptions, any rule that harms gains them in place of being cut" with scenarios {
  with_tool(() => {
    _ = ship_and_harm()
    output = output_of("propose --exceptions")
    expect output
      == """
        == aspm ==

        Proposed rules: 1
          MODEL     PANEL  BOARD  FIRMWARE  CONFIRMED  CHANGE    EXCEPT
          aster 14  lx140  k7     1.1..1.9  1          narrowed  aster 14 / lx140 / k7 / 1.5..1.6

        Shipped rules to remove: 1
          MODEL     PANEL  BOARD  FIRMWARE  WHY
          aster 14  lx140  k7     1.1..1.9  harms aster 14 / lx140 / k7 / 1.5 and 1 more

        Configurations whose treatment would change: 2
          MODEL     PANEL  BOARD  FIRMWARE  WORKAROUND  EVIDENCE
          aster 14  lx140  k7     1.5       turns off   harmed
          aster 14  lx140  k7     1.6       turns off   harmed

        Conflicts for a person to decide: none

        Untested configurations most worth borrowing: 1
          MODEL     PANEL  BOARD  FIRMWARE  WHY
          aster 14  lx140  k7     1.2       gets it, but a neighbor was harmed


        """
        + dim_and_psr
    expect output_of("add r.csv --exceptions") == "Added 0 reports (10 already known).\n\n{output}"
  })
}

// Six models that were helped by psr, and four of them by aspm, each with a board of its own.
fn trial() -> Text {
  var rows = List<Text>()
  models = ["aster 14", "birch 13", "cedar 15", "dune 16", "elm 12", "fir 11"]
  for (workaround, count) in [("psr", 18), ("aspm", 11)] {
    for n in 0..count {
      family = n / 3 + 1
      firmware = "{family}.{n % 3 * 2 + 2}"
      rows.push("{workaround},{models[n / 3]},lx140,k{family},{firmware},helped")
    }

    rows.push("{workaround},gum 14,lx140,k9,1.4,harmed")
    if workaround == "psr" { rows.push("psr,holly 13,lx140,k1,1.8,no effect") }
  }

  numbered = List.filled_by(rows.size, at => "{at + 1},{rows[at]}")
  reports(numbered.map(row => row[..]))
}

test "with --exceptions, rules are joined where there's enough evidence" with scenarios {
  with_tool(() => {
    write_file("r.csv", trial())
    expect output_of("add r.csv --exceptions") == """
      Added 32 reports (0 already known).

      == aspm ==

      Proposed rules: 4
        MODEL     PANEL  BOARD  FIRMWARE  CONFIRMED  CHANGE
        aster 14  lx140  k1     1.2..1.6  3          new
        birch 13  lx140  k2     2.2..2.6  3          new
        cedar 15  lx140  k3     3.2..3.6  3          new
        dune 16   lx140  k4     4.2..4.4  2          new

      Shipped rules to remove: none

      Configurations whose treatment would change: 11
        MODEL     PANEL  BOARD  FIRMWARE  WORKAROUND  EVIDENCE
        aster 14  lx140  k1     1.2       turns on    helped
        aster 14  lx140  k1     1.4       turns on    helped
        aster 14  lx140  k1     1.6       turns on    helped
        birch 13  lx140  k2     2.2       turns on    helped
        birch 13  lx140  k2     2.4       turns on    helped
        birch 13  lx140  k2     2.6       turns on    helped
        cedar 15  lx140  k3     3.2       turns on    helped
        cedar 15  lx140  k3     3.4       turns on    helped
        cedar 15  lx140  k3     3.6       turns on    helped
        dune 16   lx140  k4     4.2       turns on    helped
        dune 16   lx140  k4     4.4       turns on    helped

      Conflicts for a person to decide: none

      Untested configurations most worth borrowing: 1
        MODEL    PANEL  BOARD  FIRMWARE  WHY
        dune 16  lx140  k4     4.6       could widen a rule

      == psr ==

      Proposed rules: 1
        MODEL  PANEL  BOARD  FIRMWARE  CONFIRMED  CHANGE  EXCEPT
        *      lx140  *      *         18         new     * / * / k9 / *; holly 13 / * / * / *

      Shipped rules to remove: none

      Configurations whose treatment would change: 18
        MODEL     PANEL  BOARD  FIRMWARE  WORKAROUND  EVIDENCE
        aster 14  lx140  k1     1.2       turns on    helped
        aster 14  lx140  k1     1.4       turns on    helped
        aster 14  lx140  k1     1.6       turns on    helped
        birch 13  lx140  k2     2.2       turns on    helped
        birch 13  lx140  k2     2.4       turns on    helped
        birch 13  lx140  k2     2.6       turns on    helped
        cedar 15  lx140  k3     3.2       turns on    helped
        cedar 15  lx140  k3     3.4       turns on    helped
        cedar 15  lx140  k3     3.6       turns on    helped
        dune 16   lx140  k4     4.2       turns on    helped
        dune 16   lx140  k4     4.4       turns on    helped
        dune 16   lx140  k4     4.6       turns on    helped
        elm 12    lx140  k5     5.2       turns on    helped
        elm 12    lx140  k5     5.4       turns on    helped
        elm 12    lx140  k5     5.6       turns on    helped
        fir 11    lx140  k6     6.2       turns on    helped
        fir 11    lx140  k6     6.4       turns on    helped
        fir 11    lx140  k6     6.6       turns on    helped

      Conflicts for a person to decide: none

      Untested configurations most worth borrowing: none

      """
  })
}

test "a table that fits is joined too, and keeps an exception that was written by hand"
    with scenarios {
  with_tool(() => {
    write_file("r.csv", trial())
    _ = output_of("add r.csv")
    write_file("t.csv", table_with_exceptions([
      "psr,*,lx140,k1,1.2,1.6,ivy 15,*,*,*,*",
      "psr,birch 13,lx140,k2,2.2,2.6,,,,,",
      "psr,cedar 15,lx140,k3,3.2,3.6,,,,,",
      "psr,dune 16,lx140,k4,4.2,4.6,,,,,",
      "psr,elm 12,lx140,k5,5.2,5.6,,,,,",
      "psr,fir 11,lx140,k6,6.2,6.6,,,,,",
      "aspm,aster 14,lx140,k1,1.2,1.6,,,,,",
      "aspm,birch 13,lx140,k2,2.2,2.6,,,,,",
      "aspm,cedar 15,lx140,k3,3.2,3.6,,,,,",
      "aspm,dune 16,lx140,k4,4.2,4.4,,,,,",
    ]))
    expect output_of("shipped t.csv") == "Recorded release 1.\n"
    expect output_of("propose --exceptions") == """
      == aspm ==

      Proposed rules: 4
        MODEL     PANEL  BOARD  FIRMWARE  CONFIRMED  CHANGE
        aster 14  lx140  k1     1.2..1.6  3          kept
        birch 13  lx140  k2     2.2..2.6  3          kept
        cedar 15  lx140  k3     3.2..3.6  3          kept
        dune 16   lx140  k4     4.2..4.4  2          kept

      Shipped rules to remove: none

      Configurations whose treatment would change: none

      Conflicts for a person to decide: none

      Untested configurations most worth borrowing: 1
        MODEL    PANEL  BOARD  FIRMWARE  WHY
        dune 16  lx140  k4     4.6       could widen a rule

      == psr ==

      Proposed rules: 2
        MODEL  PANEL  BOARD  FIRMWARE  CONFIRMED  CHANGE   EXCEPT
        *      lx140  *      *         18         widened  * / * / k9 / *; holly 13 / * / * / *; ivy 15 / * / * / *
        *      lx140  k1     1.2..1.6  3          kept     ivy 15 / * / * / *

      Shipped rules to remove: 5
        MODEL     PANEL  BOARD  FIRMWARE  WHY
        birch 13  lx140  k2     2.2..2.6  part of a wider rule
        cedar 15  lx140  k3     3.2..3.6  part of a wider rule
        dune 16   lx140  k4     4.2..4.6  part of a wider rule
        elm 12    lx140  k5     5.2..5.6  part of a wider rule
        fir 11    lx140  k6     6.2..6.6  part of a wider rule

      Configurations whose treatment would change: none

      Conflicts for a person to decide: none

      Untested configurations most worth borrowing: none

      """
    expect has_row(output_of("propose"), "Proposed rules: 6")
  })
}

test "closed exceptions outlast stretching, joining and harm to another laptop" with scenarios {
  with_tool(() => {
    write_file("t.csv", table_with_exceptions([
      "psr,aster,lx,*,1,5,*,*,k9,*,*",
      "dim,*,lx,*,*,*,aster,*,k9,*,*",
      "aspm,aster,lx,k7,1,5,*,*,*,3,3",
    ]))
    expect output_of("shipped t.csv") == "Recorded release 1.\n"
    write_file("r.csv", reports([
      "1,psr,aster,lx,k1,1,helped",
      "2,psr,aster,lx,k2,2,helped",
      "3,psr,aster,lx,k3,7,helped",
      "4,psr,aster,lx,k9,6,helped",
      "5,dim,birch,lx,k9,1,harmed",
      "6,aspm,birch,lx,k7,1,helped",
      "7,aspm,birch,lx,k7,3,helped",
      "8,aspm,cedar,lx,k7,1,helped",
      "9,aspm,cedar,lx,k7,2,helped",
      "10,aspm,cedar,lx,k7,5,helped",
      "11,aspm,dune,lx,k7,2,helped",
      "12,aspm,dune,lx,k7,4,helped",
    ]))
    usual = output_of("add r.csv")
    expect usual == """
      Added 12 reports (0 already known).

      == aspm ==

      Proposed rules: 4
        MODEL  PANEL  BOARD  FIRMWARE  CONFIRMED  CHANGE  EXCEPT
        aster  lx     k7     1..5      0          kept    * / * / * / 3
        birch  lx     k7     1..3      2          new     none
        cedar  lx     k7     1..5      3          new     none
        dune   lx     k7     2..4      2          new     none

      Shipped rules to remove: none

      Configurations whose treatment would change: 7
        MODEL  PANEL  BOARD  FIRMWARE  WORKAROUND  EVIDENCE
        birch  lx     k7     1         turns on    helped
        birch  lx     k7     3         turns on    helped
        cedar  lx     k7     1         turns on    helped
        cedar  lx     k7     2         turns on    helped
        cedar  lx     k7     5         turns on    helped
        dune   lx     k7     2         turns on    helped
        dune   lx     k7     4         turns on    helped

      Conflicts for a person to decide: none

      Untested configurations most worth borrowing: 1
        MODEL  PANEL  BOARD  FIRMWARE  WHY
        birch  lx     k9     1         could widen a rule

      == dim ==

      Proposed rules: 1
        MODEL  PANEL  BOARD  FIRMWARE  CONFIRMED  CHANGE    EXCEPT
        *      lx     *      *         0          narrowed  * / * / k9 / *; aster / * / k9 / *

      Shipped rules to remove: 1
        MODEL  PANEL  BOARD  FIRMWARE  WHY                        EXCEPT
        *      lx     *      *         harms birch / lx / k9 / 1  aster / * / k9 / *

      Configurations whose treatment would change: 1
        MODEL  PANEL  BOARD  FIRMWARE  WORKAROUND  EVIDENCE
        birch  lx     k9     1         turns off   harmed

      Conflicts for a person to decide: none

      Untested configurations most worth borrowing: 5
        MODEL  PANEL  BOARD  FIRMWARE  WHY
        birch  lx     k7     1         gets it, but a neighbor was harmed
        aster  lx     k1     1         gets it, and was never tested
        aster  lx     k2     2         gets it, and was never tested
        aster  lx     k3     7         gets it, and was never tested
        cedar  lx     k7     1         gets it, and was never tested

      == psr ==

      Proposed rules: 1
        MODEL  PANEL  BOARD  FIRMWARE  CONFIRMED  CHANGE   EXCEPT
        aster  lx     *      1..7      4          widened  aster / lx / k9 / 1..5

      Shipped rules to remove: 1
        MODEL  PANEL  BOARD  FIRMWARE  WHY                   EXCEPT
        aster  lx     *      1..5      part of a wider rule  * / * / k9 / *

      Configurations whose treatment would change: 2
        MODEL  PANEL  BOARD  FIRMWARE  WORKAROUND  EVIDENCE
        aster  lx     k3     7         turns on    helped
        aster  lx     k9     6         turns on    helped

      Conflicts for a person to decide: none

      Untested configurations most worth borrowing: none

      """

    // Joining changes only the rules for aspm.
    joined = """
      == aspm ==

      Proposed rules: 1
        MODEL  PANEL  BOARD  FIRMWARE  CONFIRMED  CHANGE   EXCEPT
        *      lx     k7     1..5      7          widened  aster / lx / k7 / 3

      Shipped rules to remove: 1
        MODEL  PANEL  BOARD  FIRMWARE  WHY                   EXCEPT
        aster  lx     k7     1..5      part of a wider rule  * / * / * / 3


      """
    rest = usual.cut_text("Shipped rules to remove: none\n\n").1 else panic("it's printed above")
    expect output_of("propose --exceptions") == joined + rest
  })
}

test "a team takes stock, ships a table, adds reports and settles a conflict" with scenarios {
  with_tool(() => {
    write_file(
      "i.csv",
      "Firmware,Owner,Board,Panel,Model\r\n"
        + "1.3,lab,k7,lx140,aster 14\r\n"
        + "1.4,lab,k7,lx140,dune 14\r\n"
        + ",,,,\r\n"
        + "1.2,\"lab, shelf 2\",k9,lx140,elm 16\r\n"
        + "1.2,,k8,lx140,fir 11\r\n"
        + "1.3,sales,K7,LX140, Aster  14\r\n",
    )
    expect output_of("inventory i.csv") == "The inventory has 4 configurations.\n"

    shipped = [
      "psr,*,lx140,*,*,*,,,,,",
      "dim,gum,zq,k1,a1,a5,,,,,",
      "dim,gum,zq,k1,b7,b9,,,,,",
      "dim,ivy,wx,k2,1.0,1.2,,,,,",
      "dim,ivy,wx,k2,1.2.4,1.2.6,,,,,",
      "aspm,holly,yv,*,1,8,*,*,k9,*,*",
      "aspm,holly,yv,*,3,4,holly,yv,k9,*,*",
    ]
    write_file("t.csv", table_with_exceptions(shipped))
    expect output_of("shipped t.csv") == "Recorded release 1.\n"

    write_file("r.csv", reports([
      "1,psr,aster 14,lx140,k7,1.2,helped",
      "2,psr,birch 13,lx140,k7,1.4,helped",
      "3,psr,cedar 15,lx140,k9,1.2,harmed",
      "4,psr,cedar 15,lx140,k9,1.2,helped",
      "5,dim,gum,zq,k1,b5,helped",
      "6,dim,ivy,wx,k2,1.2.3,helped",
      "7,aspm,holly,yv,k1,1,helped",
      "8,aspm,holly,yv,k2,1,helped",
      "9,aspm,holly,yv,k3,9,helped",
      "1,PSR,Aster 14,LX140,K7,1.2,Helped",
    ]))
    expect output_of("add r.csv --borrow 2") == """
      Added 9 reports (1 already known).

      == aspm ==

      Proposed rules: 3
        MODEL  PANEL  BOARD  FIRMWARE  CONFIRMED  CHANGE  EXCEPT
        holly  yv     *      1..8      2          kept    * / * / k9 / *
        holly  yv     *      3..4      0          kept    holly / yv / k9 / *
        holly  yv     k3     9         1          new     none

      Shipped rules to remove: none

      Configurations whose treatment would change: 1
        MODEL  PANEL  BOARD  FIRMWARE  WORKAROUND  EVIDENCE
        holly  yv     k3     9         turns on    helped

      Conflicts for a person to decide: none

      Untested configurations most worth borrowing: none

      == dim ==

      Proposed rules: 4
        MODEL  PANEL  BOARD  FIRMWARE      CONFIRMED  CHANGE
        gum    zq     k1     a1..b5        1          widened
        gum    zq     k1     b7..b9        0          kept
        ivy    wx     k2     1.0..1.2      0          kept
        ivy    wx     k2     1.2.3..1.2.6  1          widened

      Shipped rules to remove: 2
        MODEL  PANEL  BOARD  FIRMWARE      WHY
        gum    zq     k1     a1..a5        part of a wider rule
        ivy    wx     k2     1.2.4..1.2.6  part of a wider rule

      Configurations whose treatment would change: 2
        MODEL  PANEL  BOARD  FIRMWARE  WORKAROUND  EVIDENCE
        gum    zq     k1     b5        turns on    helped
        ivy    wx     k2     1.2.3     turns on    helped

      Conflicts for a person to decide: none

      Untested configurations most worth borrowing: none

      == psr ==

      Proposed rules: 2
        MODEL  PANEL  BOARD  FIRMWARE  CONFIRMED  CHANGE
        *      lx140  k7     *         2          narrowed
        *      lx140  k8     *         0          narrowed

      Shipped rules to remove: 1
        MODEL  PANEL  BOARD  FIRMWARE  WHY
        *      lx140  *      *         harms cedar 15 / lx140 / k9 / 1.2

      Configurations whose treatment would change: 2
        MODEL     PANEL  BOARD  FIRMWARE  WORKAROUND  EVIDENCE
        cedar 15  lx140  k9     1.2       turns off   conflict
        elm 16    lx140  k9     1.2       turns off   untested

      Conflicts for a person to decide: 1
        MODEL     PANEL  BOARD  FIRMWARE  REPORTS
        cedar 15  lx140  k9     1.2       helped: 4; harmed: 3

      Untested configurations most worth borrowing: 2
        MODEL     PANEL  BOARD  FIRMWARE  WHY
        elm 16    lx140  k9     1.2       would lose it
        aster 14  lx140  k7     1.3       gets it, and was never tested

      """

    write_file("again.csv", table_with_exceptions(shipped.reversed()))
    expect output_of("shipped again.csv")
      == "That is release 1 already.\n"
        + "Warning: it applies psr to cedar 15 / lx140 / k9 / 1.2, which has a standing report of harm.\n"

    write_file("clash.csv", reports([
      "10,psr,dune 14,lx140,k7,1.4,harmed",
      "2,psr,birch 13,lx140,k7,1.4,harmed",
    ]))
    expect_refusal(
      "add clash.csv",
      "report 2 already says something else (psr on birch 13 / lx140 / k7 / 1.4: helped), "
        + "so this one needs its own id",
    )

    expect output_of("withdraw 3 --reason 'loose cable'")
      == "Withdrew 3 (psr on cedar 15 / lx140 / k9 / 1.2: harmed).\n"
    expect_refusal("correct 3 --board k8", "report 3 was withdrawn, so it can't be corrected")
    expect output_of("harms") == """
      Reports of harm: 1
        MODEL     PANEL  BOARD  FIRMWARE  WORKAROUND  REPORT  SHIPPED RULES THAT MATCHED      STATUS
        cedar 15  lx140  k9     1.2       psr         3       * / lx140 / * / * in release 1  withdrawn: loose cable

      """
  })
}
