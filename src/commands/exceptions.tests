// Rules that have exceptions, or gain them.
import server/scenarios { write_file }
import ../samples { reports, table_with_exceptions }
import ./tool { output_of, with_tool }

// Ships a table with an exception, and returns what's printed for reports of harm by each rule.
fn ship_and_harm() -> Text {
  write_file("t.csv", table_with_exceptions([
    "psr,*,lx140,*,*,*,*,*,K9,*,*",
    "aspm,aster 14,lx140,k7,1.1,1.9,,,,,",
    "dim,birch 13,*,k8,*,*,,,,,",
  ]))
  expect output_of("shipped t.csv") == "Recorded release 1.\n"
  write_file("r.csv", reports([
    "1,psr,aster 14,lx140,k7,1.2,helped",
    "2,psr,birch 13,lx140,k8,1.2,harmed",
    "3,psr,cedar 15,lx140,k9,1.2,harmed",
    "4,psr,elm 12,zq1,k9,2.0,helped",
    "5,psr,elm 12,zq2,k9,2.0,helped",
    "6,psr,elm 12,zq3,k9,2.0,helped",
    "7,aspm,aster 14,lx140,k7,1.3,helped",
    "8,aspm,aster 14,lx140,k7,1.5,harmed",
    "9,aspm,aster 14,lx140,k7,1.6,harmed",
    "10,dim,birch 13,lx140,k8,1.2,harmed",
  ]))
  output_of("add r.csv")
}

// What's proposed for the other two workarounds, which is the same with or without --exceptions.
const dim_and_psr = """
  == dim ==

  Proposed rules: none

  Shipped rules to remove: 1
    MODEL     PANEL  BOARD  FIRMWARE  WHY
    birch 13  *      k8     *         harms birch 13 / lx140 / k8 / 1.2

  Configurations whose treatment would change: 1
    MODEL     PANEL  BOARD  FIRMWARE  WORKAROUND  EVIDENCE
    birch 13  lx140  k8     1.2       turns off   harmed

  Conflicts for a person to decide: none

  Untested configurations most worth borrowing: none

  == psr ==

  Proposed rules: 4
    MODEL   PANEL  BOARD  FIRMWARE  CONFIRMED  CHANGE    EXCEPT
    *       lx140  *      *         1          narrowed  * / * / k8 / *; * / * / k9 / *
    elm 12  zq1    k9     2.0       1          new       none
    elm 12  zq2    k9     2.0       1          new       none
    elm 12  zq3    k9     2.0       1          new       none

  Shipped rules to remove: 1
    MODEL  PANEL  BOARD  FIRMWARE  WHY                                EXCEPT
    *      lx140  *      *         harms birch 13 / lx140 / k8 / 1.2  * / * / k9 / *

  Configurations whose treatment would change: 4
    MODEL     PANEL  BOARD  FIRMWARE  WORKAROUND  EVIDENCE
    birch 13  lx140  k8     1.2       turns off   harmed
    elm 12    zq1    k9     2.0       turns on    helped
    elm 12    zq2    k9     2.0       turns on    helped
    elm 12    zq3    k9     2.0       turns on    helped

  Conflicts for a person to decide: none

  Untested configurations most worth borrowing: 1
    MODEL     PANEL  BOARD  FIRMWARE  WHY
    aster 14  lx140  k7     1.3       gets it, and was never tested

  """

test "a rule with an exception gains another, while the rest are cut" with scenarios {
  with_tool(() => {
    expect ship_and_harm()
      == """
        Added 10 reports (0 already known).

        == aspm ==

        Proposed rules: 1
          MODEL     PANEL  BOARD  FIRMWARE  CONFIRMED  CHANGE
          aster 14  lx140  k7     1.1..1.3  1          narrowed

        Shipped rules to remove: 1
          MODEL     PANEL  BOARD  FIRMWARE  WHY
          aster 14  lx140  k7     1.1..1.9  harms aster 14 / lx140 / k7 / 1.5 and 1 more

        Configurations whose treatment would change: 2
          MODEL     PANEL  BOARD  FIRMWARE  WORKAROUND  EVIDENCE
          aster 14  lx140  k7     1.5       turns off   harmed
          aster 14  lx140  k7     1.6       turns off   harmed

        Conflicts for a person to decide: none

        Untested configurations most worth borrowing: 1
          MODEL     PANEL  BOARD  FIRMWARE  WHY
          aster 14  lx140  k7     1.2       gets it, but a neighbor was harmed


        """
        + dim_and_psr
  })
}

test "with --exceptions, any rule that harms gains them in place of being cut" with scenarios {
  with_tool(() => {
    _ = ship_and_harm()
    output = output_of("propose --exceptions")
    expect output
      == """
        == aspm ==

        Proposed rules: 1
          MODEL     PANEL  BOARD  FIRMWARE  CONFIRMED  CHANGE    EXCEPT
          aster 14  lx140  k7     1.1..1.9  1          narrowed  aster 14 / lx140 / k7 / 1.5..1.6

        Shipped rules to remove: 1
          MODEL     PANEL  BOARD  FIRMWARE  WHY
          aster 14  lx140  k7     1.1..1.9  harms aster 14 / lx140 / k7 / 1.5 and 1 more

        Configurations whose treatment would change: 2
          MODEL     PANEL  BOARD  FIRMWARE  WORKAROUND  EVIDENCE
          aster 14  lx140  k7     1.5       turns off   harmed
          aster 14  lx140  k7     1.6       turns off   harmed

        Conflicts for a person to decide: none

        Untested configurations most worth borrowing: 1
          MODEL     PANEL  BOARD  FIRMWARE  WHY
          aster 14  lx140  k7     1.2       gets it, but a neighbor was harmed


        """
        + dim_and_psr
    expect output_of("add r.csv --exceptions") == "Added 0 reports (10 already known).\n\n{output}"
  })
}

test "harms and shipped heed exceptions, and don't spell them out" with scenarios {
  with_tool(() => {
    _ = ship_and_harm()
    expect output_of("harms") == """
      Reports of harm: 5
        MODEL     PANEL  BOARD  FIRMWARE  WORKAROUND  REPORT  SHIPPED RULES THAT MATCHED                     STATUS
        birch 13  lx140  k8     1.2       psr         2       * / lx140 / * / * in release 1                 standing
        cedar 15  lx140  k9     1.2       psr         3       none                                           standing
        aster 14  lx140  k7     1.5       aspm        8       aster 14 / lx140 / k7 / 1.1..1.9 in release 1  standing
        aster 14  lx140  k7     1.6       aspm        9       aster 14 / lx140 / k7 / 1.1..1.9 in release 1  standing
        birch 13  lx140  k8     1.2       dim         10      birch 13 / * / k8 / * in release 1             standing

      """

    write_file("t.csv", table_with_exceptions(["psr,*,lx140,*,*,*,cedar 15,*,*,*,*"]))
    expect output_of("shipped t.csv")
      == "Recorded release 2.\n"
        + "Warning: it applies psr to birch 13 / lx140 / k8 / 1.2, which has a standing report of harm.\n"
    expect output_of("harms").contains("* / lx140 / * / * in release 1, 2 ")
  })
}

test "closed exceptions outlast stretching, joining and harm to another laptop" with scenarios {
  with_tool(() => {
    write_file("t.csv", table_with_exceptions([
      "psr,aster,lx,*,1,5,*,*,k9,*,*",
      "dim,*,lx,*,*,*,aster,*,k9,*,*",
      "aspm,aster,lx,k7,1,5,*,*,*,3,3",
    ]))
    expect output_of("shipped t.csv") == "Recorded release 1.\n"
    write_file("r.csv", reports([
      "1,psr,aster,lx,k1,1,helped",
      "2,psr,aster,lx,k2,2,helped",
      "3,psr,aster,lx,k3,7,helped",
      "4,psr,aster,lx,k9,6,helped",
      "5,dim,birch,lx,k9,1,harmed",
      "6,aspm,birch,lx,k7,1,helped",
      "7,aspm,birch,lx,k7,3,helped",
      "8,aspm,cedar,lx,k7,1,helped",
      "9,aspm,cedar,lx,k7,2,helped",
      "10,aspm,cedar,lx,k7,5,helped",
      "11,aspm,dune,lx,k7,2,helped",
      "12,aspm,dune,lx,k7,4,helped",
    ]))
    usual = output_of("add r.csv")
    expect usual == """
      Added 12 reports (0 already known).

      == aspm ==

      Proposed rules: 4
        MODEL  PANEL  BOARD  FIRMWARE  CONFIRMED  CHANGE  EXCEPT
        aster  lx     k7     1..5      0          kept    * / * / * / 3
        birch  lx     k7     1..3      2          new     none
        cedar  lx     k7     1..5      3          new     none
        dune   lx     k7     2..4      2          new     none

      Shipped rules to remove: none

      Configurations whose treatment would change: 7
        MODEL  PANEL  BOARD  FIRMWARE  WORKAROUND  EVIDENCE
        birch  lx     k7     1         turns on    helped
        birch  lx     k7     3         turns on    helped
        cedar  lx     k7     1         turns on    helped
        cedar  lx     k7     2         turns on    helped
        cedar  lx     k7     5         turns on    helped
        dune   lx     k7     2         turns on    helped
        dune   lx     k7     4         turns on    helped

      Conflicts for a person to decide: none

      Untested configurations most worth borrowing: 1
        MODEL  PANEL  BOARD  FIRMWARE  WHY
        birch  lx     k9     1         could widen a rule

      == dim ==

      Proposed rules: 1
        MODEL  PANEL  BOARD  FIRMWARE  CONFIRMED  CHANGE    EXCEPT
        *      lx     *      *         0          narrowed  * / * / k9 / *; aster / * / k9 / *

      Shipped rules to remove: 1
        MODEL  PANEL  BOARD  FIRMWARE  WHY                        EXCEPT
        *      lx     *      *         harms birch / lx / k9 / 1  aster / * / k9 / *

      Configurations whose treatment would change: 1
        MODEL  PANEL  BOARD  FIRMWARE  WORKAROUND  EVIDENCE
        birch  lx     k9     1         turns off   harmed

      Conflicts for a person to decide: none

      Untested configurations most worth borrowing: 5
        MODEL  PANEL  BOARD  FIRMWARE  WHY
        birch  lx     k7     1         gets it, but a neighbor was harmed
        aster  lx     k1     1         gets it, and was never tested
        aster  lx     k2     2         gets it, and was never tested
        aster  lx     k3     7         gets it, and was never tested
        cedar  lx     k7     1         gets it, and was never tested

      == psr ==

      Proposed rules: 1
        MODEL  PANEL  BOARD  FIRMWARE  CONFIRMED  CHANGE   EXCEPT
        aster  lx     *      1..7      4          widened  aster / lx / k9 / 1..5

      Shipped rules to remove: 1
        MODEL  PANEL  BOARD  FIRMWARE  WHY                   EXCEPT
        aster  lx     *      1..5      part of a wider rule  * / * / k9 / *

      Configurations whose treatment would change: 2
        MODEL  PANEL  BOARD  FIRMWARE  WORKAROUND  EVIDENCE
        aster  lx     k3     7         turns on    helped
        aster  lx     k9     6         turns on    helped

      Conflicts for a person to decide: none

      Untested configurations most worth borrowing: none

      """

    // Joining changes only the rules for aspm.
    joined = """
      == aspm ==

      Proposed rules: 1
        MODEL  PANEL  BOARD  FIRMWARE  CONFIRMED  CHANGE   EXCEPT
        *      lx     k7     1..5      7          widened  aster / lx / k7 / 3

      Shipped rules to remove: 1
        MODEL  PANEL  BOARD  FIRMWARE  WHY                   EXCEPT
        aster  lx     k7     1..5      part of a wider rule  * / * / * / 3


      """
    rest = usual.cut_text("Shipped rules to remove: none\n\n").1 else panic("it's printed above")
    expect output_of("propose --exceptions") == joined + rest
  })
}
