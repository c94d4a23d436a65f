// Rules that --exceptions joins.
import server/scenarios { write_file }
import ../samples { reports, table_with_exceptions }
import ./tool { has_row, output_of, with_tool }

// Six models that were helped by psr, and four of them by aspm, each with a board of its own.
fn trial() -> Text {
  var rows = List<Text>()
  models = ["aster 14", "birch 13", "cedar 15", "dune 16", "elm 12", "fir 11"]
  for (workaround, count) in [("psr", 18), ("aspm", 11)] {
    for n in 0..count {
      family = n / 3 + 1
      firmware = "{family}.{n % 3 * 2 + 2}"
      rows.push("{workaround},{models[n / 3]},lx140,k{family},{firmware},helped")
    }

    rows.push("{workaround},gum 14,lx140,k9,1.4,harmed")
    if workaround == "psr" { rows.push("psr,holly 13,lx140,k1,1.8,no effect") }
  }

  numbered = List.filled_by(rows.size, at => "{at + 1},{rows[at]}")
  reports(numbered.map(row => row[..]))
}

test "with --exceptions, rules are joined where there's enough evidence" with scenarios {
  with_tool(() => {
    write_file("r.csv", trial())
    expect output_of("add r.csv --exceptions") == """
      Added 32 reports (0 already known).

      == aspm ==

      Proposed rules: 4
        MODEL     PANEL  BOARD  FIRMWARE  CONFIRMED  CHANGE
        aster 14  lx140  k1     1.2..1.6  3          new
        birch 13  lx140  k2     2.2..2.6  3          new
        cedar 15  lx140  k3     3.2..3.6  3          new
        dune 16   lx140  k4     4.2..4.4  2          new

      Shipped rules to remove: none

      Configurations whose treatment would change: 11
        MODEL     PANEL  BOARD  FIRMWARE  WORKAROUND  EVIDENCE
        aster 14  lx140  k1     1.2       turns on    helped
        aster 14  lx140  k1     1.4       turns on    helped
        aster 14  lx140  k1     1.6       turns on    helped
        birch 13  lx140  k2     2.2       turns on    helped
        birch 13  lx140  k2     2.4       turns on    helped
        birch 13  lx140  k2     2.6       turns on    helped
        cedar 15  lx140  k3     3.2       turns on    helped
        cedar 15  lx140  k3     3.4       turns on    helped
        cedar 15  lx140  k3     3.6       turns on    helped
        dune 16   lx140  k4     4.2       turns on    helped
        dune 16   lx140  k4     4.4       turns on    helped

      Conflicts for a person to decide: none

      Untested configurations most worth borrowing: 1
        MODEL    PANEL  BOARD  FIRMWARE  WHY
        dune 16  lx140  k4     4.6       could widen a rule

      == psr ==

      Proposed rules: 1
        MODEL  PANEL  BOARD  FIRMWARE  CONFIRMED  CHANGE  EXCEPT
        *      lx140  *      *         18         new     * / * / k9 / *; holly 13 / * / * / *

      Shipped rules to remove: none

      Configurations whose treatment would change: 18
        MODEL     PANEL  BOARD  FIRMWARE  WORKAROUND  EVIDENCE
        aster 14  lx140  k1     1.2       turns on    helped
        aster 14  lx140  k1     1.4       turns on    helped
        aster 14  lx140  k1     1.6       turns on    helped
        birch 13  lx140  k2     2.2       turns on    helped
        birch 13  lx140  k2     2.4       turns on    helped
        birch 13  lx140  k2     2.6       turns on    helped
        cedar 15  lx140  k3     3.2       turns on    helped
        cedar 15  lx140  k3     3.4       turns on    helped
        cedar 15  lx140  k3     3.6       turns on    helped
        dune 16   lx140  k4     4.2       turns on    helped
        dune 16   lx140  k4     4.4       turns on    helped
        dune 16   lx140  k4     4.6       turns on    helped
        elm 12    lx140  k5     5.2       turns on    helped
        elm 12    lx140  k5     5.4       turns on    helped
        elm 12    lx140  k5     5.6       turns on    helped
        fir 11    lx140  k6     6.2       turns on    helped
        fir 11    lx140  k6     6.4       turns on    helped
        fir 11    lx140  k6     6.6       turns on    helped

      Conflicts for a person to decide: none

      Untested configurations most worth borrowing: none

      """
  })
}

test "a table that fits is joined too, and keeps an exception that was written by hand"
    with scenarios {
  with_tool(() => {
    write_file("r.csv", trial())
    _ = output_of("add r.csv")
    write_file("t.csv", table_with_exceptions([
      "psr,*,lx140,k1,1.2,1.6,ivy 15,*,*,*,*",
      "psr,birch 13,lx140,k2,2.2,2.6,,,,,",
      "psr,cedar 15,lx140,k3,3.2,3.6,,,,,",
      "psr,dune 16,lx140,k4,4.2,4.6,,,,,",
      "psr,elm 12,lx140,k5,5.2,5.6,,,,,",
      "psr,fir 11,lx140,k6,6.2,6.6,,,,,",
      "aspm,aster 14,lx140,k1,1.2,1.6,,,,,",
      "aspm,birch 13,lx140,k2,2.2,2.6,,,,,",
      "aspm,cedar 15,lx140,k3,3.2,3.6,,,,,",
      "aspm,dune 16,lx140,k4,4.2,4.4,,,,,",
    ]))
    expect output_of("shipped t.csv") == "Recorded release 1.\n"
    expect output_of("propose --exceptions") == """
      == aspm ==

      Proposed rules: 4
        MODEL     PANEL  BOARD  FIRMWARE  CONFIRMED  CHANGE
        aster 14  lx140  k1     1.2..1.6  3          kept
        birch 13  lx140  k2     2.2..2.6  3          kept
        cedar 15  lx140  k3     3.2..3.6  3          kept
        dune 16   lx140  k4     4.2..4.4  2          kept

      Shipped rules to remove: none

      Configurations whose treatment would change: none

      Conflicts for a person to decide: none

      Untested configurations most worth borrowing: 1
        MODEL    PANEL  BOARD  FIRMWARE  WHY
        dune 16  lx140  k4     4.6       could widen a rule

      == psr ==

      Proposed rules: 2
        MODEL  PANEL  BOARD  FIRMWARE  CONFIRMED  CHANGE   EXCEPT
        *      lx140  *      *         18         widened  * / * / k9 / *; holly 13 / * / * / *; ivy 15 / * / * / *
        *      lx140  k1     1.2..1.6  3          kept     ivy 15 / * / * / *

      Shipped rules to remove: 5
        MODEL     PANEL  BOARD  FIRMWARE  WHY
        birch 13  lx140  k2     2.2..2.6  part of a wider rule
        cedar 15  lx140  k3     3.2..3.6  part of a wider rule
        dune 16   lx140  k4     4.2..4.6  part of a wider rule
        elm 12    lx140  k5     5.2..5.6  part of a wider rule
        fir 11    lx140  k6     6.2..6.6  part of a wider rule

      Configurations whose treatment would change: none

      Conflicts for a person to decide: none

      Untested configurations most worth borrowing: none

      """
    expect has_row(output_of("propose"), "Proposed rules: 6")
  })
}
