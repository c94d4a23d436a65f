// What becomes of a table that has shipped.
import server/scenarios { write_file }
import ../samples { reports, rule_table }
import ./tool { has_row, output_of, with_tool }

test "a shipped table is kept until a report shows that it harms" with scenarios {
  with_tool(() => {
    expect output_of("shipped wide.csv") == "Recorded release 1.\n"
    expect has_row(output_of("add first.csv"), "a p b 1..3 2 kept")

    output = output_of("add second.csv")
    expect has_row(output, "a p b 1 1 narrowed") and has_row(output, "a p b 3 1 narrowed")
    expect has_row(output, "a p b 1..3 harms a / p / b / 2")
    expect output_of("shipped wide.csv")
      == "That is release 1 already.\n"
        + "Warning: it applies psr to a / p / b / 2, which has a standing report of harm.\n"

    _ = output_of("propose --out table.csv")
    expect output_of("shipped table.csv") == "Recorded release 2.\n"
    expect has_row(output_of("propose"), "Shipped rules to remove: none")
  })
}

test "a shipped rule gives way to a wider one" with scenarios {
  with_tool(() => {
    _ = output_of("shipped wide.csv")
    write_file("more.csv", reports(["r4,psr,c,p,b,1,helped", "r5,psr,d,p,b,2,helped"]))
    output = output_of("add first.csv more.csv")
    expect has_row(output, "* p b 1..3 4 widened")
    expect has_row(output, "a p b 1..3 part of a wider rule")
  })
}

test "the rule that harmed a machine is remembered after it has been replaced" with scenarios {
  with_tool(() => {
    _ = output_of("shipped wide.csv")
    _ = output_of("add first.csv second.csv")
    _ = output_of("propose --out table.csv")
    _ = output_of("shipped table.csv")
    expect output_of("harms") == """
      Reports of harm: 1
        MODEL  PANEL  BOARD  FIRMWARE  WORKAROUND  REPORT  SHIPPED RULES THAT MATCHED     STATUS
        a      p      b      2         psr         r3      a / p / b / 1..3 in release 1  standing

      """
  })
}

test "the nearest rule is stretched, and only within a series" with scenarios {
  with_tool(() => {
    write_file("t.csv", rule_table([
      "psr,aster,lx,k7,1.0,1.2",
      "psr,aster,lx,k7,3.1,3.2",
      "psr,birch,lx,k8,1.0,1.2",
      "psr,birch,lx,k8,3.1,3.2",
      "psr,cedar,zq,k9,1,2",
      "psr,cedar,zq,k9,31,32",
      "psr,dune,yv,k1,1.0,1.2",
      "psr,dune,yv,k1,1.6,1.8",
      "dim,elm,wx,k2,1.0,1.2",
    ]))
    expect output_of("shipped t.csv") == "Recorded release 1.\n"
    write_file("r.csv", reports([
      "1,psr,aster,lx,k7,3.0,helped",
      "2,psr,birch,lx,k8,3.3,helped",
      "3,psr,cedar,zq,k9,30,helped",
      "4,psr,dune,yv,k1,1.4,helped",
      "5,dim,elm,wx,k2,unknown,helped",
      "6,aspm,fir,wx,k3,1.2,helped",
      "7,aspm,fir,wx,k3,1.3,helped",
      "8,aspm,fir,wx,k3,v1.4,helped",
    ]))
    expect output_of("add r.csv --exceptions") == """
      Added 8 reports (0 already known).

      == aspm ==

      Proposed rules: 2
        MODEL  PANEL  BOARD  FIRMWARE  CONFIRMED  CHANGE
        fir    wx     k3     1.2..1.3  2          new
        fir    wx     k3     v1.4      1          new

      Shipped rules to remove: none

      Configurations whose treatment would change: 3
        MODEL  PANEL  BOARD  FIRMWARE  WORKAROUND  EVIDENCE
        fir    wx     k3     1.2       turns on    helped
        fir    wx     k3     1.3       turns on    helped
        fir    wx     k3     v1.4      turns on    helped

      Conflicts for a person to decide: none

      Untested configurations most worth borrowing: none

      == dim ==

      Proposed rules: 2
        MODEL  PANEL  BOARD  FIRMWARE  CONFIRMED  CHANGE
        elm    wx     k2     1.0..1.2  0          kept
        elm    wx     k2     unknown   1          new

      Shipped rules to remove: none

      Configurations whose treatment would change: 1
        MODEL  PANEL  BOARD  FIRMWARE  WORKAROUND  EVIDENCE
        elm    wx     k2     unknown   turns on    helped

      Conflicts for a person to decide: none

      Untested configurations most worth borrowing: none

      == psr ==

      Proposed rules: 8
        MODEL  PANEL  BOARD  FIRMWARE  CONFIRMED  CHANGE
        aster  lx     k7     1.0..1.2  0          kept
        aster  lx     k7     3.0..3.2  1          widened
        birch  lx     k8     1.0..1.2  0          kept
        birch  lx     k8     3.1..3.3  1          widened
        cedar  zq     k9     1..2      0          kept
        cedar  zq     k9     30..32    1          widened
        dune   yv     k1     1.0..1.4  1          widened
        dune   yv     k1     1.6..1.8  0          kept

      Shipped rules to remove: 4
        MODEL  PANEL  BOARD  FIRMWARE  WHY
        aster  lx     k7     3.1..3.2  part of a wider rule
        birch  lx     k8     3.1..3.2  part of a wider rule
        cedar  zq     k9     31..32    part of a wider rule
        dune   yv     k1     1.0..1.2  part of a wider rule

      Configurations whose treatment would change: 4
        MODEL  PANEL  BOARD  FIRMWARE  WORKAROUND  EVIDENCE
        aster  lx     k7     3.0       turns on    helped
        birch  lx     k8     3.3       turns on    helped
        cedar  zq     k9     30        turns on    helped
        dune   yv     k1     1.4       turns on    helped

      Conflicts for a person to decide: none

      Untested configurations most worth borrowing: none

      """
  })
}
