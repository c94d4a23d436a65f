// What a proposal lists: its rules, changes, conflicts and laptops to borrow.
import server/scenarios { write_file }
import ../samples { inventory, inventory_header, reports }
import ./tool { has_row, output_of, with_tool }

test "the proposal has the rules, and both sides of each conflict" with scenarios {
  with_tool(() => {
    write_file("more.csv", reports(["r4,psr,a,p,b,2,helped", "r5,psr,a,p,b,2,helped"]))
    added = output_of("add first.csv second.csv more.csv")
    expect added == "Added 5 reports (0 already known).\n\n{output_of("propose")}"
    expect output_of("propose") == """
      == psr ==

      Proposed rules: 2
        MODEL  PANEL  BOARD  FIRMWARE  CONFIRMED  CHANGE
        a      p      b      1         1          new
        a      p      b      3         1          new

      Shipped rules to remove: none

      Configurations whose treatment would change: 2
        MODEL  PANEL  BOARD  FIRMWARE  WORKAROUND  EVIDENCE
        a      p      b      1         turns on    helped
        a      p      b      3         turns on    helped

      Conflicts for a person to decide: 1
        MODEL  PANEL  BOARD  FIRMWARE  REPORTS
        a      p      b      2         helped: r4, r5; harmed: r3

      Untested configurations most worth borrowing: none

      """
  })
}

test "changes of treatment are listed for tested and untested laptops" with scenarios {
  with_tool(() => {
    expect output_of("inventory lab.csv") == "The inventory has 3 configurations.\n"
    expect output_of("propose") == "There are no workarounds yet.\n"

    first = output_of("add first.csv")
    expect has_row(first, "Configurations whose treatment would change: 4")
    expect has_row(first, "a p b 1 turns on helped") and has_row(first, "a p b 2 turns on untested")

    _ = output_of("shipped wide.csv")
    expect has_row(output_of("propose"), "Configurations whose treatment would change: none")

    second = output_of("add second.csv")
    expect has_row(second, "Configurations whose treatment would change: 1")
    expect has_row(second, "a p b 2 turns off harmed")
      and has_row(second, "a p b 1..1.5 1 narrowed")
  })
}

test "a new inventory replaces the old one" with scenarios {
  with_tool(() => {
    _ = output_of("inventory lab.csv")
    expect has_row(output_of("add first.csv"), "a p b 2 turns on untested")

    write_file("lab.csv", inventory(["a,p,b,2.5"]))
    _ = output_of("inventory lab.csv")
    output = output_of("propose")
    expect has_row(output, "Configurations whose treatment would change: 3")
    expect has_row(output, "a p b 2.5 turns on untested")
  })
}

test "--borrow limits the suggestions" with scenarios {
  with_tool(() => {
    write_file("lab.csv", inventory(["a,q,b,2", "c,p,b,1"]))
    _ = output_of("inventory lab.csv")
    expect has_row(output_of("add first.csv"), "c p b 1 could widen a rule")

    output = output_of("propose --borrow 1")
    expect has_row(output, "Untested configurations most worth borrowing: 1")
    expect has_row(output, "a p b 2 would get it for the first time (flash this firmware)")
  })
}

test "five laptops are suggested unless --borrow says otherwise" with scenarios {
  with_tool(() => {
    write_file("lab.csv", "{inventory_header}\n{List.filled_by(9, n => "m{n},p,b,1\n").join("")}")
    _ = output_of("inventory lab.csv")
    title = "Untested configurations most worth borrowing"
    expect has_row(output_of("add first.csv"), "{title}: 5")
    expect has_row(output_of("add first.csv --borrow 7"), "{title}: 7")
  })
}
