// Files that are refused, and leave the logbook as it was.
import server/scenarios { read_file, run_command, write_file }
import ../samples { inventory, reports, rule_table, table_header, table_with_exceptions }
import ./tool { expect_refusal, output_of, with_tool }

test "one bad report keeps all the files out" with scenarios {
  with_tool(() => {
    _ = output_of("add first.csv")
    write_file("clash.csv", reports(["r1,psr,a,p,b,1,harmed"]))
    expect_refusal(
      "add second.csv clash.csv",
      "report r1 already says something else (psr on a / p / b / 1: helped), "
        + "so this one needs its own id",
    )
    write_file("empty.csv", "")
    expect_refusal("add second.csv empty.csv", "empty.csv: the first line has no column named id")
    expect_refusal("add second.csv missing.csv", "\"missing.csv\": no such file or folder")
  })
}

test "a name that looks like a pattern keeps all of that run out" with scenarios {
  with_tool(() => {
    if each(false, true) { _ = output_of("add first.csv") }

    why = "must not have a * among other characters, on line 3"
    write_file("t.csv", rule_table(["psr,birch 13,*,*,*,*", "psr,aster*,*,*,*,*"]))
    expect_refusal("shipped t.csv", "t.csv: model: {why}")
    write_file("more.csv", reports([
      "4,psr,aster 14,lx140,k7,1.8,helped",
      "5,psr,aster 14,lx140,k7,1.*,harmed",
    ]))
    expect_refusal("add second.csv more.csv", "more.csv: firmware: {why}")
    write_file("i.csv", inventory(["aster 14,lx140,k7,1.3", "aster 14,lx140,k*7,1.3"]))
    expect_refusal("inventory i.csv", "i.csv: board: {why}")

    write_file("t.csv", rule_table(["psr,aster 14, * ,*,1.2,*"]))
    expect output_of("shipped t.csv") == "Recorded release 1.\n"
  })
}

test "the header of a second table that's joined on isn't shipped as a rule" with scenarios {
  with_tool(() => {
    write_file("joined.csv", rule_table(["psr,a,p,b,1,3"]) + rule_table(["aspm,a,p,b,1,1"]))
    expect run_command("shipped joined.csv").exit_code == 1
    expect read_file("quirks.json") is none
  })
}

test "a table with half an exception is refused" with scenarios {
  with_tool(() => {
    write_file("bad.csv", table_with_exceptions(["psr,*,lx140,*,*,*,*,*,k9,,*"]))
    expect_refusal("shipped bad.csv", "bad.csv: except_from: must be a name or *, on line 2")
  })
}

test "a table whose exceptions are under a wrong heading is refused" with scenarios {
  with_tool(() => {
    if each(false, true) { _ = output_of("shipped wide.csv") }

    (headings, cells, first) = each(
      (
        "except model,except panel,except board,except from,except to",
        "aster,*,k9,*,*",
        "except model",
      ),
      ("EXCEPT", "aster / * / k9 / *", "EXCEPT"),
    )

    write_file("t.csv", "{table_header},{headings}\npsr,*,lx,*,*,*,{cells}\n")
    expect_refusal(
      "shipped t.csv",
      "t.csv: the column \"{first}\" would be ignored, since exceptions are read only from "
        + "except_model, except_panel, except_board, except_from, except_to",
    )
  })
}
