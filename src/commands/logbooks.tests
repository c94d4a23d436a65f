// Logbooks that are missing, damaged or from an earlier version, and runs that fail or overlap.
import server/scenarios {
  check_all_or_nothing, check_concurrent, main_host, read_file, run_command, write_file,
}
import ../samples { reports, rule_table }
import ./tool { expect_refusal, has_row, output_of, start_notice, with_tool }

table Sample | arguments: Str              | may_start: Bool {
  add_first  | "add first.csv"             | true
  add_second | "add second.csv"            | true
  propose    | "propose"                   | false
  save       | "propose --out table.csv"   | false
  shipped    | "shipped wide.csv"          | true
  inventory  | "inventory lab.csv"         | true
  withdraw   | "withdraw r1 --reason typo" | false
  correct    | "correct r1 --model c"      | false
  harms      | "harms"                     | false
}

test "a command that can't start a logbook names a missing one, and creates nothing"
    with scenarios {
  with_tool(() => {
    _ = output_of("--book real.json add first.csv")
    before = main_host().edit_disk(disk => copy disk.files)
    command = each(Sample.all.filter(sample => not sample.may_start))
    expect_refusal(command.arguments, "\"quirks.json\": no such file or folder")

    book = each("quirks.json", "./rael.json", "my book.json", "elsewhere/real.json")
    expect_refusal("--book '{book}' {command.arguments}", "\"{book}\": no such file or folder")
    expect main_host().edit_disk(disk => copy disk.files) == before
  })
}

test "the run that starts a logbook says so, with its name as it was given" with scenarios {
  with_tool(() => {
    write_file("books/notes.txt", "")
    command = each(Sample.all.filter(sample => sample.may_start))
    book =
      each("quirks.json", "./Other.json", "Zoë book.json", "books/./a.json", "/here/books/../b")
    first = run_command("--book '{book}' {command.arguments}")
    expect (first.exit_code, first.stderr) == (0, start_notice(book))

    again = run_command("--book '{book}' {command.arguments}")
    expect (again.exit_code, again.stderr) == (0, "")
  })
}

test "a run that's refused doesn't say that it started a logbook" with scenarios {
  with_tool(() => {
    write_file("clash.csv", reports(["r1,psr,a,p,b,1,harmed"]))
    expect_refusal(
      "add first.csv clash.csv",
      "report r1 already says something else (psr on a / p / b / 1: helped), "
        + "so this one needs its own id",
    )
    main_host().edit_disk(disk => { disk.free_bytes = 0 })
    expect_refusal("add first.csv", "\"quirks.json\": the disk is full")
  })
}

test "a damaged logbook is never replaced" with scenarios {
  with_tool(() => {
    contents = each("", "\{}", "\{\"evidence\": \{", "\{\"evidence\": \{\"newer\": 1}}")
    write_file("quirks.json", contents)
    outcome = run_command("add first.csv")
    expect outcome.exit_code == 1 and outcome.stderr.contains("the logbook can't be read")
    expect read_file("quirks.json") == contents
  })
}

// As it was saved before such names were refused.
const logbook_with_stars = `
  {
    "evidence": {
      "reports": {
        "r1": {
          "workaround": "psr",
          "config": {"model": "a", "panel": "p", "board": "k*7", "firmware": "1.*"},
          "outcome": "helped"
        }
      },
      "withdrawals": {}
    },
    "releases": [{"psr": [{"hardware": {"model": "aster*"}, "firmware": {}}]}],
    "inventory": [{"model": "c", "panel": "p*", "board": "b", "firmware": "1"}]
  }
  `

test "an older logbook's names with a * stay plain names, and --out replaces their table"
    with scenarios {
  with_tool(() => {
    write_file("quirks.json", logbook_with_stars)
    write_file("more.csv", reports(["r2,psr,aster 14,p,k7,1.4,harmed"]))
    output = output_of("add more.csv")
    expect has_row(output, "aster* * * * 0 kept") and has_row(output, "a p k*7 1.* turns on helped")

    write_file("table.csv", rule_table(["psr,birch*,*,*,1.*,2.*"]))
    _ = output_of("propose --out table.csv")
    expect read_file("table.csv") == rule_table(["psr,a,p,k*7,1.*,1.*", "psr,aster*,*,*,*,*"])
  })
}

test "an older logbook's names with a * can be corrected, one at a time" with scenarios {
  with_tool(() => {
    write_file("quirks.json", logbook_with_stars)
    expect output_of("correct r1 --board k7") == "Corrected r1 (psr on a / p / k7 / 1.*: helped).\n"
    _ = output_of("correct r1 --firmware 1.4")
    expect has_row(output_of("propose"), "a p k7 1.4 1 new")
  })
}

test "two commands at once act as if one ran after the other" (first: Sample, second: Sample)
    with scenarios {
  with_tool(() => check_concurrent(first.arguments, second.arguments))
}

test "corrections and a withdrawal of one report at once act as if they took turns" with scenarios {
  with_tool(() => {
    _ = output_of("add first.csv")
    check_concurrent(
      "correct r1 --model c",
      each(
        "correct r1 --model c",
        "correct r1 --board k",
        "withdraw r1 --reason typo",
        "add first.csv",
      ),
    )
  })
}

test "whatever fails, the logbook is the old one or the new one" with scenarios {
  with_tool(() => {
    _ = output_of("add first.csv")
    check_all_or_nothing(
      each(
        "add second.csv",
        "shipped wide.csv",
        "inventory lab.csv",
        "withdraw r1 --reason typo",
        "correct r1 --model c",
      )
    )
  })
}
