// What `propose --out` writes, and what it won't replace.
import random
import server/scenarios { check_concurrent, read_file, read_file_bytes, run_command, write_file }
import ../samples { report_header, rule_table, table_header, table_with_exceptions }
import ./tool { expect_refusal, has_row, output_of, with_tool }

test "the proposed table is saved, but never over the logbook" with scenarios {
  with_tool(() => {
    _ = output_of("add first.csv")
    expect output_of("propose --out table.csv") == output_of("propose")
    expect read_file("table.csv") == rule_table(["psr,a,p,b,1,3"])
    expect_refusal(
      "propose --out ./quirks.json",
      "./quirks.json: it isn't a rule table, so --out won't replace it",
    )
  })
}

test "the proposed table replaces an earlier one, or an empty file" with scenarios {
  with_tool(() => {
    _ = output_of("add first.csv")
    write_file(
      "table.csv",
      each("", rule_table([]), rule_table([""]), rule_table(["aspm,*,q,*,*,*"])),
    )
    _ = output_of("propose --out table.csv")
    expect read_file("table.csv") == rule_table(["psr,a,p,b,1,3"])
  })
}

test "a table that's saved with exceptions is shipped as it was proposed" with scenarios {
  with_tool(() => {
    _ = output_of("shipped wide.csv")
    _ = output_of("add first.csv second.csv")
    _ = output_of("propose --exceptions --out table.csv")
    expect read_file("table.csv") == table_with_exceptions(["psr,a,p,b,1,3,a,p,b,2,2"])

    _ = output_of("propose --out table.csv")
    expect read_file("table.csv") == rule_table(["psr,a,p,b,1,1", "psr,a,p,b,3,3"])

    _ = output_of("propose --exceptions --out table.csv")
    expect output_of("shipped table.csv") == "Recorded release 2.\n"
    expect has_row(output_of("propose"), "a p b 1..3 2 kept a / p / b / 2")
  })
}

test "a logbook that another run is starting isn't lost to --out" with scenarios {
  with_tool(() => {
    _ = output_of("add first.csv")
    check_concurrent("propose --out new.json", "--book new.json add second.csv")
  })
}

test "the proposed table isn't saved over another logbook" with scenarios {
  with_tool(() => {
    _ = output_of("add first.csv second.csv")
    _ = output_of("--book trial.json add first.csv")
    exit_code = run_command("--book trial.json propose --out quirks.json").exit_code
    expect output_of("harms").starts_with("Reports of harm: 1")
    expect exit_code == 1
  })
}

test "the proposed table isn't saved over reports or notes that have a table's columns"
    with scenarios {
  with_tool(() => {
    _ = output_of("add first.csv")
    (contents, column) = each(
      ("{report_header},firmware_from,firmware_to\n9,psr,aster,lx,k7,1.4,harmed,1.2,1.4\n", "id"),
      ("{table_header},notes\npsr,aster,lx,k7,1.0,1.2,ask the vendor first\n", "notes"),
    )

    write_file("new.csv", contents)
    expect_refusal(
      "propose --out new.csv",
      "new.csv: its column \"{column}\" would be lost, so --out won't replace it",
    )
    expect read_file("new.csv") == contents
  })
}

test "--out replaces a table just when it has no other column, whatever that's called" (seed: u32)
    with scenarios {
  var rng = random.new(seed)
  plain = if rng.below(2) == 0 {
    rule_table(["psr,c,q,k,1,2"])
  } else {
    table_with_exceptions(["psr,c,q,k,1,2,*,*,*,2,2"])
  }

  var headings = plain.lines()[0].split(',').list(), cells = plain.lines()[1].split(',').list()
  others = ["id", "firmware", "outcome", "Notes", "", " ", "model", "EXCEPT", "except_why"]
  count = rng.below(4)
  for _ in 0..count {
    at = rng.below(headings.size + 1)
    headings.insert(at, others[rng.below(others.size)])
    cells.insert(at, "worth keeping")
  }

  // A note may also be at the end of a row, under no heading at all.
  has_loose_note = rng.below(5) == 0
  if has_loose_note { cells.push("worth keeping") }

  heading_line = headings.join(",")
  contents = "{if rng.below(2) == 0 { heading_line.upper_ascii() } else { heading_line }}\n{cells.join(",")}\n"
  with_tool(() => {
    _ = output_of("add first.csv")
    write_file("old.csv", contents)
    outcome = run_command("propose --out old.csv")
    if count == 0 and not has_loose_note {
      expect outcome.exit_code == 0 and read_file("old.csv") == rule_table(["psr,a,p,b,1,3"])
    } else {
      expect read_file("old.csv") == contents
      expect outcome.exit_code == 1 and outcome.stderr.starts_with("quirks: old.csv: ")
    }
  })
}

// What a team's folder may hold.
table Kept     | path: Str {
  book         | "quirks.json"
  other_book   | "other.json"
  damaged_book | "damaged.json"
  reports      | "second.csv"
  inventory    | "lab.csv"
  notes        | "notes.txt"
  picture      | "panel.png"
  rules        | "wide.csv"
}

fn fill_folder() {
  write_file("damaged.json", "\{\n  \"evidence\": \{\n")
  write_file("notes.txt", "Ask about the loose cable.\n")
  write_file("panel.png", [0x89, 'P', 'N', 'G'])
  for book in ["quirks.json", "other.json"] { _ = output_of("--book {book} add first.csv") }
}

test "only the logbook in use, or a rule table that --out names, is ever changed" with scenarios {
  with_tool(() => {
    fill_folder()
    before = Kept.all.map(file => read_file_bytes(file.path))
    book = each(Kept.all)
    named = each(Kept.all)
    command = each("propose --out", "add", "shipped", "inventory")
    _ = run_command("--book {book.path} {command} {named.path}")
    for file in Kept.all {
      may_change = if command == "propose --out" {
        file == named and file == :rules
      } else {
        file == book and file is :book | :other_book
      }

      expect may_change or read_file_bytes(file.path) == before[Int(file)]
    }
  })
}
