import random
import ./samples {
  inventory_header, name, report, report_header, reports, rule_of, table_header, wide_table_header,
}

table Sheet | columns: Str      | row: Str {
  reports   | report_header     | "r1,psr,a,p,b,1,helped"
  inventory | inventory_header  | "a,p,b,1"
  rules     | table_header      | "psr,a,p,b,1,2"
  excepting | wide_table_header | "psr,a,*,b,1,2,*,p,*,1,1"
}

// Returns all that was read, as text.
fn Sheet.read(self, text: Str) -> Text {
  match self {
    :reports => "{read_reports(text)}"
    :inventory => "{read_inventory(text)}"
    :rules | :excepting => "{read_table(text)}"
  }
}

// The same, or none if the file was refused.
fn Sheet.contents(self, text: Str) -> Text? {
  some(@read(text) catch _ { return none })
}

fn Sheet.refusal(self, text: Str) -> Text {
  _ = @read(text) catch e { return "{e}" }
  "it was accepted"
}

// The sheet's one row as some other program might save it, with `extras` as more columns.
fn Sheet.exported(self, edit rng: random.Rng, extras: [Str]) -> Text {
  names = @columns.split(',').list() + extras
  cells = @row.split(',').list() + extras
  var order = List.filled_by(names.size, i => i)
  rng.shuffle(edit order)
  headings =
    order.map(i => if rng.below(3) == 0 { " {names[i].upper_ascii()}" } else { "{names[i]}" })
  mark = if rng.below(2) == 0 { "\u{feff}" } else { "" }
  end = if rng.below(2) == 0 { "\r\n" } else { "\n" }
  "{mark}{headings.join(",")}{end}{order.map(i => cells[i]).join(",")}{end}"
}

test "reports are read as a spreadsheet saves them" {
  text = "\u{feff}Outcome, ID ,Notes,Workaround,Model,Panel,Board,Firmware\r\n"
    + "Helped,R1,\"fine, thanks\",PSR, a ,p,b,1.0\r\n"
    + ",,,,,,,\r\n"
    + "no-effect,R2,,PSR,a,p,b,1.1\r\n"
  expect read_reports(text)
    == [(name("r1"), report(:helped, "a p b 1.0")), (name("r2"), report(:no_effect, "a p b 1.1"))]
  expect read_reports(reports([])) == []
}

test "reports are read from a tracker's export, which repeats a column for each label" {
  text = "id,Labels,Labels,workaround,model,panel,board,firmware,outcome\n"
    + "r1,display,urgent,psr,a,p,b,1,harmed\n"
  expect read_reports(text) == [(name("r1"), report(:harmed, "a p b 1"))]
}

test "a mistake in a report is named, with its line" {
  expect Sheet.reports.refusal("") == "the first line has no column named id"
  expect Sheet.reports.refusal("id,workaround,model\n")
    == "the first line has no column named panel"
  expect Sheet.reports.refusal("{report_header}\nr1,psr,a,p,b,1,maybe\n")
    == "outcome: must be helped, harmed or no effect, on line 2"
  expect Sheet.reports.refusal("{report_header}\nr1,psr,a,p,b,1,helped\nr2,psr,a,*,b,1,harmed\n")
    == "panel: must not be blank, be * or have control characters, on line 3"
  expect Sheet.reports.refusal("{report_header}\nr1,psr,a,p,b,,harmed\n")
    == "firmware: must not be blank, be * or have control characters, on line 2"
  expect Sheet.reports.refusal(
    "\n\nnotes,{report_header}\n\"two\nlines\",r1,psr,a,p,b,1,helped\n,r2,psr,a,p,b,1,maybe\n"
  ) == "outcome: must be helped, harmed or no effect, on line 6"
  expect Sheet.reports.refusal("{report_header}\nr1,psr,a,p\n")
    == "a row has a different number of cells than the header, on line 2"
  expect Sheet.reports.refusal("{report_header}\nr1,psr,a,p,b,1,helped\n{report_header}\n")
    == "line 3 is a second header, as if two files had been joined"
}

test "a table is read and written" {
  text = "{table_header}\npsr,*,p,*,*,*\npsr,a,*,b,1.9,1.10\n"
  var expected = Table()
  expected[name("psr")] = [rule_of("* p * *"), rule_of("a * b 1.9..1.10")]
  expect read_table(text) == expected
  expect write_table(expected) == text
  expect read_table("{table_header}\nPSR,a,*,b,1.9,1.10\npsr,*,p,*,*,*\npsr, * ,P,*,*,*\n")
    == expected
}

test "a rule with a blank cell or backward firmware is refused" {
  expect read_table("{table_header}\npsr,a,,b,1,2\n") fails csv.RecordError { column: "panel", .. }
  expect read_table("{table_header}\npsr,a,p,b,1.10,1.9\n") fails BackwardSpan { .. }
}

test "any rule reads back as it was written, unless it looks like a pattern" (
  cells: [Text; 10],
  is_open: [Bool; 10],
  has_exception: Bool,
) {
  count = if has_exception { 10 } else { 5 }
  names = List.filled_by(count, i => if is_open[i] { none } else { Name.read(cells[i]) })
  regions = names.chunks(5).map(five => {
    var first = five[3].map(end => Revision.named(end))
    var last = five[4].map(end => Revision.named(end))
    if first is some(low) and last is some(high) and low > high { swap(edit first, edit last) }
    hardware = Hardware { model: five[0], panel: five[1], board: five[2] }
    Region { hardware, firmware: Span { first, last } }
  })

  Region { hardware, firmware } = regions[0]
  var written = Table()
  written[name("psr, \"new\"")] = [Rule { hardware, firmware, exceptions: copy regions[1..] }]
  text = write_table(written)
  expect reason_to_keep(text) is none
  expect table_from(table_rows<RuleCell>(CsvFile.of(text), each_cell => each_cell.name)) == written
  if names.any(found => field_text(found).contains("*") and found is not none) {
    expect read_table(text) fails csv.RecordError { line: 2, .. }
  } else {
    expect read_table(text) == written
  }
}

test "two files that are joined are refused, however each was saved" (sheet: Sheet, seed: u32) {
  var rng = random.new(seed)
  extras = ["notes", "owner"][..rng.below(3)]
  first = sheet.exported(edit rng, extras)
  second = sheet.exported(edit rng, extras)
  expect sheet.contents(first) is not none and sheet.contents(first) == sheet.contents(second)
  expect sheet.contents(first + second) is none
}

test "other columns make no difference, whatever they're called" (sheet: Sheet, seed: u32) {
  var rng = random.new(seed)
  names = ["notes", "Notes", "labels", "", "model name"]
  extras = List.filled_by(rng.below(6), _ => names[rng.below(names.size)])
  plain = sheet.contents("{sheet.columns}\n{sheet.row}\n")
  expect plain is not none and sheet.contents(sheet.exported(edit rng, extras)) == plain
}

test "a column that's needed is refused if it's there twice" (sheet: Sheet, seed: u32) {
  var rng = random.new(seed)
  for column in sheet.columns.split(',') {
    expect sheet.contents(sheet.exported(edit rng, [column])) is none
  }
}

test "a * among other characters is refused in hardware and firmware, and nowhere else" {
  sheet = each(Sheet.all)
  columns = "{sheet.columns},notes".split(',').map(column => "{column}")
  at = each(0..columns.size)
  if columns[at] == "outcome" { return }

  var cells = "{sheet.row},fine".split(',').map(value => "{value}")
  cells[at] = each("aster*", "*14", "k*7", "1.*", "**", "* *", " Aster * ", "\"a,*\"", "a\u{200b}*")
  text = "{columns.join(",")}\n{sheet.row},fine\n{cells.join(",")}\n"
  if columns[at] is "id" | "workaround" | "notes" {
    expect sheet.contents(text) is not none
    return
  }

  expect sheet.refusal(text) == "{columns[at]}: must not have a * among other characters, on line 3"
}

test "a table has a row for each exception, and blanks for a rule with none" {
  text = "{wide_table_header}\naspm,a,p,b,1,2,,,,,\npsr,*,p,*,*,*,*,*,x,*,*\npsr,*,p,*,*,*,a,p,b,1.9,1.10\n"
  var expected = Table()
  expected[name("aspm")] = [rule_of("a p b 1..2")]
  expected[name("psr")] = [rule_of("* p * * but * * x * but a p b 1.9..1.10")]
  expect read_table(text) == expected and reason_to_keep(text) is none
  expect write_table(expected) == text
}

test "rows that are alike but for their exceptions are one rule" {
  rows = "psr,*,p,*,*,*,c,*,*,*,*\npsr,*,P,*,*,*, ,,,,\npsr,*,p,*,*,*,a,*,*,*,*\nPSR,*,p,*,*,*,C,*,*,*,*\n"
  expect read_table("{wide_table_header}\n{rows}").values()
    == [[rule_of("* p * * but a * * * but c * * *")]]
  expect write_table(read_table("{wide_table_header}\npsr,a,p,b,1,2,,,,,\n"))
    == "{table_header}\npsr,a,p,b,1,2\n"
}

test "a table with only some of the columns for exceptions is refused" (is_there: [Bool; 5]) {
  columns = table_columns().exceptions
  present = [0, 1, 2, 3, 4].filter(at => is_there[at]).map(at => ",{columns[at]}")
  expected: Text = if not present.is_empty() and is_there.find(false) is some(missing) {
    "the first line has no column named {columns[missing]}"
  } else {
    "it was accepted"
  }

  expect Sheet.rules.refusal("{table_header}{present.join("")}\n") == expected
}

test "a column that looks meant for exceptions is never ignored in place of the five" (
  sheet: Sheet,
  seed: u32,
) {
  var rng = random.new(seed)
  lookalikes = ["except", "Exceptions", "EXCEPT-BOARD", "except model", "except_firmware"]
  names = lookalikes[..] + ["notes", "", "accepted", "no exception", "excep"]
  extras = List.filled_by(rng.below(4), _ => names[rng.below(names.size)])
  text = sheet.exported(edit rng, extras)
  suspect = text.lines()[0]
    .split(',')
    .map(heading => heading.trim_prefix("\u{feff}").trim())
    .first_where(heading => lookalikes.any(other => other.equals_no_case_ascii(heading)))
  if sheet == :rules and suspect is some(heading) {
    expect Sheet.rules.refusal(text).starts_with("the column \"{heading}\" ")
  } else {
    expect sheet.read(text) == sheet.read("{sheet.columns}\n{sheet.row}\n")
  }
}

test "an exception is checked as a rule is" {
  at = each(0..5)
  var cells = ["a", "p", "b", "1", "2"]
  cells[at] = each("", " ", "a\u{7}")
  expect Sheet.rules.refusal("{wide_table_header}\npsr,*,p,*,*,*,{cells.join(",")}\n")
    == "{table_columns().exceptions[at]}: must be a name or *, on line 2"
}

test "an exception with backward firmware, or with no rule, is refused" {
  expect Sheet.rules.refusal("{wide_table_header}\npsr,*,p,*,*,*,a,*,*,1.10,1.9\n")
    == "the firmware runs backward in a / * / * / 1.10..1.9"
  expect read_table("{wide_table_header}\n,,,,,,a,*,*,*,*\n") fails csv.RecordError { line: 2, .. }
}

test "a second header is refused even if only one of the two has exceptions" {
  other = "{table_header},notes,owner,date,bug,team\n"
  expect Sheet.rules.refusal(each("{wide_table_header}\n{other}", "{other}{wide_table_header}\n"))
    == "line 2 is a second header, as if two files had been joined"
}
