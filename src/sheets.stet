// The CSV files that the command reads and writes. Columns are found by their names.
import csv
import ./config { Config, Name, Revision, wildcard }
import ./evidence { Outcome, Report }
import ./rule { Pattern, Region, Rule, Span, Table, cell }

// Hardware and firmware as a file may give them, with nothing that looks like a pattern.
type PlainName = Name where not it.has_star(), "must not have a * among other characters"
type PlainRevision = Revision where not it.has_star(), "must not have a * among other characters"

type PlainCell = RuleCell
  where it.name is not some(name) or not name.has_star(), "must not have a * among other characters"

data ReportRow is csv.Csv {
  id: Name,
  workaround: Name,
  model: PlainName,
  panel: PlainName,
  board: PlainName,
  firmware: PlainRevision,
  outcome: OutcomeCell,
}

type OutcomeCell { outcome: Outcome }

OutcomeCell is Shown {
  fn text(self) -> Text { @outcome.words }
}

OutcomeCell is FromText {
  misfit = "must be helped, harmed or no effect"

  fn read(text: Str) -> OutcomeCell? {
    words = text.trim().lower_ascii().replace("_", " ").replace("-", " ")
    OutcomeCell { outcome: try Outcome.all.first_where(outcome => outcome.words == words) }
  }
}

spec fn is_plain(config: Config) -> Bool {
  not (config.model.has_star()
    or config.panel.has_star()
    or config.board.has_star()
    or config.firmware.has_star())
}

// Returns each report with its id.
pub fn read_reports(text: Str) -> List<(Name, Report)> {
  claim if succeeds {
    every entry in result { is_plain(entry.1.config) }
  }

  read_rows<ReportRow>(text).map(row => {
    config = Config { model: row.model, panel: row.panel, board: row.board, firmware: row.firmware }
    (row.id, Report { workaround: row.workaround, config, outcome: row.outcome.outcome })
  })
}

data InventoryRow is csv.Csv {
  model: PlainName,
  panel: PlainName,
  board: PlainName,
  firmware: PlainRevision,
}

// Returns each configuration once, in order.
pub fn read_inventory(text: Str) -> List<Config> {
  claim if succeeds {
    every config in result { is_plain(config) }
  }

  configs = read_rows<InventoryRow>(text).map(row => {
    Config { model: row.model, panel: row.panel, board: row.board, firmware: row.firmware }
  })

  Set.of(configs).keys().sorted()
}

data RuleRow<Cell> {
  workaround: Name,
  model: Cell,
  panel: Cell,
  board: Cell,
  firmware_from: Cell,
  firmware_to: Cell,
}

RuleRow<Cell: csv.Csv + Owned> is csv.Csv

// A blank cell is refused, so that a field is never open by accident.
type RuleCell { name: Name? }

RuleCell is Shown {
  fn text(self) -> Text { cell(@name) }
}

RuleCell is FromText {
  misfit = "must be a name or *"

  fn read(text: Str) -> RuleCell? {
    RuleCell { name: if text.trim() == wildcard { none } else { try Name.read(text) } }
  }
}

pub data BackwardSpan { region: Region }

BackwardSpan is Shown {
  fn text(self) -> Text { "the firmware runs backward in {@region}" }
}

spec fn is_plain_rule(rule: Rule) -> Bool {
  Rule { hardware, firmware, .. } = rule
  (every name in [hardware.model, hardware.panel, hardware.board] { name?.has_star() != true })
    and every end in [firmware.first, firmware.last] { end?.has_star() != true }
}

// Neither the order of the rows nor a repeated row makes a difference.
pub fn read_table(text: Str) -> Table {
  claim if succeeds {
    every _, rules in result {
      every rule in rules { is_plain_rule(rule) }
    }
  }

  read_rules<PlainCell>(text, each_cell => each_cell.name)
}

fn read_rules<Cell: csv.Csv + Owned>(text: Str, name_in: fn(Cell) -> Name?) -> Table {
  claim if succeeds and every value: Cell { name_in(value)?.has_star() != true } {
    every _, rules in result {
      every rule in rules { is_plain_rule(rule) }
    }
  }

  var rules_by_workaround = Map<Name, Set<Rule>>()
  for row in read_rows<RuleRow<Cell>>(text) {
    invariant if every value: Cell { name_in(value)?.has_star() != true } {
      every _, rules in rules_by_workaround {
        every rule in rules { is_plain_rule(rule) }
      }
    }

    first = name_in(row.firmware_from).map(name => Revision.named(name))
    last = name_in(row.firmware_to).map(name => Revision.named(name))
    hardware = Pattern {
      model: name_in(row.model),
      panel: name_in(row.panel),
      board: name_in(row.board),
    }

    rule = Rule { hardware, firmware: Span { first, last } }
    if rule.firmware.is_backward() { fail BackwardSpan { region: rule.region() } }
    rules_by_workaround.get_or_insert(row.workaround, Set()).add(rule)
  }

  Map.of_pairs(rules_by_workaround.map((workaround, rules) => {
    (workaround, rules.keys().sorted_by(rule => rule.region().sort_key()))
  }))
}

// Whether this file is a rule table. An earlier one may have names that look like patterns.
pub fn is_table(contents: [u8]) -> Bool {
  text = contents.utf8() else return false
  _ = read_rules<RuleCell>(text, each_cell => each_cell.name) catch _ { return false }
  true
}

pub fn write_table(rule_table: Table) -> Text {
  var writer = csv.Writer.for_programs(',', line_ending: :lf)
  writer.write_header<RuleRow<RuleCell>>()
  for workaround, rules in rule_table {
    for rule in rules {
      Pattern { model, panel, board } = rule.hardware
      Span { first, last } = rule.firmware
      writer.write_row([
        "{workaround}",
        cell(model),
        cell(panel),
        cell(board),
        cell(first),
        cell(last),
      ])
    }
  }

  writer.take_text()
}

pub data MissingColumn { name: Text }

MissingColumn is Shown {
  fn text(self) -> Text { "the first line has no column named {@name}" }
}

pub data SecondHeader { line: Int }

SecondHeader is Shown {
  fn text(self) -> Text {
    "line {@line} is a second header, as if two files had been joined"
  }
}

fn read_rows<Row: csv.Csv + Owned>(text: Str) -> List<Row> {
  columns = csv.column_names<Row>()
  tidied = with_only_headings(columns, text)
  var reader = csv.named_reader(tidied, ',')
  reader.rename_columns(name => as_heading(name))

  var rows = List<Row>()
  while reader.next() {
    // It can't just be skipped, since the rows below it may have their columns in another order.
    if columns.all(name => reader.row.any(cell => as_heading(cell) == name)) {
      fail SecondHeader { line: reader.line }
    }

    // Spreadsheets leave rows of empty cells behind.
    if not reader.row.all(cell => cell.is_blank()) { rows.push(reader.decode<Row>()) }
  }

  rows
}

// Blanks the names of the other columns, since the reader refuses any name that's repeated.
fn with_only_headings(columns: [Text], text: Str) -> Text {
  var header = csv.reader(text, ',')
  headings = if header.next() { header.row.map(cell => as_heading(cell)) } else { [] }

  // This is checked first, so that an empty file or the wrong one isn't taken to have no rows.
  for name in columns {
    if not headings.has(name) { fail MissingColumn { name } }
  }

  var changes = List<csv.Change>()
  for index, heading in headings {
    if not columns.has(heading) { changes.push(:set(header.row_number, index, "")) }
  }

  csv.with_changes(text, csv.Writer.for_programs(','), changes) catch csv.MissingRow(_) {
    panic("the header was just read")
  }
}

// A file that was joined onto another still begins with its byte-order mark.
fn as_heading(cell: Str) -> Text { cell.trim_prefix("\u{feff}").trim().lower_ascii() }
