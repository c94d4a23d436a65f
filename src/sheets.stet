// The CSV files that the command reads and writes.
import csv
import ./config { Config, MayHaveStar, Name, Revision, Starless, wildcard }
import ./csv_file { Columns, CsvFile }
import ./evidence { Outcome, Report }
import ./rule {
  Hardware, Region, Rule, Span, Table, cells_of, field_text, in_table_order, is_writable,
}

fn read_rows<Row: csv.Csv + Owned>(text: Str) -> List<Row> {
  CsvFile.of(text).rows(Columns { needed: csv.column_names<Row>() }, reader => reader.decode<Row>())
}

data ReportRow is csv.Csv {
  id: Name,
  workaround: Name,
  model: Starless<Name>,
  panel: Starless<Name>,
  board: Starless<Name>,
  firmware: Starless<Revision>,
  outcome: OutcomeCell,
}

type OutcomeCell { outcome: Outcome }

OutcomeCell is Shown {
  fn text(self) -> Text { @outcome.words }
}

OutcomeCell is FromText {
  misfit = "must be helped, harmed or no effect"

  fn read(text: Str) -> OutcomeCell? {
    words = text.trim().lower_ascii().replace("_", " ").replace("-", " ")
    OutcomeCell { outcome: try Outcome.all.first_where(outcome => outcome.words == words) }
  }
}

// Returns each report with its id.
pub fn read_reports(text: Str) -> List<(Name, Report)> {
  claim if succeeds {
    every entry in result { is_plain(entry.1.config) }
  }

  read_rows<ReportRow>(text).map(row => {
    config = Config {
      model: row.model.value,
      panel: row.panel.value,
      board: row.board.value,
      firmware: row.firmware.value,
    }

    (row.id, Report { workaround: row.workaround, config, outcome: row.outcome.outcome })
  })
}

data InventoryRow is csv.Csv {
  model: Starless<Name>,
  panel: Starless<Name>,
  board: Starless<Name>,
  firmware: Starless<Revision>,
}

// Returns each configuration once, in order.
pub fn read_inventory(text: Str) -> List<Config> {
  claim if succeeds {
    every config in result { is_plain(config) }
  }

  configs = read_rows<InventoryRow>(text).map(row => {
    Config {
      model: row.model.value,
      panel: row.panel.value,
      board: row.board.value,
      firmware: row.firmware.value,
    }
  })

  Set.of(configs).keys().sorted()
}

// A name in a rule table, or none for a *. A blank cell is refused, so that a field is never open
// by accident.
type RuleCell { name: Name? }

RuleCell is Shown {
  fn text(self) -> Text { field_text(@name) }
}

RuleCell is FromText {
  misfit = "must be a name or *"

  fn read(text: Str) -> RuleCell? {
    RuleCell { name: if text.trim() == wildcard { none } else { try Name.read(text) } }
  }
}

// A table is read with one of two kinds of cell. One that's recorded needs PlainCells. But `--out`
// only has to recognize a table, and one that was saved from an older logbook may have `aster*`.
type PlainCell = Starless<RuleCell>

RuleCell is MayHaveStar {
  fn has_star(self) -> Bool { @name is some(name) and name.has_star() }
}

data RuleRow<Cell> {
  workaround: Name,
  model: Cell,
  panel: Cell,
  board: Cell,
  firmware_from: Cell,
  firmware_to: Cell,
}

// A table has all of these columns or none, and a row fills all of them or none.
data ExceptionRow<Cell> {
  except_model: Cell,
  except_panel: Cell,
  except_board: Cell,
  except_from: Cell,
  except_to: Cell,
}

RuleRow<Cell: csv.Csv + Owned> is csv.Csv
ExceptionRow<Cell: csv.Csv + Owned> is csv.Csv

fn table_columns() -> Columns {
  Columns {
    needed: csv.column_names<RuleRow<RuleCell>>(),
    exceptions: csv.column_names<ExceptionRow<RuleCell>>(),
  }
}

// What a row of a table says, whichever kind of cell it was read with.
type TableRow { workaround: Name, cells: Region, exception: Region? }

// `name_in` takes the name out of that kind of cell.
fn table_rows<Cell: csv.Csv + Owned>(file: CsvFile, name_in: fn(Cell) -> Name?) -> List<TableRow> {
  claim if succeeds and every value: Cell { name_in(value)?.has_star() != true } {
    every row in result { is_plain_row(row) }
  }

  columns = table_columns()
  decoded = file.rows(columns, reader => {
    has_exception =
      columns.exceptions.any(name => reader.get(name) is some(value) and not value.is_blank())
    row = reader.decode<RuleRow<Cell>>()
    (row, if has_exception { some(reader.decode<ExceptionRow<Cell>>()) } else { none })
  })

  decoded.map(((row, more)) => TableRow {
    workaround: row.workaround,
    cells: region_from(
      name_in(row.model),
      name_in(row.panel),
      name_in(row.board),
      name_in(row.firmware_from),
      name_in(row.firmware_to),
    ),
    exception: more.map(
      ending => region_from(
        name_in(ending.except_model),
        name_in(ending.except_panel),
        name_in(ending.except_board),
        name_in(ending.except_from),
        name_in(ending.except_to),
      )
    ),
  })
}

pub data BackwardSpan { region: Region }

BackwardSpan is Shown {
  fn text(self) -> Text { "the firmware runs backward in {@region}" }
}

fn region_from(
  take model: Name?,
  take panel: Name?,
  take board: Name?,
  first: Name?,
  last: Name?,
) -> Region {
  region = Region {
    hardware: Hardware { model, panel, board },
    firmware: Span {
      first: first.map(name => Revision.named(name)),
      last: last.map(name => Revision.named(name)),
    },
  }

  if region.firmware.is_backward() { fail BackwardSpan { region } }
  region
}

pub fn read_table(text: Str) -> Table {
  claim if succeeds { is_plain_table(result) }
  claim if succeeds {
    every _, rules in result { is_writable(rules) }
  }

  table_from(table_rows<PlainCell>(CsvFile.of(text), each_cell => each_cell.value.name))
}

// Rows with the same workaround and cells are one rule, with all of their exceptions. Neither the
// order of the rows nor a repeated row makes a difference.
fn table_from(take rows: List<TableRow>) -> Table {
  claim if every row in rows { is_plain_row(row) } { is_plain_table(result) }
  claim every _, rules in result { is_writable(rules) }

  var found = Map<Name, Map<Region, List<Region>>>()
  for row in take rows {
    invariant if every other in old rows { is_plain_row(other) } {
      every _, rules in found { are_plain(rules) }
    }

    TableRow { workaround, cells, exception } = take row
    edit exceptions = found.get_or_insert(workaround, Map()).get_or_insert(cells, [])
    if take exception is some(region) { exceptions.push(region) }
  }

  Map.of_pairs(found.map((workaround, rules) => (workaround, rules_from(rules))))
}

fn rules_from(exceptions_by_cells: Map<Region, List<Region>>) -> List<Rule> {
  claim is_writable(result)
  claim if are_plain(exceptions_by_cells) {
    every rule in result { is_plain_rule(rule) }
  }

  in_table_order(exceptions_by_cells.map((cells, exceptions) => {
    Rule { hardware: cells.hardware, firmware: cells.firmware }.with_exceptions(exceptions)
  }))
}

// Says why a file with these contents mustn't be replaced by a rule table, or returns none if it
// holds nothing but rules. An earlier table may have names that look like patterns.
pub fn reason_to_keep(contents: [u8]) -> Text? {
  not_a_table = "it isn't a rule table"
  text = contents.utf8() else return not_a_table
  file = CsvFile.of(text) catch _ { return not_a_table }
  _ = table_rows<RuleCell>(file, each_cell => each_cell.name) catch _ { return not_a_table }
  "its column \"{try file.other_heading(table_columns())}\" would be lost"
}

// Has a row for each exception, and their columns only if there is one.
pub fn write_table(rule_table: Table) -> Text {
  has_exceptions = rule_table.any((_, rules) => rules.any(rule => rule.has_exceptions()))
  columns = table_columns()
  more_columns: List<Text> = if has_exceptions { columns.exceptions } else { [] }

  var writer = csv.Writer.for_programs(',', line_ending: :lf)
  writer.write_row(columns.needed + more_columns)
  for workaround, rules in rule_table {
    for rule in rules {
      endings = if rule.has_exceptions() {
        rule.exceptions.map(exception => row_texts(exception))
      } else {
        [List.filled(more_columns.size, Text())]
      }

      for ending in take endings {
        writer.write_row(["{workaround}"] + row_texts(rule.cells()) + ending)
      }
    }
  }

  writer.take_text()
}

fn row_texts(region: Region) -> List<Text> {
  Hardware { model, panel, board } = region.hardware
  [
    field_text(model),
    field_text(panel),
    field_text(board),
    field_text(region.firmware.first),
    field_text(region.firmware.last),
  ]
}

// The rest says what it means that nothing which was read looks like a pattern.
spec fn is_plain(config: Config) -> Bool {
  not (config.model.has_star()
    or config.panel.has_star()
    or config.board.has_star()
    or config.firmware.has_star())
}

spec fn is_plain_region(region: Region) -> Bool {
  Region { hardware, firmware } = region
  (every name in [hardware.model, hardware.panel, hardware.board] { name?.has_star() != true })
    and every end in [firmware.first, firmware.last] { end?.has_star() != true }
}

spec fn is_plain_row(row: TableRow) -> Bool {
  is_plain_region(row.cells)
    and (row.exception is not some(exception) or is_plain_region(exception))
}

spec fn are_plain(exceptions_by_cells: Map<Region, List<Region>>) -> Bool {
  every region, exceptions in exceptions_by_cells {
    is_plain_region(region) and every exception in exceptions { is_plain_region(exception) }
  }
}

spec fn is_plain_rule(rule: Rule) -> Bool {
  is_plain_region(cells_of(rule))
    and every exception in rule.exceptions { is_plain_region(exception) }
}

spec fn is_plain_table(rule_table: Table) -> Bool {
  every _, rules in rule_table {
    every rule in rules { is_plain_rule(rule) }
  }
}
