// The CSV files that the command reads and writes.
import csv
import ./config { Config, Name, PlainName, PlainRevision, Revision, wildcard }
import ./csv_file { Columns, CsvFile }
import ./evidence { Outcome, Report }
import ./rule { Pattern, Region, Rule, Span, Table, cell, cells_of, is_writable }

type PlainCell = RuleCell
  where it.name is not some(name) or not name.has_star(), "must not have a * among other characters"

data ReportRow is csv.Csv {
  id: Name,
  workaround: Name,
  model: PlainName,
  panel: PlainName,
  board: PlainName,
  firmware: PlainRevision,
  outcome: OutcomeCell,
}

type OutcomeCell { outcome: Outcome }

OutcomeCell is Shown {
  fn text(self) -> Text { @outcome.words }
}

OutcomeCell is FromText {
  misfit = "must be helped, harmed or no effect"

  fn read(text: Str) -> OutcomeCell? {
    words = text.trim().lower_ascii().replace("_", " ").replace("-", " ")
    OutcomeCell { outcome: try Outcome.all.first_where(outcome => outcome.words == words) }
  }
}

spec fn is_plain(config: Config) -> Bool {
  not (config.model.has_star()
    or config.panel.has_star()
    or config.board.has_star()
    or config.firmware.has_star())
}

// Returns each report with its id.
pub fn read_reports(text: Str) -> List<(Name, Report)> {
  claim if succeeds {
    every entry in result { is_plain(entry.1.config) }
  }

  read_rows<ReportRow>(text).map(row => {
    config = Config { model: row.model, panel: row.panel, board: row.board, firmware: row.firmware }
    (row.id, Report { workaround: row.workaround, config, outcome: row.outcome.outcome })
  })
}

data InventoryRow is csv.Csv {
  model: PlainName,
  panel: PlainName,
  board: PlainName,
  firmware: PlainRevision,
}

// Returns each configuration once, in order.
pub fn read_inventory(text: Str) -> List<Config> {
  claim if succeeds {
    every config in result { is_plain(config) }
  }

  configs = read_rows<InventoryRow>(text).map(row => {
    Config { model: row.model, panel: row.panel, board: row.board, firmware: row.firmware }
  })

  Set.of(configs).keys().sorted()
}

data RuleRow<Cell> {
  workaround: Name,
  model: Cell,
  panel: Cell,
  board: Cell,
  firmware_from: Cell,
  firmware_to: Cell,
}

// A table has all of these columns or none, and a row fills all of them or none.
data ExceptionRow<Cell> {
  except_model: Cell,
  except_panel: Cell,
  except_board: Cell,
  except_from: Cell,
  except_to: Cell,
}

RuleRow<Cell: csv.Csv + Owned> is csv.Csv
ExceptionRow<Cell: csv.Csv + Owned> is csv.Csv

fn table_columns() -> Columns {
  Columns {
    needed: csv.column_names<RuleRow<RuleCell>>(),
    exceptions: csv.column_names<ExceptionRow<RuleCell>>(),
  }
}

// A blank cell is refused, so that a field is never open by accident.
type RuleCell { name: Name? }

RuleCell is Shown {
  fn text(self) -> Text { cell(@name) }
}

RuleCell is FromText {
  misfit = "must be a name or *"

  fn read(text: Str) -> RuleCell? {
    RuleCell { name: if text.trim() == wildcard { none } else { try Name.read(text) } }
  }
}

pub data BackwardSpan { region: Region }

BackwardSpan is Shown {
  fn text(self) -> Text { "the firmware runs backward in {@region}" }
}

spec fn is_plain_region(region: Region) -> Bool {
  Region { hardware, firmware } = region
  (every name in [hardware.model, hardware.panel, hardware.board] { name?.has_star() != true })
    and every end in [firmware.first, firmware.last] { end?.has_star() != true }
}

spec fn is_plain_rule(rule: Rule) -> Bool {
  is_plain_region(cells_of(rule))
    and every exception in rule.exceptions { is_plain_region(exception) }
}

spec fn is_plain_table(rule_table: Table) -> Bool {
  every _, rules in rule_table {
    every rule in rules { is_plain_rule(rule) }
  }
}

// Rows with the same workaround and cells are one rule, with all of their exceptions. Neither the
// order of the rows nor a repeated row makes a difference.
pub fn read_table(text: Str) -> Table {
  claim if succeeds { is_plain_table(result) }
  claim if succeeds {
    every _, rules in result { is_writable(rules) }
  }

  read_rules<PlainCell>(CsvFile.of(text), each_cell => each_cell.name)
}

fn read_rules<Cell: csv.Csv + Owned + Copy>(file: CsvFile, name_in: fn(Cell) -> Name?) -> Table {
  claim if succeeds and every value: Cell { name_in(value)?.has_star() != true } {
    is_plain_table(result)
  }

  claim if succeeds {
    every _, rules in result { is_writable(rules) }
  }

  var found = Map<Name, Map<Region, Set<Region>>>()
  for (row, more) in read_rule_rows<Cell>(file) {
    invariant if every value: Cell { name_in(value)?.has_star() != true } {
      every _, rules in found { are_plain(rules) }
    }

    region =
      region_in([row.model, row.panel, row.board, row.firmware_from, row.firmware_to], name_in)
    edit exceptions = found.get_or_insert(row.workaround, Map()).get_or_insert(region, Set())
    if more
        is some(ExceptionRow { except_model, except_panel, except_board, except_from, except_to }) {
      exceptions.add(
        region_in([except_model, except_panel, except_board, except_from, except_to], name_in)
      )
    }
  }

  Map.of_pairs(found.map((workaround, rules) => (workaround, in_order(rules))))
}

fn read_rule_rows<Cell: csv.Csv + Owned>(
  file: CsvFile,
) -> List<(RuleRow<Cell>, ExceptionRow<Cell>?)> {
  columns = table_columns()
  file.rows(columns, reader => {
    has_exception =
      columns.exceptions.any(name => reader.get(name) is some(value) and not value.is_blank())
    row = reader.decode<RuleRow<Cell>>()
    (row, if has_exception { some(reader.decode<ExceptionRow<Cell>>()) } else { none })
  })
}

fn region_in<Cell>(cells: [Cell; 5], name_in: fn(Cell) -> Name?) -> Region {
  claim if succeeds and every value: Cell { name_in(value)?.has_star() != true } {
    is_plain_region(result)
  }

  region = Region {
    hardware: Pattern {
      model: name_in(cells[0]),
      panel: name_in(cells[1]),
      board: name_in(cells[2]),
    },
    firmware: Span {
      first: name_in(cells[3]).map(name => Revision.named(name)),
      last: name_in(cells[4]).map(name => Revision.named(name)),
    },
  }

  if region.firmware.is_backward() { fail BackwardSpan { region } }
  region
}

spec fn are_plain(exceptions_by_cells: Map<Region, Set<Region>>) -> Bool {
  every region, exceptions in exceptions_by_cells {
    is_plain_region(region) and every exception in exceptions { is_plain_region(exception) }
  }
}

fn in_order(exceptions_by_cells: Map<Region, Set<Region>>) -> List<Rule> {
  claim is_writable(result)
  claim if are_plain(exceptions_by_cells) {
    every rule in result { is_plain_rule(rule) }
  }

  rules = exceptions_by_cells.map((region, exceptions) => Rule {
    hardware: region.hardware,
    firmware: region.firmware,
    exceptions: exceptions.keys().sorted_by(exception => exception.sort_key()),
  })

  rules.sorted_by(rule => rule.region().sort_key())
}

// Says why a file with these contents mustn't be replaced by a rule table, or returns none if it
// holds nothing but rules. An earlier table may have names that look like patterns.
pub fn reason_to_keep(contents: [u8]) -> Text? {
  not_a_table = "it isn't a rule table"
  text = contents.utf8() else return not_a_table
  file = CsvFile.of(text) catch _ { return not_a_table }
  _ = read_rules<RuleCell>(file, each_cell => each_cell.name) catch _ { return not_a_table }
  "its column \"{try file.other_heading(table_columns())}\" would be lost"
}

// Has a row for each exception, and their columns only if there is one.
pub fn write_table(rule_table: Table) -> Text {
  has_exceptions = rule_table.any((_, rules) => rules.any(rule => rule.has_exceptions()))
  columns = table_columns()
  more_columns: List<Text> = if has_exceptions { columns.exceptions } else { [] }

  var writer = csv.Writer.for_programs(',', line_ending: :lf)
  writer.write_row(columns.needed + more_columns)
  for workaround, rules in rule_table {
    for rule in rules {
      endings = if rule.has_exceptions() {
        rule.exceptions.map(exception => row_cells(exception))
      } else {
        [List.filled(more_columns.size, Text())]
      }

      for ending in take endings {
        writer.write_row(["{workaround}"] + row_cells(rule.region()) + ending)
      }
    }
  }

  writer.take_text()
}

fn row_cells(region: Region) -> List<Text> {
  Pattern { model, panel, board } = region.hardware
  [cell(model), cell(panel), cell(board), cell(region.firmware.first), cell(region.firmware.last)]
}

fn read_rows<Row: csv.Csv + Owned>(text: Str) -> List<Row> {
  CsvFile.of(text).rows(Columns { needed: csv.column_names<Row>() }, reader => reader.decode<Row>())
}
