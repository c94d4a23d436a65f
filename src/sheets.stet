// The CSV files that the command reads and writes. Columns are found by their names.
import csv
import ./config { Config, Name, Revision }
import ./evidence { Outcome, Report }

data ReportRow is csv.Csv {
  id: Name,
  workaround: Name,
  model: Name,
  panel: Name,
  board: Name,
  firmware: Revision,
  outcome: OutcomeCell,
}

type OutcomeCell { outcome: Outcome }

OutcomeCell is Shown {
  fn text(self) -> Text { @outcome.words }
}

OutcomeCell is FromText {
  misfit = "must be helped, harmed or no effect"

  fn read(text: Str) -> OutcomeCell? {
    words = text.trim().lower_ascii().replace("_", " ").replace("-", " ")
    OutcomeCell { outcome: try Outcome.all.first_where(outcome => outcome.words == words) }
  }
}

// Returns each report with its id.
pub fn read_reports(text: Str) -> List<(Name, Report)> {
  read_rows<ReportRow>(text).map(row => {
    config = Config { model: row.model, panel: row.panel, board: row.board, firmware: row.firmware }
    (row.id, Report { workaround: row.workaround, config, outcome: row.outcome.outcome })
  })
}

pub data MissingColumn { name: Text }

MissingColumn is Shown {
  fn text(self) -> Text { "the first line has no column named {@name}" }
}

fn read_rows<Row: csv.Csv + Owned>(text: Str) -> List<Row> {
  var reader = csv.named_reader(text, ',')
  reader.rename_columns(name => name.trim().lower_ascii())

  // This is checked first, so that an empty file or the wrong one isn't taken to have no rows.
  for name in csv.column_names<Row>() {
    if not reader.names.has(name) { fail MissingColumn { name } }
  }

  var rows = List<Row>()
  while reader.next() {
    // Spreadsheets leave rows of empty cells behind.
    if not reader.row.all(cell => cell.is_blank()) { rows.push(reader.decode<Row>()) }
  }

  rows
}
