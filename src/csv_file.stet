// Reads the rows of a CSV file by the names in its header, as a spreadsheet or a tracker saves it.
import csv

// A file has to have the `needed` columns, and all of those for `exceptions` if it has any. Only a
// rule table has the second kind.
pub data Columns { needed: List<Text>, exceptions: List<Text> = [] }

// `header` is the first row, and is empty if there's none.
pub type CsvFile { text: Str, header: List<Text>, header_row_number: Size }

pub fn CsvFile.of(text: Str) -> CsvFile {
  var reader = csv.reader(text, ',')
  header = if reader.next() { copy reader.row } else { [] }
  CsvFile { text, header, header_row_number: reader.row_number }
}

pub type BadHeader =
  | wrong_heading(heading: Text, right: List<Text>)
  | missing_column(name: Text)
  | second_header(line: Int)

BadHeader is Shown {
  fn text(self) -> Text {
    match self {
      :wrong_heading(heading, right) => {
        "the column \"{heading}\" would be ignored, since exceptions are read only from "
          + right.join(", ")
      }
      :missing_column(name) => "the first line has no column named {name}"
      :second_header(line) => "line {line} is a second header, as if two files had been joined"
    }
  }
}

pub fn CsvFile.rows<Row: Owned>(
  self,
  columns: Columns,
  decode: fn(csv.Reader) -> Row fails csv.RecordError,
) -> List<Row> {
  if @wrong_heading(columns) is some(heading) {
    fail BadHeader.wrong_heading(heading, columns.exceptions)
  }

  // This comes before the rows, so that an empty file or the wrong one isn't taken to have none.
  wanted = @wanted(columns)
  if wanted.first_where(name => not has_column(@header, name)) is some(name) {
    fail BadHeader.missing_column(name)
  }

  tidied = @with_only(wanted)
  var reader = csv.named_reader(tidied, ',')
  reader.rename_columns(cell => column_name(cell))

  var rows = List<Row>()
  while reader.next() {
    // It can't just be skipped, since the rows below it may have their columns in another order.
    if columns.needed.all(name => has_column(reader.row, name)) {
      fail BadHeader.second_header(reader.line)
    }

    // Spreadsheets leave rows of empty cells behind.
    if not reader.row.all(cell => cell.is_blank()) { rows.push(decode(reader)) }
  }

  rows
}

// Returns the first heading that isn't one of these columns.
pub fn CsvFile.other_heading(self, columns: Columns) -> Text? {
  own = columns.needed + columns.exceptions
  @headings().first_where(heading => not own.has(column_name(heading)))
}

// Returns the first heading that looks meant for exceptions, if none is right for them.
fn CsvFile.wrong_heading(self, columns: Columns) -> Text? {
  if columns.exceptions.is_empty() { return none }

  suspects = @headings().filter(heading => column_name(heading).starts_with("except"))
  if columns.exceptions.any(name => has_column(suspects, name)) { none } else { suspects.first() }
}

// The columns to read from this file.
fn CsvFile.wanted(self, columns: Columns) -> List<Text> {
  has_exceptions = columns.exceptions.any(name => has_column(@header, name))
  if has_exceptions { columns.needed + columns.exceptions } else { copy columns.needed }
}

// The text with the other columns' names blanked, since the reader refuses any that's repeated.
fn CsvFile.with_only(self, wanted: [Text]) -> Text {
  var changes = List<csv.Change>()
  for index, cell in @header {
    if not wanted.has(column_name(cell)) { changes.push(:set(@header_row_number, index, "")) }
  }

  csv.with_changes(@text, csv.Writer.for_programs(','), changes) catch csv.MissingRow(_) {
    panic("the header was read from this text")
  }
}

// The header's cells as a message quotes them, in the case that they were written in.
fn CsvFile.headings(self) -> List<Text> { @header.map(cell => copy cell.trim()) }

fn has_column(row: [Text], name: Str) -> Bool { row.any(cell => column_name(cell) == name) }

// A file that was joined onto another still begins with its byte-order mark.
fn column_name(cell: Str) -> Text { cell.trim_prefix("\u{feff}").trim().lower_ascii() }
