// The command line. The rules themselves are in modules that use no files.
import cli
import io
import system
import ./logbook { Logbook }
import ./proposal
import ./sheets
import ./view

// Works out which laptops need a workaround, from field reports.
data Options {
  book: cli.File?,  // where the evidence is kept (default: quirks.json)
  command: Command,
}

type Command =
  | add(files: Files)  // remember the reports in these CSV files, and print the proposal
  | propose            // print the proposal

type Files = List<cli.File> where it.size > 0

Options is cli.Cli { book as "--book FILE", command as "COMMAND" }

data BadFile { file: Text, why: Text }

BadFile is Shown {
  fn text(self) -> Text { "{@file}: {@why}" }
}

fn read_sheet<T: Owned, E: Shown>(file: cli.File, parse: fn(Str) -> T fails E) -> T {
  text = io.read_text(file.path())
  parse(text) catch e { fail BadFile { file: file.text(), why: "{e}" } }
}

fn add(book_path: Path, files: [cli.File]) -> Text {
  reports = files.flat_map(file => read_sheet(file, text => sheets.read_reports(text)))
  var added = 0
  saved = logbook.update(book_path, (edit book) => {
    added = 0  // This closure runs again if the file changes under it.
    for (id, report) in reports {
      if book.evidence.add(id, report) { added += 1 }
    }
  })

  summary = "Added {added.with_noun("report", "reports")} ({reports.size - added} already known)."
  "{summary}\n\n{propose(saved)}"
}

fn propose(book: Logbook) -> Text { view.proposal_text(book, proposal.propose(book.evidence)) }

fn run(options: Options) -> Text {
  book_path: Path = if options.book is some(file) { file.path() } else { "quirks.json" }
  match options.command {
    :add(files) => add(book_path, files)
    :propose => propose(logbook.load(book_path))
  }
}

fn main() -> u8 {
  options = cli.read<Options>("quirks") catch e { return cli.report(e) }
  output = run(options) catch e { return io.report(1, "quirks: {system.unquoted_line("{e}")}") }
  io.with_stdout(print => print(output)) catch e {
    return io.report(3, "quirks: the output is incomplete: {e}")
  }

  0
}
