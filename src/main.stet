// The command line. The rules themselves are in modules that use no files.
import cli
import io
import system
import ./config { Name, Revision, Starless }
import ./evidence { Correction, Evidence, keeps_readings }
import ./logbook { Location, Logbook }
import ./proposal { Style }
import ./rule { Table }
import ./sheets
import ./view

// No command, even one that's added later, saves a logbook that has lost anything it had.
claim before logbook.encode(now) {
  last logbook.decode_or_start returned was and logbook.keeps_history(was, now)
}

// Nothing but a correction changes what a report says.
claim before logbook.encode(now) {
  last logbook.decode_or_start returned was
    and (Evidence.correct called or keeps_readings(was.evidence, now.evidence))
}

claim never uses Evidence.correct except [correct]
claim never uses files except [files.read, logbook.update, save_table]

const default_book = "quirks.json"

// Works out which laptops need a workaround, from field reports.
data Options {
  book: cli.File?,          // where the evidence is kept (default: quirks.json)
  borrow: BorrowLimit = 5,  // how many laptops to suggest for each workaround
  command: Command,
}

type Command =
  | add(files: Files, Add)  // remember the reports in these CSV files, and print the proposal
  | propose(Propose)  // print the proposal
  | shipped(rules: cli.File)  // record that this CSV rule table is the one in the field
  | inventory(laptops: cli.File)  // replace the list of laptops that exist with this CSV file
  | withdraw(id: Name, Withdraw)  // stop counting a report, as when you settle a conflict
  | correct(id: Name, Correct)  // fix a typo in a report's model, panel, board or firmware
  | harms  // list every report of harm, with the shipped rules that matched it

data Add {
  exceptions: Bool,  // give rules exceptions, to keep the table short
}

Add is cli.Cli { exceptions as "--exceptions" }

data Propose {
  out: cli.File?,    // also save the proposed rule table, as CSV
  exceptions: Bool,  // give rules exceptions, to keep the table short
}

Propose is cli.Cli { out as "-o --out FILE", exceptions as "--exceptions" }

data Withdraw {
  reason: Reason,  // why the report is wrong, for the record
}

Withdraw is cli.Cli { reason as "--reason TEXT" }

data Correct {
  model: Starless<Name>?,         // the right model
  panel: Starless<Name>?,         // the right panel
  board: Starless<Name>?,         // the right board
  firmware: Starless<Revision>?,  // the right firmware revision
}
  where model is not none or panel is not none or board is not none or firmware is not none,
    "give at least one of --model, --panel, --board and --firmware"

Correct is cli.Cli {
  model as "--model NAME",
  panel as "--panel NAME",
  board as "--board NAME",
  firmware as "--firmware REVISION"
}

type Reason = Text where not it.is_blank(), "can't be blank"
type BorrowLimit = Int where it >= 1
type Files = List<cli.File> where it.size > 0

Options is cli.Cli {
  book as "--book FILE", borrow as "--borrow N", command as "COMMAND"
}

data BadFile { file: Text, why: Text }

BadFile is Shown {
  fn text(self) -> Text { "{@file}: {@why}" }
}

fn read_sheet<T: Owned, E: Shown>(file: cli.File, parse: fn(Str) -> T fails E) -> T {
  text = io.read_text(file.path())
  parse(text) catch e { fail BadFile { file: file.text(), why: "{e}" } }
}

fn add(location: Location, files: [cli.File], style: Style, borrow_limit: Int) -> Text {
  reports = files.flat_map(file => read_sheet(file, text => sheets.read_reports(text)))
  var added = 0
  saved = logbook.update(location, :start, (edit book) => {
    added = 0  // This closure runs again if the file changes under it.
    for (id, report) in reports {
      if book.evidence.add(id, report) { added += 1 }
    }
  })

  summary = "Added {added.with_noun("report", "reports")} ({reports.size - added} already known)."
  "{summary}\n\n{view.proposal_text(saved, proposal.propose(saved, style), borrow_limit)}"
}

fn propose(location: Location, out: cli.File?, style: Style, borrow_limit: Int) -> Text {
  book = logbook.load(location)
  plans = proposal.propose(book, style)
  if out is some(file) { save_table(file, proposal.table_of(plans)) }
  view.proposal_text(book, plans, borrow_limit)
}

// Replaces nothing but rules, so a slip can't destroy a logbook, a report or a note.
fn save_table(file: cli.File, rule_table: Table) {
  text = sheets.write_table(rule_table)

  // An empty file or a device has nothing to lose, and `update` can't write to /dev/stdout.
  if io.stat(file.path()) is some(stat) and (stat.size == 0 or stat.kind != :file) {
    io.save(file.path(), text)
    return
  }

  io.update(file.path(), contents => {
    if contents is some(earlier) and sheets.reason_to_keep(earlier) is some(reason) {
      fail BadFile { file: file.text(), why: "{reason}, so --out won't replace it" }
    }

    copy text.bytes
  })
}

fn record_shipped(location: Location, file: cli.File) -> Text {
  rule_table = read_sheet(file, text => sheets.read_table(text))
  var is_new = false
  saved = logbook.update(location, :start, (edit book) => is_new = book.record_release(rule_table))
  view.release_text(saved, is_new)
}

fn set_inventory(location: Location, file: cli.File) -> Text {
  configs = read_sheet(file, text => sheets.read_inventory(text))
  _ = logbook.update(location, :start, (edit book) => book.inventory = configs)
  "The inventory has {configs.size.with_noun("configuration", "configurations")}.\n"
}

fn withdraw(location: Location, id: Name, reason: Str) -> Text {
  var is_new = false
  saved = logbook.update(location, :refuse, (edit book) => {
    is_new = book.evidence.withdraw(id, reason)
  })

  report = saved.evidence.reports.get(id) else panic("a withdrawn report is kept")
  if is_new { "Withdrew {id} ({report.summary()}).\n" } else { "{id} was withdrawn already.\n" }
}

fn correct(location: Location, id: Name, flags: Correct) -> Text {
  // All that's saved is as it was, but for this one report.
  claim before logbook.encode(now) {
    last logbook.decode_or_start returned was
      and identical(now, Logbook { ..was, evidence: now.evidence })
      and identical(now.evidence.withdrawals, was.evidence.withdrawals)
      and every other: Name {
        other == id or now.evidence.reports.get(other) == was.evidence.reports.get(other)
      }
  }

  correction = Correction {
    model: flags.model?.value,
    panel: flags.panel?.value,
    board: flags.board?.value,
    firmware: flags.firmware?.value,
  }

  var is_new = false
  saved = logbook.update(location, :refuse, (edit book) => {
    is_new = book.evidence.correct(id, correction)
  })

  report = saved.evidence.reports.get(id) else panic("a corrected report is kept")
  if is_new { "Corrected {id} ({report.summary()}).\n" } else { "{id} says that already.\n" }
}

fn style_for(exceptions: Bool) -> Style {
  if exceptions { :with_exceptions } else { :as_shipped }
}

fn run(options: Options) -> Text {
  location = if options.book is some(file) {
    Location { path: file.path(), name: file.text() }
  } else {
    Location { path: default_book, name: default_book }
  }

  match options.command {
    :add(files, flags) => add(location, files, style_for(flags.exceptions), options.borrow)
    :propose(flags) => propose(location, flags.out, style_for(flags.exceptions), options.borrow)
    :shipped(file) => record_shipped(location, file)
    :inventory(file) => set_inventory(location, file)
    :withdraw(id, flags) => withdraw(location, id, flags.reason)
    :correct(id, flags) => correct(location, id, flags)
    :harms => view.harms_text(logbook.load(location))
  }
}

fn main() -> u8 {
  options = cli.read<Options>("quirks") catch e { return cli.report(e) }
  output = run(options) catch e { return io.report(1, "quirks: {system.unquoted_line("{e}")}") }
  io.with_stdout(print => print(output)) catch e {
    return io.report(3, "quirks: the output is incomplete: {e}")
  }

  0
}
