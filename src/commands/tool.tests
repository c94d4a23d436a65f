// Runs the real main on a simulated machine, for the tests in this folder and in main.tests.
import server/scenarios { CommandResult, read_file, run_command, write_file }
import ../main
import ../samples { inventory, reports, rule_table }

// The machine starts with a few small files, and no logbook.
pub fn with_tool(scene: fn()) {
  scenarios.run(main.main, autostart: false, () => {
    write_file("first.csv", reports(["r1,psr,a,p,b,1,helped", "r2,psr,a,p,b,3,helped"]))
    write_file("second.csv", reports(["r3,psr,a,p,b,2,harmed"]))
    write_file("wide.csv", rule_table(["psr,a,p,b,1,3"]))
    write_file("lab.csv", inventory(["a,p,b,1.5", "a,p,b,2", "a,q,b,2", "A,Q,B,2"]))
    scene()
  })
}

pub fn start_notice(book: Str) -> Text {
  "quirks: Started a new logbook, {book}. It has no earlier reports.\n"
}

// Returns what a command prints. Expects it to succeed, and to say nothing on standard error unless
// it starts the logbook.
pub fn output_of(arguments: Str) -> Text {
  book = if arguments.words().list() is ["--book", named, ..] { named } else { "quirks.json" }
  was_missing = read_file(book) is none
  outcome = run_command(arguments)
  notice: Text = if was_missing and read_file(book) is not none { start_notice(book) } else { "" }
  expect (outcome.exit_code, outcome.stderr) == (0, notice)
  outcome.stdout
}

// Expects a command to fail with this message, and to leave the logbook as it was.
pub fn expect_refusal(arguments: Str, message: Str) {
  before = read_file("quirks.json")
  expect run_command(arguments) == CommandResult { exit_code: 1, stderr: "quirks: {message}\n" }
  expect read_file("quirks.json") == before
}

// Whether a line of the output has these words, however they're spaced.
pub fn has_row(output: Str, row: Str) -> Bool {
  output.lines().any(line => line.words().list() == row.words().list())
}
