// Plays out months of reports and releases in a small world, and checks each proposal against the
// rules in NOTES.md. The checks read the CSV table, and use none of the program's matching.
import random
import ./evidence { Evidence, Outcome }
import ./logbook { Logbook }
import ./proposal
import ./samples { laptop, name, report }
import ./sheets

// A digit each for the model, the panel, the board and the firmware.
type Machine = [Int; 4]
type Field = Int where 0 <= it <= 3

// The cells of a rule: model, panel, board, first and last firmware. A none is a *.
type Row = List<Int?>

data Entry { machine: Machine, outcome: Outcome, is_withdrawn: Bool = false }

const values = 4
const header = "workaround,model,panel,board,firmware_from,firmware_to\n"

fn every_machine() -> List<Machine> {
  List.filled_by(values.pow(4), n => [
    n % values,
    n / values % values,
    n / values.pow(2) % values,
    n / values.pow(3),
  ])
}

fn spelled(machine: Machine) -> Text { "{machine[0]} {machine[1]} {machine[2]} {machine[3]}" }

fn fits(row: Row, machine: Machine) -> Bool {
  [0, 1, 2].all(i => (row[i] else machine[i]) == machine[i])
    and (row[3] else 0) <= machine[3] <= (row[4] else values)
}

fn rows_of(text: Str) -> List<Row> {
  text.lines()[1..].map(line => line.split(',').list()[1..].map(cell => cell.to_int()))
}

fn machines_with(entries: [Entry], outcome: Outcome) -> Set<Machine> {
  Set.of(
    entries
      .filter(entry => entry.outcome == outcome and not entry.is_withdrawn)
      .map(entry => entry.machine)
  )
}

// Checks the proposal, and returns its table.
fn checked_table(book: Logbook, entries: [Entry], shipped: [Row]) -> Text {
  plans = proposal.propose(book)
  text = sheets.write_table(proposal.table_of(plans))
  rows = rows_of(text)
  conflicts = plans.values().flat_map(plan => plan.conflicts)
  helped = machines_with(entries, :helped)
  harmed = machines_with(entries, :harmed)
  no_effect = machines_with(entries, :no_effect)
  confirmed = helped.difference(harmed).difference(no_effect).keys()
  harmless = shipped.filter(row => not harmed.any(machine => fits(row, machine)))

  for machine in every_machine() {
    is_treated = rows.any(row => fits(row, machine))
    if harmed.has(machine) { expect not is_treated }
    if confirmed.has(machine) or harmless.any(row => fits(row, machine)) { expect is_treated }
    if no_effect.has(machine) and is_treated { expect shipped.any(row => fits(row, machine)) }
  }

  disputed = helped.filter(machine => not confirmed.has(machine))
  expect conflicts == disputed.map(machine => laptop(spelled(machine))).sorted()
  expect Set.of(rows).size == rows.size
  for row in rows { expect_cautious(row, confirmed, shipped) }
  if harmless == shipped and confirmed.all(machine => shipped.any(row => fits(row, machine))) {
    expect Set.of(rows) == Set.of(shipped)
  }

  text
}

fn expect_cautious(row: Row, confirmed: [Machine], shipped: [Row]) {
  reached = every_machine().filter(machine => fits(row, machine))
  if shipped.any(earlier => reached.all(machine => fits(earlier, machine))) { return }

  evidence = confirmed.filter(machine => fits(row, machine))
  open = [0, 1, 2, 3].filter(i => row[i] is none or (i == 3 and row[4] is none))
  expect evidence.size >= max(1, 3 * open.size)
  for i in open { expect Set.of(evidence.map(machine => machine[i])).size >= 3 }

  // Each end of the firmware was confirmed, or comes from a shipped rule that was cut or stretched.
  if shipped.is_empty() {
    for end in row[3..].filter_map(cell => cell) {
      expect evidence.any(machine => machine[3] == end)
    }
  }
}

fn random_table(edit rng: random.Rng) -> Text {
  var text: Text = header
  for _ in 0..rng.below(4) {
    var cells = List<Text>()
    for _ in 0..3 {
      cells.push(if rng.below(2) == 0 { "*" } else { "{rng.below(values)}" })
    }

    firmware = rng.choice(["*,*", "*,1", "2,*", "1,2", "3,3"]) else panic("there are choices")
    text.add("psr,{cells.join(",")},{firmware}\n")
  }

  text
}

// One value of one field is harmful, so that there's a pattern to find. A few reports are wrong.
fn random_entry(edit rng: random.Rng, bad_field: Field) -> Entry {
  machine = [rng.below(values), rng.below(3), rng.below(3), rng.below(values)]
  outcome: Outcome = match rng.below(30) {
    0 => :harmed
    1 => :no_effect
    2 => :helped
    else => if machine[bad_field] == 2 { :harmed } else { :helped }
  }

  Entry { machine, outcome }
}

fn load(edit evidence: Evidence, index: Int, entry: Entry) -> Bool {
  evidence.add(name("r{index}"), report(entry.outcome, spelled(entry.machine)))
}

test "every proposal in a history keeps the rules" (seed: u32, bad_field: Field) {
  var rng = random.new(seed), entries = List<Entry>(), shipped = List<Row>()
  inventory =
    every_machine().filter(_ => rng.below(8) == 0).map(machine => laptop(spelled(machine)))
  var book = Logbook { evidence: Evidence.new(), inventory }
  for _ in 0..5 {
    for _ in 0..rng.below(25) {
      entries.push(random_entry(edit rng, bad_field))
      expect load(edit book.evidence, entries.size - 1, entries[entries.size - 1])
    }

    if not entries.is_empty() {
      index = rng.below(entries.size)
      entries[index].is_withdrawn = true
      _ = book.evidence.withdraw(name("r{index}"), "a mistake")
    }

    proposed = checked_table(book, entries, shipped)

    // Neither loading the reports again nor their order makes a difference.
    var again = Logbook { ..book, evidence: Evidence.new() }
    for index, entry in reverse entries {
      _ = load(edit again.evidence, index, entry)
      if entry.is_withdrawn { _ = again.evidence.withdraw(name("r{index}"), "a mistake") }
      expect not load(edit again.evidence, index, entry)
    }

    expect sheets.write_table(proposal.table_of(proposal.propose(again))) == proposed

    if rng.below(4) == 0 { continue }
    is_handwritten = rng.below(3) == 0
    release = if is_handwritten { random_table(edit rng) } else { proposed }
    _ = book.record_release(sheets.read_table(release))
    shipped = rows_of(release)
    next = checked_table(book, entries, shipped)
    if not is_handwritten { expect next == proposed }
  }
}
