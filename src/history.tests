// Plays out months of reports, corrections and releases in a small world, and checks each proposal
// against the rules in NOTES.md. The checks read the CSV table and the printout, and use none of
// the program's matching.
import random
import ./evidence { Evidence, Outcome, Report, Withdrawn }
import ./logbook { Logbook }
import ./proposal { Style }
import ./rule { rules_in }
import ./samples { correction_of, laptop, name, rule_table, table_with_exceptions }
import ./sheets
import ./slow_model/printout { expect_harms, expect_printout, expect_warnings }
import ./slow_model/rows {
  Cells, Field, Machine, Row, every_machine, fits, gets_it, lies_in, numbered_count, reaches,
  revisions, rows_of, spelled, values,
}
import ./slow_model/short_tables { after_joining, closed_exceptions, with_exceptions }
import ./slow_model/world { Entry, Facts, World, workarounds }
import ./view

// Checks the proposal, and returns its table.
fn checked_table(book: Logbook, world: World, style: Style, borrow_limit: Int) -> Text {
  plans = proposal.propose(book, style)
  text = sheets.write_table(proposal.table_of(plans))
  output = view.proposal_text(book, plans, borrow_limit)
  for workaround in workarounds {
    facts = world.facts(workaround, text)
    expect_safe(facts, style)
    expect_exceptions(facts, style)
    for row in facts.proposed { expect_cautious(row, facts) }
    if style == :with_exceptions { expect_joined(book, workaround, facts) }

    // The saved table reads back as the very rules that were proposed.
    name_of = name(workaround)
    expect rules_in(sheets.read_table(text), name_of) == rules_in(proposal.table_of(plans), name_of)

    conflicts = plans.get(name(workaround))?.conflicts else []
    expect conflicts == facts.disputed().map(machine => laptop(spelled(machine)))
    expect_printout(output, world, workaround, facts, borrow_limit)
  }

  text
}

fn expect_safe(facts: Facts, style: Style) {
  Facts { harmed, no_effect, confirmed, shipped, proposed, .. } = facts
  harmless = shipped.filter(row => not harmed.any(machine => fits(row, machine)))
  for machine in every_machine() {
    is_treated = gets_it(proposed, machine)
    if harmed.has(machine) { expect not is_treated }
    if confirmed.has(machine) or gets_it(harmless, machine) { expect is_treated }
    if no_effect.has(machine) and is_treated { expect gets_it(shipped, machine) }
  }

  expect Set.of(proposed).size == proposed.size
  if style == :as_shipped
      and harmless == shipped
      and confirmed.all(machine => gets_it(shipped, machine)) {
    expect Set.of(proposed) == Set.of(shipped)
  }
}

fn expect_exceptions(facts: Facts, style: Style) {
  Facts { harmed, confirmed, shipped, proposed, .. } = facts
  for closed in closed_exceptions(shipped, confirmed) {
    for machine in every_machine().filter(other => closed.overlap.has(other)) {
      expect gets_it(shipped, machine) or not gets_it(proposed, machine)
    }

    for row in proposed.filter(other => reaches(other, closed.overlap)) {
      expect shipped.any(earlier => lies_in(row, earlier))
    }
  }

  // Once the proposal ships, each is still behind a closed exception that's no wider.
  still_closed = closed_exceptions(proposed, confirmed)
  for row in shipped {
    if with_exceptions(row, harmed.keys(), confirmed) is none { continue }
    for closed in closed_exceptions([row], confirmed) {
      for machine in every_machine().filter(other => closed.overlap.has(other)) {
        expect gets_it(shipped, machine)
          or still_closed.any(
            later => later.overlap.has(machine) and closed.written.has_all_of(later.written)
          )
      }
    }
  }

  for row in shipped.filter(other => harmed.any(machine => fits(other, machine))) {
    if style == :as_shipped and row.exceptions.is_empty() { continue }
    narrowed = with_exceptions(row, harmed.keys(), confirmed) else continue
    expect proposed.any(other => lies_in(narrowed, other))
  }

  if style == :as_shipped and shipped.all(row => row.exceptions.is_empty()) {
    expect proposed.all(row => row.exceptions.is_empty())
  }
}

// Nothing more can be joined. Where the option makes no other difference, the table is the one that
// joining makes of the usual one.
fn expect_joined(book: Logbook, workaround: Str, facts: Facts) {
  expect after_joining(facts.proposed, facts) == facts.proposed

  would_cut = facts.shipped.any(row => {
    row.exceptions.is_empty() and facts.harmed.any(machine => fits(row, machine))
  })

  if not would_cut {
    usual = rows_of(sheets.write_table(proposal.table_of(proposal.propose(book))), workaround)
    expect facts.proposed == after_joining(usual, facts)
  }
}

fn expect_cautious(row: Row, facts: Facts) {
  if facts.shipped.any(earlier => lies_in(row, earlier)) { return }

  cells = row.cells
  evidence = facts.confirmed.filter(machine => fits(row, machine))
  expect evidence.size >= max(1, 3 * cells.stars().size)
  for field in cells.stars() {
    expect Set.of(evidence.map(machine => machine.value(field))).size >= 3
  }

  if cells.model is none and cells.board is none {
    expect cells.panel is not none and cells.first == cells.last
    return
  }

  related =
    facts.shipped.map(earlier => earlier.cells).filter(earlier => earlier.has_hardware_of(cells))
  if cells.has_both_series() { expect related.any(earlier => earlier.has_both_series()) }

  // Each end of the firmware was confirmed, or comes from a shipped rule that was cut or stretched.
  for (end, shipped_ends) in [
    (cells.first, related.map(earlier => earlier.first)),
    (cells.last, related.map(earlier => earlier.last)),
  ] {
    only_end = Cells { ..cells, first: end, last: end }
    was_shipped = shipped_ends.has(end)
      or (end is not none and related.any(earlier => earlier.has_all_of(only_end)))

    // An exception may keep out the configuration that an end was confirmed on.
    expect was_shipped
      or facts.confirmed.any(machine => cells.has(machine) and end == machine.firmware)
  }
}

fn random_table(edit rng: random.Rng, has_exceptions: Bool, revision_count: Int) -> Text {
  var text = if has_exceptions { table_with_exceptions([]) } else { rule_table([]) }
  for workaround in workarounds {
    for _ in 0..rng.below(4) {
      row = "{workaround},{random_cells(edit rng, revision_count)}"
      if not has_exceptions {
        text.add("{row}\n")
        continue
      }

      for _ in 0..=rng.below(3) {
        exception: Text = if rng.below(3) == 0 {
          ",,,,"
        } else {
          random_cells(edit rng, revision_count)
        }

        text.add("{row},{exception}\n")
      }
    }
  }

  text
}

fn random_cells(edit rng: random.Rng, revision_count: Int) -> Text {
  var cells = List<Text>()
  for _ in 0..3 {
    cells.push(if rng.below(2) == 0 { "*" } else { "{rng.below(values)}" })
  }

  first = rng.below(revision_count)
  for end in [first, first + rng.below(revision_count - first)] {
    cells.push(if rng.below(5) < 2 { "*" } else { revisions[end] })
  }

  cells.join(",")
}

// For each workaround one value of one field is harmful, so that there's a cause to find. A few
// reports are wrong.
fn random_entry(edit rng: random.Rng, bad_fields: [Field; 2], revision_count: Int) -> Entry {
  which = rng.below(workarounds.size)
  machine = Machine {
    model: rng.below(values),
    panel: rng.below(3),
    board: rng.below(3),
    firmware: rng.below(revision_count),
  }

  outcome: Outcome = match rng.below(30) {
    0 => :harmed
    1 => :no_effect
    2 => :helped
    else => if machine.value(bad_fields[which]) == 1 + which { :harmed } else { :helped }
  }

  Entry { workaround: workarounds[which], machine, outcome }
}

fn load(edit evidence: Evidence, index: Int, entry: Entry) -> Bool {
  config = laptop(spelled(entry.machine))
  evidence.add(name("r{index}"), Report {
    workaround: name(entry.workaround),
    config,
    outcome: entry.outcome,
  })
}

// Gives some of a report's fields a value, which may be the one that they have.
fn correct_at_random(edit rng: random.Rng, edit evidence: Evidence, index: Int, edit entry: Entry) {
  var machine = entry.machine, cells = List<Text>()
  for at, field in Field.all {
    is_given = rng.below(2) == 0
    if is_given { machine.set(field, rng.below(values)) }
    cells.push(if is_given { spelled(machine).words().list()[at] } else { "*" })
  }

  correction = correction_of(cells.join(" "))
  if entry.is_withdrawn {
    expect evidence.correct(name("r{index}"), correction) fails Withdrawn { .. }
    return
  }

  expect evidence.correct(name("r{index}"), correction) == (machine != entry.machine)
  if machine != entry.machine { entry.typos.push(replace(edit entry.machine, machine)) }

  // Neither the mended file nor an old one makes a difference.
  for reading in [machine] + entry.typos {
    expect not load(edit evidence, index, Entry { ..entry, machine: reading })
  }
}

test "every proposal in a history keeps the rules" (seed: u32, bad_fields: [Field; 2]) {
  play_history(seed, bad_fields, has_exceptions: false)
}

test "so does every proposal in a history with exceptions" (seed: u32, bad_fields: [Field; 2]) {
  play_history(seed, bad_fields, has_exceptions: true)
}

test "so does every proposal in a history with two series of firmware" (
  seed: u32,
  bad_fields: [Field; 2],
  has_exceptions: Bool,
) {
  play_history(seed, bad_fields, has_exceptions, revision_count: revisions.size)
}

fn play_history(
  seed: u32,
  bad_fields: [Field; 2],
  has_exceptions: Bool,
  revision_count: Int = numbered_count,
) {
  var rng = random.new(seed)
  var world = World {
    inventory: every_machine()
      .filter(machine => machine.firmware < revision_count and rng.below(8) == 0),
  }

  inventory = world.inventory.map(machine => laptop(spelled(machine)))
  var book = Logbook { evidence: Evidence.new(), inventory }
  for _ in 0..5 {
    for _ in 0..rng.below(50) {
      entry = random_entry(edit rng, bad_fields, revision_count)
      expect load(edit book.evidence, world.entries.size, entry)
      world.entries.push(entry)
    }

    for _ in 0..min(rng.below(8), world.entries.size) {
      index = rng.below(world.entries.size)
      correct_at_random(edit rng, edit book.evidence, index, edit world.entries[index])
    }

    for _ in 0..min(2, world.entries.size) {
      index = rng.below(world.entries.size)
      world.entries[index].is_withdrawn = true
      _ = book.evidence.withdraw(name("r{index}"), "a mistake")
    }

    style: Style = if has_exceptions and rng.below(3) > 0 { :with_exceptions } else { :as_shipped }
    proposed = checked_table(book, world, style, borrow_limit: every_machine().size)

    // Neither loading the reports again nor their order makes a difference.
    var again = Logbook { ..book, evidence: Evidence.new() }
    for index, entry in reverse world.entries {
      _ = load(edit again.evidence, index, entry)
      if entry.is_withdrawn { _ = again.evidence.withdraw(name("r{index}"), "a mistake") }
      expect not load(edit again.evidence, index, entry)
    }

    expect sheets.write_table(proposal.table_of(proposal.propose(again, style))) == proposed

    // The rules are those of a team that never got the withdrawn reports, or the typos.
    var standing = Logbook { ..book, evidence: Evidence.new() }
    for index, entry in world.entries {
      if not entry.is_withdrawn { _ = load(edit standing.evidence, index, entry) }
    }

    expect sheets.write_table(proposal.table_of(proposal.propose(standing, style))) == proposed

    if rng.below(4) == 0 { continue }
    is_handwritten = rng.below(3) == 0
    release = if is_handwritten {
      random_table(edit rng, has_exceptions, revision_count)
    } else {
      proposed
    }

    is_new = book.record_release(sheets.read_table(release))
    expect is_new == world.ship(release)
    expect_warnings(view.release_text(book, is_new), world)
    next = checked_table(book, world, :as_shipped, borrow_limit: 1 + rng.below(50))
    if not is_handwritten { expect next == proposed }
    if has_exceptions {
      _ = checked_table(book, world, :with_exceptions, borrow_limit: 5)
    }
  }

  expect_harms(view.harms_text(book), world)
}
