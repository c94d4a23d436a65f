// Compares what's printed with what the small world says that it should be.
import ../evidence { Outcome }
import ./rows {
  Cells, Field, Machine, Row, every_machine, fits, gets_it, in_table_order, lies_in, revisions,
  rows_of, spelled,
}
import ./world { Facts, World, workarounds }

pub fn expect_printout(
  output: Str,
  world: World,
  workaround: Str,
  facts: Facts,
  borrow_limit: Int,
) {
  expect rows_under(output, workaround, "Proposed rules")
    == facts.proposed.map(row => proposed_line(row, facts) + except_cell(row, facts.proposed))
  expect rows_under(output, workaround, "Shipped rules to remove").sorted()
    == removals(facts).sorted()
  expect rows_under(output, workaround, "Configurations whose treatment would change")
    == changes(world, workaround, facts)
  expect rows_under(output, workaround, "Conflicts for a person to decide")
    == facts.disputed().map(machine => conflict_line(machine, world, workaround))
  expect rows_under(output, workaround, "Untested configurations most worth borrowing")
    == to_borrow(world, facts).first_items(borrow_limit)
}

pub fn expect_harms(output: Str, world: World) {
  var lines = List<Text>()
  for index, entry in world.entries {
    if entry.outcome != :harmed { continue }

    var numbers = Map<Cells, List<Text>>()
    for at, release in world.releases {
      for row in in_table_order(rows_of(release, entry.workaround)) {
        if fits(row, entry.machine) { numbers.get_or_insert(row.cells, []).push("{at + 1}") }
      }
    }

    culprits =
      numbers.map((cells, list) => "{slashed(cells_text(cells))} in release {list.join(", ")}")
    matched: Text = if culprits.is_empty() { "none" } else { culprits.join("; ") }
    status = if entry.is_withdrawn { "withdrawn: a mistake" } else { "standing" }
    lines.push("{spelled(entry.machine)} {entry.workaround} r{index} {matched} {status}")
  }

  expect rows_in(output, "Reports of harm") == lines
}

// What `shipped` prints after its first line.
pub fn expect_warnings(output: Str, world: World) {
  var lines = List<Text>()
  for workaround in workarounds {
    facts = world.facts(workaround, "")
    for machine in facts.harmed.keys().sorted().filter(harmed => gets_it(facts.shipped, harmed)) {
      lines.push(
        "Warning: it applies {workaround} to {slashed(spelled(machine))}, "
          + "which has a standing report of harm."
      )
    }
  }

  expect output.lines()[1..].join("\n") == lines.join("\n")
}

fn slashed(cells: Str) -> Text { cells.replace(" ", " / ") }

// Returns a section's rows with single spaces, and expects its title to count them. A workaround
// that isn't printed has no rows.
fn rows_under(output: Str, workaround: Str, title: Str) -> List<Text> {
  (_, some(rest)) = output.cut_text("== {workaround} ==\n") else return []
  rows_in(rest, title)
}

fn rows_in(output: Str, title: Str) -> List<Text> {
  (_, some(section)) = output.cut_text("{title}: ") else panic("a section is missing")
  lines = section.cut_text("\n\n").0.lines()
  if lines == ["none"] { return [] }

  expect lines[0].to_int() == lines.size - 2
  lines[2..].map(line => line.words().list().join(" "))
}

fn cells_text(cells: Cells) -> Text {
  Cells { model, panel, board, first, last } = cells
  hardware = [model, panel, board].map(cell => if cell is some(number) { "{number}" } else { "*" })
  var ends = [first, last].map(cell => if cell is some(number) { revisions[number] } else { "*" })
  ends.dedup()
  "{hardware.join(" ")} {ends.join("..")}"
}

// What ends a rule's line in this list.
fn except_cell(row: Row, list: [Row]) -> Text {
  if list.all(other => other.exceptions.is_empty()) { return "" }
  spellings = row.exceptions.map(exception => slashed(cells_text(exception)))
  if spellings.is_empty() { " none" } else { " {spellings.join("; ")}" }
}

fn proposed_line(row: Row, facts: Facts) -> Text {
  change = if facts.shipped.has(row) {
    "kept"
  } else if facts.shipped.any(earlier => lies_in(row, earlier)) {
    "narrowed"
  } else if facts.shipped.any(earlier => lies_in(earlier, row)) {
    "widened"
  } else {
    "new"
  }

  "{cells_text(row.cells)} {facts.confirmed.count(machine => fits(row, machine))} {change}"
}

fn removals(facts: Facts) -> List<Text> {
  removed = Set.of(facts.shipped).difference(Set.of(facts.proposed)).keys()
  removed.map(row => {
    victims = facts.harmed.keys().filter(machine => fits(row, machine))
    first = victims.min() else {
      expect facts.proposed.any(wider => lies_in(row, wider))
      return "{cells_text(row.cells)} part of a wider rule{except_cell(row, removed)}"
    }

    more: Text = if victims.size > 1 { " and {victims.size - 1} more" } else { "" }
    "{cells_text(row.cells)} harms {slashed(spelled(first))}{more}{except_cell(row, removed)}"
  })
}

// Those that lose the workaround come first.
fn changes(world: World, workaround: Str, facts: Facts) -> List<Text> {
  var lines = List<Text>()
  for (from, to, words) in [
    (facts.shipped, facts.proposed, "off"),
    (facts.proposed, facts.shipped, "on"),
  ] {
    for machine in every_machine() {
      if gets_it(from, machine) and not gets_it(to, machine) and world.mentions(machine) {
        own = world.entries.filter(
          entry => entry.workaround == workaround and entry.machine == machine
        )
        verdict = if not own.is_empty() and own.all(entry => entry.is_withdrawn) {
          "withdrawn"
        } else {
          verdict_of(
            facts.helped.has(machine),
            facts.harmed.has(machine),
            facts.no_effect.has(machine),
          )
        }

        lines.push("{spelled(machine)} turns {words} {verdict}")
      }
    }
  }

  lines
}

table verdict_of(helped: Bool, harmed: Bool, no_effect: Bool) -> Str {
  false | false | false => "untested"
  false | false | true  => "no effect"
  false | true  | _     => "harmed"
  true  | false | false => "helped"
  true  | _     | _     => "conflict"
}

fn conflict_line(machine: Machine, world: World, workaround: Str) -> Text {
  var sides = List<Text>()
  for (outcome, words) in [
    (Outcome.helped, "helped"),
    (:harmed, "harmed"),
    (:no_effect, "no effect"),
  ] {
    var ids = List<Text>()
    for index, entry in world.entries {
      if entry.workaround == workaround
          and entry.machine == machine
          and entry.outcome == outcome
          and not entry.is_withdrawn {
        ids.push("r{index}")
      }
    }

    if not ids.is_empty() { sides.push("{words}: {ids.sorted().join(", ")}") }
  }

  "{spelled(machine)} {sides.join("; ")}"
}

// Every suggestion, with the best first.
fn to_borrow(world: World, facts: Facts) -> List<Text> {
  known = world.known()
  var ranked = List<((Int, Bool, Int), Machine, Text)>()
  for machine in every_machine() {
    if facts.helped.has(machine) or facts.harmed.has(machine) or facts.no_effect.has(machine) {
      continue
    }

    needs_flashing = not known.has(machine)
    if needs_flashing and not can_be_flashed(machine, known) { continue }

    helped = facts.confirmed.count(other => are_neighbors(machine, other))
    harmed = facts.harmed.count(other => are_neighbors(machine, other))
    had = gets_it(facts.shipped, machine)
    gets = gets_it(facts.proposed, machine)
    reasons = [
      (gets and harmed > 0, "gets it, but a neighbor was harmed"),
      (gets and not had, "would get it for the first time"),
      (had and not gets, "would lose it"),
      (not gets and helped > 0 and harmed > 0, "has helped and harmed neighbors"),
      (not gets and helped > 0, "could widen a rule"),
      (gets, "gets it, and was never tested"),
    ]

    rank = reasons.find_where(reason => reason.0) else continue
    note = if needs_flashing { " (flash this firmware)" } else { "" }
    ranked.push(((rank, needs_flashing, -helped - harmed), machine, "{reasons[rank].1}{note}"))
  }

  var lines = List<Text>(), borrowed = Set<(Int, Int, Int)>()
  for (_, machine, why) in ranked.sorted() {
    if borrowed.add(machine.hardware()) { lines.push("{spelled(machine)} {why}") }
  }

  lines
}

fn are_neighbors(a: Machine, b: Machine) -> Bool {
  Field.all.count(field => a.value(field) != b.value(field)) == 1
}

// Whether its firmware has been seen on its model and board, and is the next or the previous such
// revision for a known laptop with its hardware.
fn can_be_flashed(machine: Machine, known: [Machine]) -> Bool {
  family = known.filter(other => other.model == machine.model and other.board == machine.board)
  family.any(other => other.firmware == machine.firmware) and family.any(own => {
    own.panel == machine.panel
      and not family.any(
        other => min(own.firmware, machine.firmware)
          < other.firmware
          < max(own.firmware, machine.firmware)
      )
  })
}
