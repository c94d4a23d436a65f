// A small world of laptops, in which the rules are worked out slowly and plainly. Nothing here uses
// the program's matching or its order of firmware.
import ../evidence { Outcome }

// A number each for the model, the panel, the board and the firmware.
pub type Machine = [Int; 4]

// The cells of a rule: model, panel, board, first and last firmware. A none is a *. Five more
// follow for each of its exceptions.
pub type Row = List<Int?>

pub data Entry {
  workaround: Text,
  machine: Machine,
  outcome: Outcome,
  is_withdrawn: Bool = false,
  typos: List<Machine> = [],  // what it named before each correction
}

pub const values = 4
pub const workarounds: List<Text> = ["aspm", "psr"]

// In order, with the series that begins with a digit first. Within a series, each would sort as
// text before the one that it follows.
pub const revisions: List<Text> = ["9.2", "9.10", "10.9", "10.10", "v9", "v10"]
pub const numbered_count = 4

pub fn every_machine() -> List<Machine> {
  List.filled_by(values.pow(3) * revisions.size, n => [
    n / revisions.size / values.pow(2),
    n / revisions.size / values % values,
    n / revisions.size % values,
    n % revisions.size,
  ])
}

pub fn has_both_series(row: [Int?]) -> Bool {
  (row[3] else 0) < numbered_count <= (row[4] else revisions.size)
}

pub fn spelled(machine: Machine) -> Text {
  "{machine[0]} {machine[1]} {machine[2]} {revisions[machine[3]]}"
}

pub fn exceptions_of(row: [Int?]) -> List<Row> { row[5..].chunks(5).map(cells => copy cells) }

pub fn fits(row: [Int?], machine: Machine) -> Bool {
  [0, 1, 2].all(i => (row[i] else machine[i]) == machine[i])
    and (row[3] else 0) <= machine[3] <= (row[4] else revisions.size)
    and not row[5..].chunks(5).any(exception => fits(exception, machine))
}

pub fn gets_it(rows: [Row], machine: Machine) -> Bool { rows.any(row => fits(row, machine)) }

// An open end also takes in revisions that this world doesn't have.
pub fn lies_in(part: [Int?], whole: [Int?]) -> Bool {
  [0, 1, 2].all(i => whole[i] is none or whole[i] == part[i])
    and (whole[3] else -1) <= (part[3] else -1)
    and (part[4] else revisions.size) <= (whole[4] else revisions.size)
    and not whole[5..].chunks(5).any(exception => reaches(part, exception))
}

pub fn reaches(row: [Int?], cells: [Int?]) -> Bool {
  overlap(row, cells) is some(both)
    and not row[5..].chunks(5).any(exception => lies_in(both, exception))
}

// Of their first five cells.
pub fn overlap(a: [Int?], b: [Int?]) -> Row? {
  first = [a[3], b[3]].filter_map(end => end).max()
  last = [a[4], b[4]].filter_map(end => end).min()
  both: Row = [a[0] else b[0], a[1] else b[1], a[2] else b[2], first, last]
  if (first else 0) <= (last else revisions.size) and lies_in(both, b[..5]) { both } else { none }
}

pub fn in_table_order(rows: [Row]) -> List<Row> {
  rows.sorted_by(row => row.map(cell => cell else -1))
}

// Reads one workaround's rules from a CSV table.
pub fn rows_of(text: Str, workaround: Str) -> List<Row> {
  var found = Map<Row, Set<Row>>()
  for line in text.lines() {
    cells = line.split(',').filter(cell => not cell.is_empty())
    if cells[0] != workaround { continue }
    row = List.filled_by(cells.size - 1, i => number_in(cells[i + 1], is_firmware: i % 5 >= 3))
    found.get_or_insert(copy row[..5], Set()).extend(exceptions_of(row))
  }

  found.map((cells, exceptions) => cells + in_table_order(exceptions.keys()).flat_map(more => more))
}

fn number_in(cell: Str, is_firmware: Bool) -> Int? {
  if cell == "*" { return none }
  number = if is_firmware {
    revisions.find_where(revision => revision == cell)
  } else {
    cell.to_int()
  }

  some(number else panic("that's not in this world"))
}

pub data World {
  inventory: List<Machine>,
  entries: List<Entry> = [],  // the one at index 7 has the id r7
  releases: List<Text> = [],  // as CSV, oldest first
}

// Returns false if the table has the same rules as the one in the field.
pub fn World.ship(edit self, release: Str) -> Bool {
  is_same = @releases.last() is some(last) and workarounds.all(workaround => {
    Set.of(rows_of(last, workaround)) == Set.of(rows_of(release, workaround))
  })

  if not is_same { @releases.push(release) }
  not is_same
}

pub fn World.known(self) -> List<Machine> {
  reported = @entries.filter(entry => not entry.is_withdrawn).map(entry => entry.machine)
  every_machine().filter(machine => @inventory.has(machine) or reported.has(machine))
}

// Whether it's in the inventory or was ever reported on.
pub fn World.mentions(self, machine: Machine) -> Bool {
  @inventory.has(machine)
    or @entries.any(entry => entry.machine == machine or entry.typos.has(machine))
}

// What's true of one workaround, and the rules that were proposed for it.
pub data Facts {
  helped: Set<Machine>,
  harmed: Set<Machine>,
  no_effect: Set<Machine>,
  confirmed: List<Machine>,
  shipped: List<Row>,
  proposed: List<Row>,
}

pub fn World.facts(self, workaround: Str, proposed_table: Str) -> Facts {
  helped = @machines_with(workaround, :helped)
  harmed = @machines_with(workaround, :harmed)
  no_effect = @machines_with(workaround, :no_effect)
  Facts {
    helped,
    harmed,
    no_effect,
    confirmed: helped.difference(harmed).difference(no_effect).keys(),
    shipped: rows_of(@releases.last() else "", workaround),
    proposed: rows_of(proposed_table, workaround),
  }
}

fn World.machines_with(self, workaround: Str, outcome: Outcome) -> Set<Machine> {
  Set.of(
    @entries
      .filter(
        entry => entry.workaround == workaround
          and entry.outcome == outcome
          and not entry.is_withdrawn
      )
      .map(entry => entry.machine)
  )
}

pub fn Facts.disputed(self) -> List<Machine> {
  every_machine().filter(machine => @helped.has(machine) and not @confirmed.has(machine))
}
