// Chooses exceptions and joins rules in the small world, slowly and step by step, as README.md and
// NOTES.md describe it.
import ./rows { Cells, Machine, Row, fits, gets_it, in_table_order, lies_in, reaches }
import ./world { Facts }

// Returns none if the rule is dropped.
pub fn with_exceptions(row: Row, unwanted: [Machine], confirmed: [Machine]) -> Row? {
  to_keep_out = unwanted.filter(machine => fits(row, machine))
  needed = confirmed.filter(machine => fits(row, machine))
  var exceptions = copy row.exceptions, remaining = copy to_keep_out
  while not remaining.is_empty() {
    var ranked = List<((Int, Int, List<Int>), Cells)>()
    for machine in to_keep_out {
      for kind, exception in five_kinds(machine, to_keep_out, confirmed) {
        if needed.any(other => exception.has(other)) { continue }
        count = remaining.count(other => exception.has(other))
        ranked.push(((-count, kind, exception.table_order()), exception))
      }
    }

    (_, chosen) = ranked.min_by(((rank, _)) => rank) else panic("a run is always there")
    if chosen.has_all_of(row.cells) { return none }
    exceptions.push(chosen)
    remaining.retain(machine => not chosen.has(machine))
  }

  different = Set.of(exceptions).keys()
  staying = different.filter(one => {
    (row.exceptions.has(one) and is_closed(one, row.cells, confirmed))
      or not different.any(other => other != one and other.has_all_of(one))
  })

  Row.of(row.cells, staying)
}

fn is_closed(exception: Cells, cells: Cells, confirmed: [Machine]) -> Bool {
  not confirmed.any(machine => exception.has(machine) and cells.has(machine))
}

const everything = Cells { model: none, panel: none, board: none, first: none, last: none }

fn five_kinds(machine: Machine, to_keep_out: [Machine], confirmed: [Machine]) -> List<Cells> {
  Machine { model, panel, board, firmware } = machine
  run = to_keep_out
    .filter(
      other => other.hardware() == machine.hardware() and not confirmed.any(between => {
        between.hardware() == machine.hardware()
          and min(firmware, other.firmware) < between.firmware < max(firmware, other.firmware)
      })
    )
    .map(other => other.firmware)
  [
    Cells { ..everything, board },
    Cells { ..everything, model },
    Cells { ..everything, panel },
    Cells { ..everything, model, panel, board },
    Cells { model, panel, board, first: run.min(), last: run.max() },
  ]
}

// A closed exception as it was written, and its overlap with its rule's cells.
pub data ClosedException { written: Cells, overlap: Cells }

pub fn closed_exceptions(rows: [Row], confirmed: [Machine]) -> List<ClosedException> {
  rows.flat_map(row => row.exceptions.filter_map(written => {
    if not is_closed(written, row.cells, confirmed) { return none }
    ClosedException { written, overlap: try row.cells.overlap(written) }
  }))
}

// The table that joining makes of the usual one.
pub fn after_joining(usual: [Row], facts: Facts) -> List<Row> {
  offers = in_table_order(joined_rules(facts))
  var rows = copy usual
  loop {
    writable =
      offers.filter(offer => rows.all(row => row.cells != offer.cells or lies_in(row, offer)))
    best = writable.min_by(offer => (-saving(offer, rows), offer.cells.stars().size)) else break
    if saving(best, rows) <= 0 { break }
    rows = rows.filter(row => not lies_in(row, best)) + [best]
  }

  in_table_order(rows)
}

// A rule counts as one, and so does each of its exceptions.
fn saving(joined: Row, rows: [Row]) -> Int {
  replaced = rows.filter(row => lies_in(row, joined))
  replaced.sum(row => 1 + row.exceptions.size) - (1 + joined.exceptions.size)
}

fn joined_rules(facts: Facts) -> List<Row> {
  unwanted = facts.harmed.keys()
    + facts.no_effect.keys().filter(machine => not gets_it(facts.shipped, machine))
  all_closed = closed_exceptions(facts.shipped, facts.confirmed)
  choices: List<Int?> = [none, 0, 1, 2, 3]
  var found = List<Row>()
  for n in 1..choices.size.pow(3) {
    var cells = Cells {
      ..everything,
      model: choices[n / 25],
      panel: choices[n / 5 % 5],
      board: choices[n % 5],
    }

    seen = facts.confirmed.filter(machine => cells.has(machine)).map(machine => machine.firmware)
    if seen.is_empty() { continue }
    if cells.model is not none or cells.board is not none {
      cells = Cells { ..cells, first: seen.min(), last: seen.max() }
      if cells.has_both_series() { continue }
    }

    exceptions = all_closed.filter(closed => reaches(Row { cells }, closed.overlap)).map(closed => {
      if is_closed(closed.written, cells, facts.confirmed) {
        closed.written
      } else {
        closed.overlap
      }
    })

    row = with_exceptions(Row { cells, exceptions }, unwanted, facts.confirmed) else continue
    evidence = facts.confirmed.filter(machine => fits(row, machine))
    stars = cells.stars()
    if evidence.size >= max(1, 3 * stars.size + 3 * row.exceptions.size)
        and stars.all(field => Set.of(evidence.map(machine => machine.value(field))).size >= 3) {
      found.push(row)
    }
  }

  found
}
