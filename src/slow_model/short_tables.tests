// Chooses exceptions and joins rules in the small world, slowly and step by step, as README.md and
// NOTES.md describe it.
import ./world {
  Facts, Machine, Row, exceptions_of, fits, gets_it, has_both_series, in_table_order, lies_in,
  overlap, reaches,
}

// Returns none if the rule is dropped.
pub fn with_exceptions(row: Row, unwanted: [Machine], confirmed: [Machine]) -> Row? {
  to_keep_out = unwanted.filter(machine => fits(row, machine))
  needed = confirmed.filter(machine => fits(row, machine))
  var exceptions = exceptions_of(row), remaining = copy to_keep_out
  while not remaining.is_empty() {
    var ranked = List<(Int, Int, List<Int>, Row)>()
    for machine in to_keep_out {
      for kind, offer in five_kinds(machine, to_keep_out, confirmed) {
        if needed.any(other => fits(offer, other)) { continue }
        count = remaining.count(other => fits(offer, other))
        ranked.push((-count, kind, offer.map(cell => cell else -1), offer))
      }
    }

    chosen =
      (ranked.min_by(entry => (entry.0, entry.1, entry.2)) else panic("a run is always there")).3
    if lies_in(row[..5], chosen) { return none }
    exceptions.push(chosen)
    remaining.retain(machine => not fits(chosen, machine))
  }

  different = Set.of(exceptions).keys()
  staying = different.filter(one => {
    (exceptions_of(row).has(one) and is_closed(one, row, confirmed))
      or not different.any(other => other != one and lies_in(one, other))
  })

  row[..5] + in_table_order(staying).flat_map(exception => exception)
}

fn is_closed(exception: Row, row: Row, confirmed: [Machine]) -> Bool {
  not confirmed.any(machine => fits(exception, machine) and fits(row[..5], machine))
}

fn five_kinds(machine: Machine, to_keep_out: [Machine], confirmed: [Machine]) -> List<Row> {
  [model, panel, board, firmware] = machine
  run = to_keep_out
    .filter(
      other => other[..3] == machine[..3] and not confirmed.any(between => {
        between[..3] == machine[..3]
          and min(firmware, other[3]) < between[3] < max(firmware, other[3])
      })
    )
    .map(other => other[3])
  [
    [none, none, board, none, none],
    [model, none, none, none, none],
    [none, panel, none, none, none],
    [model, panel, board, none, none],
    [model, panel, board, run.min(), run.max()],
  ]
}

// Each closed exception, and its overlap with its rule's cells.
pub fn closed_exceptions(facts: Facts) -> List<(Row, Row)> {
  facts.shipped.flat_map(row => exceptions_of(row).filter_map(exception => {
    if not is_closed(exception, row, facts.confirmed) { return none }
    (exception, try overlap(row[..5], exception))
  }))
}

// The table that joining makes of the usual one.
pub fn after_joining(usual: [Row], facts: Facts) -> List<Row> {
  offers = in_table_order(joined_rules(facts))
  var rows = copy usual
  loop {
    writable =
      offers.filter(offer => rows.all(row => row[..5] != offer[..5] or lies_in(row, offer)))
    best = writable.min_by(offer => (-saving(offer, rows), stars(offer).size)) else break
    if saving(best, rows) <= 0 { break }
    rows = rows.filter(row => not lies_in(row, best)) + [best]
  }

  in_table_order(rows)
}

// A rule has five cells, and so has each of its exceptions.
fn saving(joined: Row, rows: [Row]) -> Int {
  (rows.filter(row => lies_in(row, joined)).sum(row => row.size) - joined.size) / 5
}

fn stars(row: Row) -> List<Int> { [0, 1, 2, 3].filter(i => row[i] is none) }

fn joined_rules(facts: Facts) -> List<Row> {
  unwanted = facts.harmed.keys()
    + facts.no_effect.keys().filter(machine => not gets_it(facts.shipped, machine))
  closed = closed_exceptions(facts)
  choices: List<Int?> = [none, 0, 1, 2, 3]
  var found = List<Row>()
  for n in 1..choices.size.pow(3) {
    var cells: Row = [choices[n / 25], choices[n / 5 % 5], choices[n % 5], none, none]
    seen = facts.confirmed.filter(machine => fits(cells, machine)).map(machine => machine[3])
    if seen.is_empty() { continue }
    if cells[0] is not none or cells[2] is not none {
      cells = cells[..3] + [seen.min(), seen.max()]
      if has_both_series(cells) { continue }
    }

    start = closed.filter(entry => reaches(cells, entry.1)).flat_map(entry => {
      if is_closed(entry.0, cells, facts.confirmed) { entry.0 } else { entry.1 }
    })

    row = with_exceptions(cells + start, unwanted, facts.confirmed) else continue
    evidence = facts.confirmed.filter(machine => fits(row, machine))
    if evidence.size >= max(1, 3 * stars(row).size + 3 * exceptions_of(row).size)
        and stars(row).all(i => Set.of(evidence.map(machine => machine[i])).size >= 3) {
      found.push(row)
    }
  }

  found
}
