import ./samples { laptop, rule_of }

type Small = Int where 0 <= it <= 2
type Cells = [Small?; 5]

fn cell_of(number: Small?) -> Text {
  if number is some(n) { "{n + 9}" } else { "*" }
}

fn spelled(row: Cells) -> Text {
  cells = row.map(number => cell_of(number))
  "{cells[..4].join(" ")}..{cells[4]}"
}

test "a catalog counts the matches that trying every rule would" (
  machines: List<[Small; 4]>,
  rows: List<(Cells, List<Cells>)>,
) {
  configs = machines.map(machine => laptop(machine.map(n => cell_of(n)).join(" ")))
  rules = rows.map(((cells, exceptions)) => {
    rule_of(([cells] + exceptions).map(row => spelled(row)).join(" but "))
  })

  expect Catalog.of(configs).match_counts(rules)
    == configs.map(config => rules.count(rule => rule.matches(config)))
}
