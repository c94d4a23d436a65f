import ./samples { laptop, rule_of }

type Small = Int where 0 <= it <= 2

fn cell_of(number: Small?) -> Text {
  if number is some(n) { "{n + 9}" } else { "*" }
}

test "a catalog counts the matches that trying every rule would" (
  machines: List<[Small; 4]>,
  rows: List<[Small?; 5]>,
) {
  configs = machines.map(machine => laptop(machine.map(n => cell_of(n)).join(" ")))
  rules = rows.map(row => {
    cells = row.map(number => cell_of(number))
    rule_of("{cells[..4].join(" ")}..{cells[4]}")
  })

  expect Catalog.of(configs).match_counts(rules)
    == configs.map(config => rules.count(rule => rule.matches(config)))
}
