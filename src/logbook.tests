import ./samples { evidence_of, laptops, name, report, rules_of }

fn psr_table(rules: Str) -> Table { Map.of_pairs([(name("psr"), rules_of(rules))]) }

test "the known configurations are the inventory's and those in standing reports, in order" {
  evidence = evidence_of([
    report(:helped, "a p b 1.10"),
    report(:harmed, "a p b 1.9"),
    report(:no_effect, "c p b 1"),
    report(:harmed, "typo p b 1"),
  ])
  var book = Logbook { evidence, inventory: laptops("z p b 1, a p b 1.9") }
  _ = book.evidence.withdraw(name("r2"), "a loose cable")
  _ = book.evidence.withdraw(name("r4"), "there's no such model")
  expect book.known() == laptops("a p b 1.9, a p b 1.10, c p b 1, z p b 1")
}

test "going back to an earlier table is a new release, and so is shipping no rules" {
  var book = Logbook.new()
  expect book.shipped().is_empty()
  for release in [
    Table(),
    psr_table("a * * *"),
    psr_table("a p * *"),
    psr_table("a * * *"),
    Table(),
  ] {
    expect book.record_release(release)
    expect not book.record_release(release)
    expect book.shipped() == release
  }

  expect book.releases.size == 5
}
