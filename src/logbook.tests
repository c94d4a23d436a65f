import ./config { Name, Revision }
import ./evidence { Outcome, Report }
import ./rule { Rule }
import ./samples { correction_of, evidence_of, laptops, name, report, rules_of }

fn psr_table(rules: Str) -> Table { Map.of_pairs([(name("psr"), rules_of(rules))]) }

test "the known configurations are the inventory's and those in standing reports, in order" {
  evidence = evidence_of([
    report(:helped, "a p b 1.10"),
    report(:harmed, "a p b 1.9"),
    report(:no_effect, "c p b 1"),
    report(:harmed, "typo p b 1"),
  ])
  var book = Logbook { evidence, inventory: laptops("z p b 1, a p b 1.9") }
  _ = book.evidence.withdraw(name("r2"), "a loose cable")
  _ = book.evidence.withdraw(name("r4"), "there's no such model")
  expect book.known() == laptops("a p b 1.9, a p b 1.10, c p b 1, z p b 1")
}

test "what a report used to name is mentioned, but isn't known" {
  var book = Logbook { evidence: evidence_of([report(:harmed, "typo p b 1")]) }
  for given in ["slip * * *", "a * * *"] {
    _ = book.evidence.correct(name("r1"), correction_of(given))
  }

  expect book.known() == laptops("a p b 1")
  expect book.mentioned() == laptops("a p b 1, slip p b 1, typo p b 1")
}

test "going back to an earlier table is a new release, and so is shipping no rules" {
  var book = Logbook.new()
  expect book.shipped().is_empty()
  for release in [
    Table(),
    psr_table("a * * *"),
    psr_table("a p * *"),
    psr_table("a * * *"),
    Table(),
  ] {
    expect book.record_release(release)
    expect not book.record_release(release)
    expect book.shipped() == release
  }

  expect book.releases.size == 5
}

test "a logbook reads back as it was saved, whatever was typed" (typed: [Text; 6], reason: Text) {
  names = typed.map(text => Name.read(text) else name("\"Café\\ 1.04"))
  config = Config {
    model: names[0],
    panel: names[1],
    board: names[2],
    firmware: Revision.named(names[3]),
  }

  var book = Logbook { evidence: Evidence.new(), inventory: [config] }
  _ = book.evidence.add(names[4], Report {
    workaround: names[5],
    config,
    outcome: each(Outcome.all),
  })

  if each(false, true) {
    _ = book.evidence.correct(names[4], correction_of("c * * 2"))
  }

  _ = book.evidence.withdraw(names[4], reason)
  _ = book.record_release(Map.of_pairs([
    (names[5], [Rule.exactly(config)] + rules_of("* p * 2..*, a * * * but * q * * but a p b *..3")),
  ]))
  _ = book.record_release(Table())
  expect decode(encode(book)) == book
}

test "a logbook mentions exceptions only if a rule has one" {
  for (rules, has_one) in [("* p * *", false), ("* p * * but a * * *", true)] {
    book = Logbook { evidence: Evidence.new(), releases: [psr_table(rules)] }
    expect encode(book).contains("exceptions") == has_one
  }
}

// An earlier version refuses a field that it doesn't know.
test "a logbook mentions corrections only if one has changed a report" {
  for (given, has_one) in [("a * * *", false), ("c * * *", true)] {
    var book = Logbook { evidence: evidence_of([report(:harmed, "a p b 1")]) }
    _ = book.evidence.correct(name("r1"), correction_of(given))
    expect encode(book).contains("superseded") == has_one
  }
}
