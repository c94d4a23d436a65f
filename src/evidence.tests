import ./samples { correction_of, evidence_of, laptops, name, report }

test "a report that's loaded twice counts once" {
  var evidence = Evidence.new()
  expect evidence.add(name("r1"), report(:helped, "a p b 1"))
  expect not evidence.add(name("R1"), report(:helped, "A P B 1"))
  expect evidence.reports.size == 1
}

test "two machines of one configuration are two reports" {
  var evidence = Evidence.new()
  expect evidence.add(name("r1"), report(:harmed, "a p b 1"))
  expect evidence.add(name("r2"), report(:harmed, "a p b 1"))
  expect evidence.reports.size == 2
}

test "an id can't be used to rewrite a report" {
  var evidence = Evidence.new()
  _ = evidence.add(name("r1"), report(:harmed, "a p b 1"))
  expect evidence.add(name("r1"), report(:helped, "a p b 1")) fails IdTaken { .. }
  expect evidence.reports.get(name("r1")) == report(:harmed, "a p b 1")
}

test "a withdrawn report is kept, and stays withdrawn for its first reason" {
  var evidence = Evidence.new()
  expect evidence.withdraw(name("r1"), "bad cable") fails NoSuchReport { .. }

  _ = evidence.add(name("r1"), report(:harmed, "a p b 1"))
  expect evidence.withdraw(name("r1"), "bad cable")
  expect not evidence.withdraw(name("r1"), "another reason")
  expect not evidence.add(name("r1"), report(:harmed, "a p b 1"))
  expect evidence.withdrawals.get(name("r1")) == "bad cable"
  expect evidence.reports.size == 1
}

test "a correction changes the fields that it gives, in that report alone" {
  (given, expected) = each(
    ("c * * *", "c p b 1"),
    ("* q * *", "a q b 1"),
    ("* * k *", "a p k 1"),
    ("* * * 01", "a p b 01"),
    ("a q k 2", "a q k 2"),
  )
  outcome = each(Outcome.all)
  var evidence = evidence_of([report(outcome, "a p b 1"), report(outcome, "a p b 1")])
  expect evidence.correct(name("r1"), correction_of(given))
  expect not evidence.correct(name("r1"), correction_of(given))
  expect evidence.reports.values() == [report(outcome, expected), report(outcome, "a p b 1")]
  expect evidence.superseded == Map.of_pairs([(name("r1"), laptops("a p b 1"))])
}

test "a report can be corrected again, even back, and keeps each reading" {
  var evidence = evidence_of([report(:harmed, "a p b 1")])
  for given in ["c * * *", "* * * 2", "a * * 1"] {
    expect evidence.correct(name("r1"), correction_of(given))
  }

  expect evidence.reports.get(name("r1")) == report(:harmed, "a p b 1")
  expect evidence.superseded.get(name("r1")) == laptops("a p b 1, c p b 1, c p b 2")
}

test "an unknown or withdrawn report can't be corrected, even to what it says" {
  var evidence = evidence_of([report(:harmed, "a p b 1")])
  _ = evidence.withdraw(name("r1"), "bad cable")
  before = evidence
  given = correction_of(each("a * * *", "c * * *"))
  expect evidence.correct(name("r1"), given) fails Withdrawn { .. }
  expect evidence.correct(name("r2"), given) fails NoSuchReport { .. }
  expect evidence == before
}

test "each reading that a report has had is already known, and no other is" {
  var evidence = evidence_of([report(:harmed, "a p b 1"), report(:harmed, "d p b 1")])
  for given in ["c * * *", "* * * 2"] { _ = evidence.correct(name("r1"), correction_of(given)) }

  before = evidence
  for config in ["a p b 1", "c p b 1", "c p b 2"] {
    same = report(:harmed, config)
    expect not evidence.add(name("r1"), same)
    expect evidence.add(name("r1"), Report { ..same, outcome: :helped }) fails IdTaken { .. }
    expect evidence.add(name("r1"), Report { ..same, workaround: name("aspm") }) fails IdTaken {
      ..,
    }

    expect evidence.add(name("r2"), same) fails IdTaken { .. }
  }

  expect evidence.add(name("r1"), report(:harmed, "a p b 2")) fails IdTaken { .. }
  expect evidence == before
}
