import ./samples { name, report }

test "a report that's loaded twice counts once" {
  var evidence = Evidence.new()
  expect evidence.add(name("r1"), report(:helped, "a p b 1"))
  expect not evidence.add(name("R1"), report(:helped, "A P B 1"))
  expect evidence.reports.size == 1
}

test "two machines of one configuration are two reports" {
  var evidence = Evidence.new()
  expect evidence.add(name("r1"), report(:harmed, "a p b 1"))
  expect evidence.add(name("r2"), report(:harmed, "a p b 1"))
  expect evidence.reports.size == 2
}

test "an id can't be used to rewrite a report" {
  var evidence = Evidence.new()
  _ = evidence.add(name("r1"), report(:harmed, "a p b 1"))
  expect evidence.add(name("r1"), report(:helped, "a p b 1")) fails IdTaken { .. }
  expect evidence.reports.get(name("r1")) == report(:harmed, "a p b 1")
}

test "a withdrawn report is kept, and stays withdrawn for its first reason" {
  var evidence = Evidence.new()
  expect evidence.withdraw(name("r1"), "bad cable") fails NoSuchReport { .. }

  _ = evidence.add(name("r1"), report(:harmed, "a p b 1"))
  expect evidence.withdraw(name("r1"), "bad cable")
  expect not evidence.withdraw(name("r1"), "another reason")
  expect not evidence.add(name("r1"), report(:harmed, "a p b 1"))
  expect evidence.withdrawals.get(name("r1")) == "bad cable"
  expect evidence.reports.size == 1
}
