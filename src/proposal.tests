import ./samples { evidence_of, laptop, name, report, rule_of }
import ./evidence { Report }

fn psr_plan(evidence: Evidence) -> Plan {
  propose(evidence).get(name("psr")) else panic("there's no plan")
}

test "a configuration that was helped gets a rule, and others don't" {
  plan = psr_plan(evidence_of([
    report(:helped, "a p b 1"),
    report(:harmed, "a q b 1"),
    report(:no_effect, "a r b 1"),
  ]))
  expect plan.rules == [rule_of("a p b 1")] and plan.conflicts == []
}

test "one opposite report isn't outvoted" {
  helped = List.filled(50, report(:helped, "a p b 1"))
  plan = psr_plan(evidence_of(helped + [report(each(:harmed, :no_effect), "a p b 1")]))
  expect plan.rules == [] and plan.conflicts == [laptop("a p b 1")]
}

test "withdrawing one side settles a conflict, but only if it's the whole side" {
  var evidence = evidence_of([
    report(:helped, "a p b 1"),
    report(:harmed, "a p b 1"),
    report(:harmed, "a p b 1"),
  ])
  _ = evidence.withdraw(name("r2"), "bad cable")
  expect psr_plan(evidence).conflicts == [laptop("a p b 1")]
  _ = evidence.withdraw(name("r3"), "bad cable")
  expect psr_plan(evidence).rules == [rule_of("a p b 1")] and psr_plan(evidence).conflicts == []
}

test "harm from one workaround says nothing about another" {
  other = Report { ..report(:harmed, "a p b 1"), workaround: name("aspm") }
  evidence = evidence_of([report(:helped, "a p b 1"), other])
  expect propose(evidence).keys() == [name("aspm"), name("psr")]
  expect psr_plan(evidence).rules == [rule_of("a p b 1")] and psr_plan(evidence).conflicts == []
}
