import ./samples { laptops, rule_of, rules_text }

fn narrowed(rule: Str, harmed: Str, helped: Str = "", untested: Str = "") -> Text {
  findings = Findings {
    helped: Set.of(laptops(helped)),
    harmed: Set.of(laptops(harmed)),
    no_effect: Set(),
  }

  known = Set.of(laptops("{harmed}, {helped}, {untested}")).keys().sorted()
  rules_text(around_harm(rule_of(rule), known, findings))
}

test "a harmful revision is cut out, and the ends of the rule stay" {
  expect narrowed("a p b 1..9", harmed: "a p b 5", helped: "a p b 3, a p b 7")
    == "a p b 1..3, a p b 7..9"
  expect narrowed("a * * *", harmed: "a p b 5", helped: "a p b 3") == "a * * *..3"
}

test "the field that explains the harm is the one that's named" {
  helped = "a p x 1, c p x 2, d p x 3"
  expect narrowed("* p * *", harmed: "a p y 1, e p y 1", helped) == "* p x *"
}

test "two fields are named where one isn't enough" {
  helped = "a p x 1, a q x 1, a p y 1"
  expect narrowed("a * * *", harmed: "a q y 1", helped) == "a p * *, a q x *"
}

test "an untested configuration keeps the workaround if its part of the rule is harmless" {
  expect narrowed("a * * *", harmed: "a q b 1", helped: "a p b 1", untested: "a r b 1, a q b 2")
    == "a p * *, a r * *"
}

test "a rule with nothing but harm, or a conflict, is dropped" {
  expect narrowed("a * * *", harmed: "a p b 1", helped: each("", "a p b 1", "z p b 1")) == ""
}

test "the firmware of unrelated laptops isn't made into a span" {
  expect narrowed("* p * *", harmed: "z p z 9", helped: "a p x 1, c p y 2") == "* p x *, * p y *"
}
