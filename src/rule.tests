import ./samples { laptop, rule_of }

test "a rule matches when all four of its fields do" {
  rule = rule_of("a * b 1.9..1.11")
  expect rule.matches(laptop(each("a p b 1.9", "a q b 1.10", "a p b 1.11")))
  expect not rule.matches(laptop(each("z p b 1.10", "a p z 1.10", "a p b 1.8", "a p b 1.12")))
  expect not rule_of("* p * *").matches(laptop("a q b 1"))
}

test "a span of firmware may be open at either end" {
  expect rule_of("a p b 2..*").matches(laptop("a p b 99"))
  expect not rule_of("a p b 2..*").matches(laptop("a p b 1"))
  expect rule_of("a p b *..2").matches(laptop("a p b 0"))
  expect not rule_of("a p b *..2").matches(laptop("a p b 3"))
}

expect "{rule_of("a * b 1..2")}" == "a / * / b / 1..2"
expect "{rule_of("* p * *")}" == "* / p / * / *"
expect "{Rule.exactly(laptop("a p b 1"))}" == "a / p / b / 1"

test "a rule includes those that are no wider in any field" {
  rule = rule_of("a * b 2..5")
  expect rule.includes(rule_of(each("a * b 2..5", "a p b 3", "a * b 2..4")))
  expect not rule.includes(
    rule_of(each("* p b 3", "z p b 3", "a p * 3", "a p b 1..3", "a p b 3..*"))
  )
}
