import ./samples { laptop, region_of, rule_of, rules_of }

test "a rule matches when all four of its fields do" {
  rule = rule_of("a * b 1.9..1.11")
  expect rule.matches(laptop(each("a p b 1.9", "a q b 1.10", "a p b 1.11")))
  expect not rule.matches(laptop(each("z p b 1.10", "a p z 1.10", "a p b 1.8", "a p b 1.12")))
  expect not rule_of("* p * *").matches(laptop("a q b 1"))
}

test "a span of firmware may be open at either end" {
  expect rule_of("a p b 2..*").matches(laptop("a p b 99"))
  expect not rule_of("a p b 2..*").matches(laptop("a p b 1"))
  expect rule_of("a p b *..2").matches(laptop("a p b 0"))
  expect not rule_of("a p b *..2").matches(laptop("a p b 3"))
}

expect "{region_of("a * b 1..2")}" == "a / * / b / 1..2"
expect "{region_of("* p * *")}" == "* / p / * / *"
expect "{Rule.exactly(laptop("a p b 1")).cells()}" == "a / p / b / 1"

test "a rule includes those that are no wider in any field" {
  rule = rule_of("a * b 2..5")
  expect rule.includes(rule_of(each("a * b 2..5", "a p b 3", "a * b 2..4")))
  expect not rule.includes(
    rule_of(each("* p b 3", "z p b 3", "a p * 3", "a p b 1..3", "a p b 3..*"))
  )
}

test "hardware and what's wider are each listed once, narrowest first, and never with only *" {
  (narrow, expected) = each(
    ("a p b *", "a p b *, a * b *, a p * *, * p b *, a * * *, * * b *, * p * *"),
    ("a * b *", "a * b *, a * * *, * * b *"),
    ("* p * *", "* p * *"),
    ("* * * *", ""),
  )
  expect rule_of(narrow).hardware.and_wider() == rules_of(expected).map(rule => rule.hardware)
}

test "a rule matches only if none of its exceptions does, and another rule still may" {
  rule = rule_of("* p * * but * * x * but a p b 2..3")
  expect rule.matches(laptop(each("a p b 1", "a p b 4", "c p b 2")))
  expect not rule.matches(laptop(each("c p x 1", "a p b 2", "a p b 3", "a q b 1")))
  expect treats([rule, rule_of("c * * *")], laptop("c p x 1"))
}

test "a rule with exceptions includes only those that stay out of them" {
  rule = rule_of("* p * * but * * x * but a p b 2..3")
  expect rule.includes(rule)
  expect rule.includes(
    rule_of(each("c p b *", "a p b 4..*", "c p * * but c p x *", "* p b 1..2 but a * * 2"))
  )
  expect not rule.includes(rule_of(each("* p * *", "c p * 1", "a p b 1..2", "c p * * but c p x 1")))
  expect rule_of("* p * *").includes(rule)
}

test "the overlap of a rule's cells and a region has what's in both" {
  rule = rule_of("a * * 2..5 but * * b *")
  expect rule.overlap(region_of("* * b *")) == region_of("a * b 2..5")
  expect rule.overlap(region_of("a p * 5..*")) == region_of("a p * 5")
  expect rule.overlap(region_of(each("c * * *", "* * * *..1", "a * * 6..9"))) is none
}
