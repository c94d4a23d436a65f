import ./samples { laptops, rule_of, rule_text }

fn without(rule: Str, unwanted: Str, confirmed: Str = "") -> Text {
  rule_text(keep_out(rule_of(rule), laptops(unwanted), laptops(confirmed)) else return "dropped")
}

test "the earliest kind that takes nothing confirmed is chosen" {
  (confirmed, exception) = each(
    ("c q d 1", "* * b *"),
    ("c q b 1", "a * * *"),
    ("a q b 1", "* p * *"),
    ("a q b 1, c p d 1", "a p b *"),
    ("a p b 1", "a p b 2"),
  )
  expect without("* * * *", "a p b 2", confirmed) == "* * * * but {exception}"
}

test "keeping out more comes before an earlier kind, and only what remains is counted" {
  expect without("* p * *", "a p x 1, a p y 1", "c p b 1") == "* p * * but a * * *"
  expect without("* p * *", "a p x 1, a p y 1, a p z 1, c p x 1, c p w 1", "d p b 1")
    == "* p * * but a * * * but c * * *"
  expect without("* p * *", "a p x 1, a p y 1, a p z 1, c p x 1", "d p b 1")
    == "* p * * but * * x * but a * * *"
}

test "a run of revisions ends at a confirmed one" {
  expect without("a p b *", "a p b 10, a p b 2, a p b 4, a p b 9", "a p b 5")
    == "a p b * but a p b 2..4 but a p b 9..10"
  expect without("a p b * but a p b 5", "a p b 4, a p b 6", "a p b 1, a p b 5")
    == "a p b * but a p b 4 but a p b 5 but a p b 6"
}

test "only what the rule matches is kept out, or protected" {
  expect without("* p * *", "a q x 1, a p y 1", "c p b 1, c q y 1") == "* p * * but * * y *"
  expect without("* p * * but c * * *", "c p x 1, a p y 1", "d p b 1, c p y 1")
    == "* p * * but * * y * but c * * *"
}

test "a rule is dropped if an exception would take all of it" {
  expect without("a * b *", "a p b 1") == "dropped"
  expect without("* p * *", "a p x 1, c p y 1") == "dropped"
  expect without("* p * *", "a p x 1") == "* p * * but * * x *"
}

test "an exception that lies inside another is left out, unless it's closed" {
  rule = "* p * * but a p x 1 but c * * * but c p b 1"
  expect without(rule, "d p x 1", "d p b 1, a p x 1, c p b 1") == "* p * * but * * x * but c * * *"
  expect without(rule, "d p x 1", "d p b 1, c p b 1")
    == "* p * * but * * x * but a p x 1 but c * * *"
  expect without(rule, "d p x 1", "d p b 1")
    == "* p * * but * * x * but a p x 1 but c * * * but c p b 1"
}
