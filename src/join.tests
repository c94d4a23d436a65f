import ./limits { closed_in }
import ./samples { laptops, rules_of, rules_text }

// Joins the shipped rules and an exact rule for each confirmed configuration that they miss.
fn joined(confirmed: Str, blocked: Str = "", shipped: Str = "") -> Text {
  configs = laptops(confirmed)
  earlier = rules_of(shipped)
  missed = configs.filter(config => not earlier.any(rule => rule.matches(config)))
  limits = Limits { blocked: laptops(blocked), closed: closed_in(earlier, configs) }
  rules_text(shorten(earlier + missed.map(config => Rule.exactly(config)), configs, limits))
}

// Laptops that have only the panel p in common.
fn unrelated(count: Size) -> Text { List.filled_by(count, n => "m{n} p b{n} {n}").join(", ") }

test "a joined rule runs from its lowest confirmed revision to its highest" {
  expect joined("a p b 10, a p b 2, a p b 9") == "a p b 2..10"
  expect joined("a p b 1, c p b 3, d p b 2", blocked: "e p b 4") == "* p b 1..3"
  expect joined(unrelated(9)) == "* p * *"
}

test "a joined rule with an end in each series is passed over, but not one for all firmware" {
  expect joined("a p b 1, a p b 2, a p b v1") == "a p b 1, a p b 2, a p b v1"
  expect joined("a p b v1, a p b v2") == "a p b v1..v2"
  expect joined("{unrelated(8)}, z p z v1") == "* p * *"
}

test "each exception needs three more confirmed configurations" {
  expect joined(unrelated(11), blocked: "z p z 1") == unrelated(11)
  expect joined(unrelated(12), blocked: "z p z 1") == "* p * * but * * z *"
  expect joined(unrelated(14), blocked: "z p z 1, y p y 1") == unrelated(14)
  expect joined(unrelated(15), blocked: "z p z 1, y p y 1") == "* p * * but * * y * but * * z *"
}

test "no joined rule is for all hardware" {
  confirmed = List.filled_by(20, n => "m{n} p{n} b{n} {n}").join(", ")
  expect joined(confirmed) == confirmed
}

test "rules are joined only if that lowers the count of rules plus exceptions" {
  confirmed = "a p b 1, a p b 2, a p b 4"
  expect joined(confirmed, blocked: "a p b 3", shipped: "a p b 1..2") == "a p b 1..2, a p b 4"
  expect joined(confirmed, blocked: "a p b 3") == "a p b 1..4 but a p b 3"
}

test "a rule that isn't wholly inside the joined one stays" {
  expect joined(unrelated(12), blocked: "z p z 1", shipped: "m0 p * *, m1 p b1 *")
    == "m0 p * *, * p * * but * * z *"
}

test "the largest saving comes first, then the fewest *, and then table order" {
  column = "a p b 1, c p b 1, d p b 1"
  expect joined("{column}, a p x 1, a p y 1, a p z 1", blocked: "z p w 1") == "a p * 1, * p b 1"
  expect joined("{column}, a q b 1, a r b 1") == "* p b 1, a * b 1"
  expect joined("{column}, a p x 1, a p y 1, a p z 1, e p b 1", blocked: "z p w 1")
    == "* p b 1, a p * 1"

  six = "{column}, e p b 1, a q b 1, a r b 1"
  expect joined(six) == "* * b 1"
  expect joined(six, shipped: "a q * *, a r * *") == "a q * *, a r * *, * p b 1"
}

test "a joined rule starts with each closed exception that it would reach into" {
  expect joined(unrelated(12), shipped: "* p z * but y * * *") == "* p * * but y * * *"
  expect joined(unrelated(12), shipped: "* q z * but y * * *") == "* q z * but y * * *, * p * *"
  expect joined(unrelated(12), shipped: "* p b0 * but m0 * * *") == "* p * *"
}

test "a joined rule carries just the overlap of a closed exception that it would open" {
  shipped = "* p z * but m0 * * *"
  expect joined(unrelated(12), shipped: shipped) == "* p * * but m0 p z *"
  expect joined(unrelated(11), shipped: shipped) == "{shipped}, {unrelated(11)}"
}

test "a closed exception stays in a joined rule, even inside one for harm" {
  shipped = "* p z 5 but w * z *"
  expect joined(unrelated(15), blocked: "y p z 1", shipped: shipped)
    == "{shipped}, * p * * but * * z * but w * z *"
}

test "rules aren't joined into the cells of one that they can't replace" {
  // The joined rule would be "* p * * but y * * *", which doesn't include the shipped one.
  shipped = "* p * * but * * x *"
  confirmed = "{unrelated(12)}, a p x 1, c p x 2"
  expect joined(confirmed, blocked: "y p x 3", shipped: "{shipped}, a p x 2, c p x 1")
    == "{shipped}, a p x 2, c p x 1, a p x 1, c p x 2"
}
