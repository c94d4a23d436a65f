import ./rule { treats }
import ./samples { laptops, rule_of, rules_of, rules_text }

fn narrowed(rule: Str, harmed: Str, helped: Str = "", untested: Str = "") -> Text {
  findings = Findings {
    helped: Set.of(laptops(helped)),
    harmed: Set.of(laptops(harmed)),
    no_effect: Set(),
  }

  known = Set.of(laptops("{harmed}, {helped}, {untested}")).keys().sorted()
  rules_text(around_harm(rule_of(rule), known, findings))
}

test "a harmful revision is cut out, and the ends of the rule stay" {
  expect narrowed("a p b 1..9", harmed: "a p b 5", helped: "a p b 3, a p b 7")
    == "a p b 1..3, a p b 7..9"
  expect narrowed("a * * *", harmed: "a p b 5", helped: "a p b 3") == "a * * *..3"
}

test "the field that explains the harm is the one that's named" {
  helped = "a p x 1, c p x 2, d p x 3"
  expect narrowed("* p * *", harmed: "a p y 1, e p y 1", helped) == "* p x *"
}

test "two fields are named where one isn't enough" {
  helped = "a p x 1, a q x 1, a p y 1"
  expect narrowed("a * * *", harmed: "a q y 1", helped) == "a p * *, a q x *"
}

test "an untested configuration keeps the workaround if its part of the rule is harmless" {
  expect narrowed("a * * *", harmed: "a q b 1", helped: "a p b 1", untested: "a r b 1, a q b 2")
    == "a p * *, a r * *"
}

test "of cuts that need as many rules, the best keeps more laptops, and then has fewer parts" {
  cut = each(
    ("a q b 1", "a * b *"),
    ("a p d 1", "a p * *"),
    ("a r d 1", "a p * *, a r * *"),
    ("a r b 1", "a * b *"),
  )
  expect narrowed("a * * *", harmed: "a q d 1", helped: "a p b 1", untested: cut.0) == cut.1
}

test "a rule with nothing but harm, or a conflict, is dropped" {
  expect narrowed("a * * *", harmed: "a p b 1", helped: each("", "a p b 1", "z p b 1")) == ""
}

test "the firmware of unrelated laptops isn't made into a span" {
  expect narrowed("* p * *", harmed: "z p z 9", helped: "a p x 1, c p y 2") == "* p x *, * p y *"
}

test "a rule for a panel is cut by firmware when all its known laptops are of one kind" {
  untested = "a p b 1, a p b 3"
  expect narrowed("* p * *", harmed: "a p b 9", helped: "a p b 2", untested) == "* p b *..3"
  expect narrowed("* p * *", harmed: "a p b 9", helped: "a p b 1, c p b 2") == "* p b *..2"
}

test "a cut doesn't look cheaper by leaving out a confirmed configuration" {
  expect narrowed("* * * *", harmed: "a p b 9", helped: "a p b 2, c q d 1") == "* * b *..2, * * d *"
}

// Every laptop that differs from "a p b 1" in any set of fields.
fn others() -> List<Text> {
  var found = List<Text>()
  for hardware in ["a p b", "a p d", "a q b", "a q d", "c p b", "c p d", "c q b", "c q d"] {
    for firmware in 1..=2 { found.push("{hardware} {firmware}") }
  }

  copy found[1..]
}

test "in every small world, the parts match no harm and keep all that's confirmed" {
  whole = "{each("a", "*")} {each("p", "*")} {each("b", "*")} *"
  for first in others() {
    for second in others() {
      for (harmed, helped) in [("a p b 1", "{first}, {second}"), ("a p b 1, {second}", "{first}")] {
        parts = rules_of(narrowed(whole, harmed, helped))
        for config in laptops("{harmed}, {helped}") {
          expect treats(parts, config)
            == (rule_of(whole).matches(config) and not laptops(harmed).has(config))
        }
      }
    }
  }
}
