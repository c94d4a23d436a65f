import ./samples { evidence_of, laptop, name, report, rule_of, rule_text, rules_text }
import ./evidence { Outcome, Report }

fn psr_plan(evidence: Evidence, shipped: [Str] = [], style: Style = :as_shipped) -> Plan {
  var release = Table()
  release[name("psr")] = shipped.map(text => rule_of(text))
  propose(Logbook { evidence, releases: [release] }, style).get(name("psr"))
    else panic("there's no plan")
}

fn help_on(configs: Str) -> List<Report> {
  configs.split(',').map(config => report(:helped, config))
}

// The rules that are proposed when all of these laptops were helped.
fn after_help(helped: Str, shipped: [Str]) -> Text {
  rules_text(psr_plan(evidence_of(help_on(helped)), shipped).rules)
}

// Ships what's proposed for the first reports, and returns the next proposal, for all of them.
fn after_shipping(shipped: [Str], first: [Report], later: [Report], style: Style) -> List<Rule> {
  release = psr_plan(evidence_of(first), shipped, style).rules.map(rule => rule_text(rule))
  psr_plan(evidence_of(first + later), release.map(text => text[..]), :with_exceptions).rules
}

test "a configuration that was helped gets a rule, and others don't" {
  plan = psr_plan(evidence_of([
    report(:helped, "a p b 1"),
    report(:harmed, "a q b 1"),
    report(:no_effect, "a r b 1"),
  ]))
  expect plan.rules == [rule_of("a p b 1")] and plan.conflicts == []
}

test "one opposite report isn't outvoted" {
  helped = List.filled(50, report(:helped, "a p b 1"))
  plan = psr_plan(evidence_of(helped + [report(each(:harmed, :no_effect), "a p b 1")]))
  expect plan.rules == [] and plan.conflicts == [laptop("a p b 1")]
}

test "withdrawing one side settles a conflict, but only if it's the whole side" {
  var evidence = evidence_of([
    report(:helped, "a p b 1"),
    report(:harmed, "a p b 1"),
    report(:harmed, "a p b 1"),
  ])
  _ = evidence.withdraw(name("r2"), "bad cable")
  expect psr_plan(evidence).conflicts == [laptop("a p b 1")]
  _ = evidence.withdraw(name("r3"), "bad cable")
  expect psr_plan(evidence).rules == [rule_of("a p b 1")] and psr_plan(evidence).conflicts == []
}

test "harm from one workaround says nothing about another" {
  other = Report { ..report(:harmed, "a p b 1"), workaround: name("aspm") }
  evidence = evidence_of([report(:helped, "a p b 1"), other])
  expect propose(Logbook { evidence }).keys() == [name("aspm"), name("psr")]
  expect psr_plan(evidence).rules == [rule_of("a p b 1")] and psr_plan(evidence).conflicts == []
}

test "a shipped rule stays, with no evidence for it or with reports of no effect" {
  expect psr_plan(Evidence.new(), ["a * * *"]).rules == [rule_of("a * * *")]

  plan =
    psr_plan(evidence_of([report(:no_effect, "a p b 1"), report(:helped, "a p b 1")]), ["a * * *"])
  expect plan.rules == [rule_of("a * * *")] and plan.conflicts == [laptop("a p b 1")]
}

test "a new rule doesn't reach a configuration where the workaround had no effect" {
  evidence = evidence_of([
    report(:helped, "a p b 1"),
    report(:no_effect, "a p b 2"),
    report(:helped, "a p b 3"),
  ])
  expect psr_plan(evidence).rules == [rule_of("a p b 1"), rule_of("a p b 3")]
  expect psr_plan(evidence, ["a p b 2"]).rules == [rule_of("a p b 1..3")]
}

test "narrowing doesn't give the workaround to a configuration where it had no effect" {
  evidence = evidence_of([
    report(:no_effect, "a p b 1"),
    report(:helped, "a p b 3"),
    report(:harmed, "a p b 4"),
    report(:helped, "a p b 5"),
    report(:no_effect, "a p b 7"),
  ])
  expect rules_text(psr_plan(evidence, ["a p b 2..6"]).rules) == "a p b 2..3, a p b 5..6"
}

test "a shipped rule that harms isn't proposed again" {
  evidence = evidence_of([report(:harmed, "a p b 1")])
  expect psr_plan(evidence, ["a * * *", "c * * *"]).rules == [rule_of("c * * *")]
}

test "overlapping shipped rules that harm leave one copy of what can stay" {
  evidence = evidence_of([report(:harmed, "a q b 1"), report(:helped, "a p b 1")])
  expect psr_plan(evidence, ["a * * *", "a * b *"]).rules == [rule_of("a p * *")]
  expect psr_plan(evidence, ["a * * *", "* p * *"]).rules == [rule_of("* p * *")]
}

test "rules are listed by hardware, and then in the order of their firmware" {
  rules = psr_plan(Evidence.new(), ["a p b 1.10", "a p b 1.9", "a p b *..1", "* q b 2"]).rules
  expect rules_text(rules) == "* q b 2, a p b *..1, a p b 1.9, a p b 1.10"
}

test "a shipped rule with exceptions gains more in place of being cut" {
  evidence = evidence_of([report(:harmed, "a p x 1"), report(:helped, "a p b 1")])
  expect rules_text(psr_plan(evidence, ["* p * * but c * * *"]).rules)
    == "* p * * but * * x * but c * * *"
  expect rules_text(psr_plan(evidence, ["* p * * but * * x *"]).rules) == "* p * * but * * x *"
  expect rules_text(psr_plan(evidence, ["* * x * but c * * *"]).rules) == "a p b 1"
}

test "a part of a cut rule takes the place of a rule with its cells" {
  evidence = evidence_of([report(:harmed, "a q b 1"), report(:helped, "a p b 1")])
  expect rules_text(psr_plan(evidence, ["a * * *", "a p * * but * * x *"]).rules) == "a p * *"
}

test "no new rule reaches into a closed exception" {
  helped = "a p x 1, a q x 1, a r x 1"
  expect after_help(helped, ["* s * * but * * x *"]) == "* s * * but * * x *, {helped}"
  expect after_help(helped, ["* s * * but * * x 2"]) == "* s * * but * * x 2, a * x 1"
}

test "a rule is stretched with its exceptions, and never into a closed one" {
  expect after_help("a p b 5", ["a p b 1..3 but a p b 2"]) == "a p b 1..5 but a p b 2"
  expect after_help("a p b 5", ["a p b 1", "* p * 3 but a * * *"])
    == "* p * 3 but a * * *, a p b 1, a p b 5"
}

test "a confirmed configuration opens its exception, and is covered as any other" {
  shipped = ["* p * * but * * x *"]
  expect after_help("a p x 1", shipped) == "* p * * but * * x *, a p x 1"
  expect after_help("a p x 1, c p x 1, d p x 2", shipped) == "* p * * but * * x *, * p x 1..2"
  expect after_help("a p b 2", ["a p b 1..3 but a p b 2"]) == "a p b 1..3 but a p b 2, a p b 2"
}

test "a rule isn't stretched into the cells of one that it can't replace" {
  shipped = ["a p b 1..3 but a p b 2", "a p b 1..5 but a p b 5"]
  expect after_help("a p b 5", shipped) == "{shipped.join(", ")}, a p b 5"
}

test "with the option, a rule gains exceptions for harm, and not for no effect" {
  evidence = evidence_of([
    report(:helped, "a p b 1"),
    report(:no_effect, "a p y 1"),
    report(:helped, "a p x 1"),
    report(:harmed, "a p x 1"),
  ])
  plan = psr_plan(evidence, ["a * * *"], :with_exceptions)
  expect rules_text(plan.rules) == "a * * * but * * x *" and plan.conflicts == [laptop("a p x 1")]
}

test "two panels, except two boards, come out as just that" {
  var reports = List<Report>()
  for n in 0..720 {
    (panel, board) = (n % 4, n / 4 % 12)
    outcome: Outcome = if panel >= 2 { :no_effect } else if board < 2 { :harmed } else { :helped }
    reports.push(report(outcome, "m{n % 61} p{panel} b{board} 1.{n % 7}"))
  }

  expect rules_text(psr_plan(evidence_of(reports), [], :with_exceptions).rules)
    == "* p0 * * but * * b0 * but * * b1 *, * p1 * * but * * b0 * but * * b1 *"
}

test "one odd revision doesn't open a rule to all later firmware" {
  odd = each("v1.4", "unknown")
  evidence = evidence_of([report(:helped, "a p b 1.2"), report(:helped, "a p b {odd}")])
  style = each(Style.all)
  expect rules_text(psr_plan(evidence, [], style).rules) == "a p b 1.2, a p b {odd}"
  expect rules_text(psr_plan(evidence, ["a p b 1.0..1.2"], style).rules)
    == "a p b 1.0..1.2, a p b {odd}"
  expect rules_text(psr_plan(evidence, ["a p b {odd}"], style).rules) == "a p b 1.2, a p b {odd}"
}

test "the rule that's next to a report is stretched, and a distant one is kept" {
  shipped = ["a p b 1.0..1.2", "a p b 3.1..3.2"]
  expect after_help("a p b 3.0", shipped) == "a p b 1.0..1.2, a p b 3.0..3.2"
  expect after_help("a p b 3.3", shipped) == "a p b 1.0..1.2, a p b 3.1..3.3"
}

test "an exception isn't opened by stretching its rule" {
  helped = help_on("aster lx k1 1, aster lx k2 2, aster lx k3 7, aster lx k9 6")
  rules = after_shipping(["aster lx * 1..5 but * * k9 *"], helped, [], each(Style.all))
  expect not treats(rules, laptop("aster lx k9 3"))
  expect rules_text(rules) == "aster lx * 1..7 but aster lx k9 1..5"
}

test "a stretched rule carries the overlap with the cells that shipped, however often it grows" {
  helped = "a p u 1, a p v 2, a p w 6, a p y 8, a p z 7"
  expect after_help(helped, ["a p * 1..5 but * * x * but * * z *"])
    == "a p * 1..8 but * * x * but a p z 1..5"
}

test "a stretched rule keeps an exception as it is, if that's open or kept nothing out" {
  helped = "a p u 1, a p v 2, a p w 9"
  expect after_help("{helped}, a p z 3", ["a p * 1..5 but * * z *", "* p * 7 but * * z *"])
    == "* p * 7 but * * z *, a p * 1..9 but * * z *, a p z 3"
  expect after_help("{helped}, a p z 8", ["a p * 1..5 but * * x * but * * z 7..8"])
    == "a p * 1..9 but * * x * but * * z 7..8, a p z 8"
}

test "an exception that was just gained isn't taken for another rule's that's written alike" {
  helped = help_on("a p u 1, a p v 1, a q w 1, a r u 2, a r v 2, a r u 7, a p z 6")
  evidence = evidence_of(helped + [report(:harmed, "a p z 3")])
  shipped = ["* q * * but * * z *", "a * * 1..5 but * * x *"]
  expect rules_text(psr_plan(evidence, shipped).rules)
    == "* q * * but * * z *, a * * 1..7 but * * x * but * * z *, a p z 6"
}

test "a rule isn't stretched if carrying just the overlap would let harm in" {
  helped = help_on("a p u 1, a p v 2, a p w 8, a p z 6")
  evidence = evidence_of(helped + [report(:harmed, "a p z 7")])
  expect rules_text(psr_plan(evidence, ["a p * 1..5 but * * z *"]).rules)
    == "a p * 1..5 but * * z *, a p w 8, a p z 6"
}

test "help that only an exception as written keeps out doesn't stretch its rule" {
  expect after_help("a p u 1, a p v 2, a p w 3, a p z 6", ["a p * 1..5 but * * z *"])
    == "a p * 1..5 but * * z *, a p z 6"
}

test "an exception isn't opened by joining its rule" {
  helped =
    help_on("b p k 1, b p k 3, c p k 1, c p k 2, c p k 5, d p k 2, d p k 4, e p k 1, e p k 2")
  later = help_on("c p k 3, d p k 3")
  rules = after_shipping(["a p k 1..5 but * * * 3"], helped, later, :with_exceptions)
  expect not treats(rules, laptop("a p k 3"))
  expect rules_text(rules) == "* p k 1..5 but a p k 3"
}

test "an exception isn't lost to a wider one for another laptop's harm" {
  harm = [report(:harmed, "birch lx k9 1")]
  later = help_on("cedar lx k9 2, dune lx k9 2, elm lx k9 2")
  rules = after_shipping(["* lx * * but aster * k9 *"], harm, later, each(Style.all))
  expect not treats(rules, laptop("aster lx k9 2"))
}

test "a rule isn't stretched over another whose closed exception it would lose" {
  shipped = ["a p * 1..8 but * * x *", "a p * 3..4 but a p x *"]
  helped = "a p u 1, a p v 1, a p w 9"
  opener = each("", ", a p x 1")  // The first rule's own exception may be closed or open.
  expect after_help("{helped}{opener}", shipped) == "{shipped.join(", ")}, a p w 9{opener}"
}
