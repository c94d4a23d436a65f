// The rules to propose for every workaround. The claims here are the spec's own rules.
import ./config { Config, Name }
import ./evidence { Evidence }
import ./findings { Findings, stands }
import ./logbook { Logbook }
import ./narrow
import ./rule { Rule, Table, applies, covers, rules_in, treats }
import ./widen

// The proposal for one workaround.
pub data Plan {
  findings: Findings,
  shipped: List<Rule>,
  rules: List<Rule>,
  conflicts: List<Config>,
}

// Returns a plan for each workaround, in order of their names.
pub fn propose(book: Logbook) -> Map<Name, Plan> {
  claim every _, report in book.evidence.reports { result.has(report.workaround) }
  claim every workaround, _ in book.shipped() { result.has(workaround) }
  claim every workaround, plan in result {
    respects(book.evidence, workaround, plan)
      and plan.shipped == rules_in(book.shipped(), workaround)
      and keeps_harmless_rules(book.evidence, workaround, plan)
      and changes_only_if_needed(book.evidence, workaround, plan)
  }

  shipped = book.shipped()
  known = book.known()
  var workarounds = Set.of(shipped.keys())
  for _, report in book.evidence.reports { workarounds.add(report.workaround) }

  var plans = Map<Name, Plan>()
  for workaround in workarounds.keys().sorted() {
    plans[workaround] = plan_for(book.evidence, workaround, rules_in(shipped, workaround), known)
  }

  plans
}

// The configurations that would gain or lose the workaround.
pub fn Plan.changed(self, known: [Config]) -> List<Config> {
  claim every config: Config {
    result.has(config) == (known.has(config) and covers(@shipped, config) != covers(@rules, config))
  }

  known.filter(config => treats(@shipped, config) != treats(@rules, config))
}

pub fn table_of(plans: Map<Name, Plan>) -> Table {
  claim every workaround: Name { result.get(workaround) == plans.get(workaround)?.rules }

  var rule_table = Table()
  for workaround, plan in plans { rule_table[workaround] = plan.rules }
  rule_table
}

spec fn respects(evidence: Evidence, workaround: Name, plan: Plan) -> Bool {
  every config: Config {
    helped = stands(evidence, workaround, config, :helped)
    harmed = stands(evidence, workaround, config, :harmed)
    no_effect = stands(evidence, workaround, config, :no_effect)
    is_covered = covers(plan.rules, config)
    is_listed = plan.conflicts.has(config)

    not (harmed and is_covered)
      and (not helped or is_covered or is_listed)
      and is_listed == (helped and (harmed or no_effect))
  }
}

spec fn is_harmless(evidence: Evidence, workaround: Name, rule: Rule) -> Bool {
  every config: Config {
    not (applies(rule, config) and stands(evidence, workaround, config, :harmed))
  }
}

// No laptop loses a workaround that it gets from a rule which has harmed nobody.
spec fn keeps_harmless_rules(evidence: Evidence, workaround: Name, plan: Plan) -> Bool {
  every rule in plan.shipped {
    not is_harmless(evidence, workaround, rule)
      or every config: Config { not applies(rule, config) or covers(plan.rules, config) }
  }
}

// Shipped rules that fit the evidence are proposed again as they are.
spec fn changes_only_if_needed(evidence: Evidence, workaround: Name, plan: Plan) -> Bool {
  harms_nobody = every rule in plan.shipped { is_harmless(evidence, workaround, rule) }
  misses_nobody = every config: Config {
    not stands(evidence, workaround, config, :helped)
      or covers(plan.shipped, config)
      or plan.conflicts.has(config)
  }

  not (harms_nobody and misses_nobody) or is_permutation(plan.rules, plan.shipped)
}

fn plan_for(evidence: Evidence, workaround: Name, shipped: [Rule], known: [Config]) -> Plan {
  claim respects(evidence, workaround, result)
  claim result.shipped == shipped
  claim keeps_harmless_rules(evidence, workaround, result)
  claim changes_only_if_needed(evidence, workaround, result)

  findings = Findings.of(evidence, workaround)
  harmed = findings.harmed.keys()
  kept = shipped.filter(rule => rule.avoids(harmed))
  parts = shipped
    .filter(rule => not rule.avoids(harmed))
    .flat_map(rule => narrow.around_harm(rule, known, findings))

  // Narrowing only suggests. A part has to pass the same test as a rule that's kept.
  safe = kept + widest(parts).filter(part => {
    part.avoids(harmed) and not kept.any(rule => rule.includes(part))
  })

  // Having no effect is a reason not to widen onto a configuration, but not to change a shipped
  // rule.
  blocked = harmed + findings.no_effect.keys().filter(config => not treats(shipped, config))
  rules = widen.cover(safe, findings.confirmed(), blocked).sorted_by(rule => rule.cells())
  Plan { findings, shipped, rules, conflicts: findings.conflicts() }
}

// Shipped rules may overlap, and then so do their parts.
fn widest(rules: [Rule]) -> List<Rule> {
  claim if rules.is_empty() { result.is_empty() }

  different = Set.of(rules).keys()
  different.filter(rule => not different.any(other => other != rule and other.includes(rule)))
}
