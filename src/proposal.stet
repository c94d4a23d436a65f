// Works out the rules to propose for every workaround, by the steps in README.md. promises.stet
// says what the claims here mean.
import ./caution { is_cautious }
import ./config { Config, Name }
import ./evidence { Evidence }
import ./findings { Findings }
import ./handover
import ./harm { without_harm }
import ./join
import ./limits { Limits, closed_in }
import ./logbook { Logbook }
import ./promises {
  changes_only_if_needed, heeds_closed_exceptions, is_confirmed, keeps_harmless_rules, respects,
  stays_closed_once_shipped, widens_cautiously,
}
import ./rule { Rule, Table, covers, in_table_order, is_writable, rules_in, treats }
import ./widen

// The proposal for one workaround.
pub data Plan {
  findings: Findings,
  shipped: List<Rule>,
  rules: List<Rule>,
  conflicts: List<Config>,
}

// With exceptions, any rule may gain them, and rules are joined. Otherwise only a rule that has
// shipped with some gains more.
pub type Style = as_shipped | with_exceptions

// Returns a plan for each workaround, in order of their names.
pub fn propose(book: Logbook, style: Style = :as_shipped) -> Map<Name, Plan> {
  claim every _, report in book.evidence.reports { result.has(report.workaround) }
  claim every workaround, _ in book.shipped() { result.has(workaround) }
  claim every workaround, plan in result {
    respects(book.evidence, workaround, plan)
      and plan.shipped == rules_in(book.shipped(), workaround)
      and keeps_harmless_rules(book.evidence, workaround, plan)
      and heeds_closed_exceptions(book.evidence, workaround, plan)
      and stays_closed_once_shipped(book.evidence, workaround, plan)
      and (not is_writable(plan.shipped) or is_writable(plan.rules))
      and widens_cautiously(book.evidence, workaround, plan)
      and (style == :with_exceptions or changes_only_if_needed(book.evidence, workaround, plan))
  }

  shipped = book.shipped()
  known = book.known()
  var plans = Map<Name, Plan>()
  names = workarounds(book.evidence, shipped)
  for workaround in names {
    plans[workaround] =
      plan_for(book.evidence, workaround, rules_in(shipped, workaround), known, style)
  }

  plans
}

// Takes out the harm, covers what's confirmed, and then joins rules if the style asks for that.
fn plan_for(
  evidence: Evidence,
  workaround: Name,
  shipped: [Rule],
  known: [Config],
  style: Style,
) -> Plan {
  claim respects(evidence, workaround, result)
  claim result.shipped == shipped
  claim keeps_harmless_rules(evidence, workaround, result)
  claim heeds_closed_exceptions(evidence, workaround, result)
  claim stays_closed_once_shipped(evidence, workaround, result)
  claim if is_writable(shipped) { is_writable(result.rules) }
  claim widens_cautiously(evidence, workaround, result)
  claim style == :with_exceptions or changes_only_if_needed(evidence, workaround, result)

  findings = Findings.of(evidence, workaround)
  safe = without_harm(shipped, known, findings, style)

  // Having no effect is a reason not to widen onto a configuration, but not to change a shipped
  // rule.
  unneeded = findings.no_effect.keys().filter(config => not treats(shipped, config))
  blocked = findings.harmed.keys() + unneeded
  confirmed = findings.confirmed()
  limits = Limits { blocked, closed: closed_in(shipped, confirmed) }
  usual = widen.cover(safe, confirmed, limits)
  rules = in_table_order(
    if style == :with_exceptions { join.shorten(usual, confirmed, limits) } else { usual }
  )
  prove every config in confirmed { is_confirmed(evidence, workaround, config) }
  prove every rule in rules { is_cautious(rule, confirmed, safe) }
  prove every rule in rules { is_cautious(rule, confirmed, shipped) } by {
    caution.holds_for_wider(rule, confirmed, safe, shipped)
  }

  prove every config in findings.harmed { limits.blocked.has(config) and not covers(rules, config) }
  prove every config in findings.no_effect { covers(shipped, config) or limits.blocked.has(config) }
  prove every config: Config { covers(shipped, config) or not covers(safe, config) }
  prove every config in findings.no_effect { covers(shipped, config) or not covers(rules, config) }

  plan = Plan { findings, shipped, rules, conflicts: findings.conflicts() }
  proof handover.links_keep_the_promise(evidence, workaround, plan, safe, limits)
  plan
}

fn workarounds(evidence: Evidence, shipped: Table) -> List<Name> {
  claim every _, report in evidence.reports { result.has(report.workaround) }
  claim every workaround, _ in shipped { result.has(workaround) }

  reported = evidence.reports.values().map(report => report.workaround)
  Set.of(reported + shipped.keys()).keys().sorted()
}

// The configurations that would gain or lose the workaround.
pub fn Plan.changed(self, configs: [Config]) -> List<Config> {
  claim every config: Config {
    result.has(config)
      == (configs.has(config) and covers(@shipped, config) != covers(@rules, config))
  }

  configs.filter(config => treats(@shipped, config) != treats(@rules, config))
}

pub fn table_of(plans: Map<Name, Plan>) -> Table {
  claim every workaround: Name { result.get(workaround) == plans.get(workaround)?.rules }

  var rule_table = Table()
  for workaround, plan in plans { rule_table[workaround] = plan.rules }
  rule_table
}
