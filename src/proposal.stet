// The rules to propose for every workaround. The claims here are the spec's own rules.
import ./config { Config, Name }
import ./evidence { Evidence }
import ./findings { Findings, stands }
import ./rule { Rule, Table, covers }
import ./widen

// The proposal for one workaround.
pub data Plan { findings: Findings, rules: List<Rule>, conflicts: List<Config> }

// Returns a plan for each workaround, in order of their names.
pub fn propose(evidence: Evidence) -> Map<Name, Plan> {
  claim every _, report in evidence.reports { result.has(report.workaround) }
  claim every workaround, plan in result { respects(evidence, workaround, plan) }

  workarounds = Set.of(evidence.reports.map((_, report) => report.workaround))
  var plans = Map<Name, Plan>()
  for workaround in workarounds.keys().sorted() {
    plans[workaround] = plan_for(evidence, workaround)
  }

  plans
}

pub fn table_of(plans: Map<Name, Plan>) -> Table {
  claim every workaround: Name { result.get(workaround) == plans.get(workaround)?.rules }

  var rule_table = Table()
  for workaround, plan in plans { rule_table[workaround] = plan.rules }
  rule_table
}

spec fn respects(evidence: Evidence, workaround: Name, plan: Plan) -> Bool {
  every config: Config {
    helped = stands(evidence, workaround, config, :helped)
    harmed = stands(evidence, workaround, config, :harmed)
    no_effect = stands(evidence, workaround, config, :no_effect)
    is_covered = covers(plan.rules, config)
    is_listed = plan.conflicts.has(config)

    not (harmed and is_covered)
      and (not helped or is_covered or is_listed)
      and is_listed == (helped and (harmed or no_effect))
  }
}

fn plan_for(evidence: Evidence, workaround: Name) -> Plan {
  claim respects(evidence, workaround, result)

  findings = Findings.of(evidence, workaround)
  blocked = findings.harmed.keys() + findings.no_effect.keys()
  rules = widen.cover([], findings.confirmed(), blocked).sorted_by(rule => rule.cells())
  Plan { findings, rules, conflicts: findings.conflicts() }
}
