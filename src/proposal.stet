// The rules to propose for every workaround. The claims here are the spec's own rules.
import ./caution { has_both_series_for, is_cautious, takes_all_firmware }
import ./config { Config, Name }
import ./evidence { Correction, Evidence, Report, is_corrected }
import ./findings { Findings, stands }
import ./harm { is_dropped, lives_on, without_harm }
import ./join
import ./limits { Limits, carries, closed_in, hands_on, is_accounted_for, shuts_out }
import ./logbook { Logbook, is_mentioned }
import ./rule {
  Region, Rule, Table, applies, covers, is_in, is_no_wider, is_writable, keeps_out, rules_in,
  treats,
}
import ./widen

// The proposal for one workaround.
pub data Plan {
  findings: Findings,
  shipped: List<Rule>,
  rules: List<Rule>,
  conflicts: List<Config>,
}

// With exceptions, any rule may gain them, and rules are joined. Otherwise only a rule that has
// shipped with some gains more.
pub type Style = as_shipped | with_exceptions

// Returns a plan for each workaround, in order of their names.
pub fn propose(book: Logbook, style: Style = :as_shipped) -> Map<Name, Plan> {
  claim every _, report in book.evidence.reports { result.has(report.workaround) }
  claim every workaround, _ in book.shipped() { result.has(workaround) }
  claim every workaround, plan in result {
    respects(book.evidence, workaround, plan)
      and plan.shipped == rules_in(book.shipped(), workaround)
      and keeps_harmless_rules(book.evidence, workaround, plan)
      and keeps_exceptions_closed(book.evidence, workaround, plan)
      and hands_on_exceptions(book.evidence, workaround, plan)
      and (not is_writable(plan.shipped) or is_writable(plan.rules))
      and widens_cautiously(book.evidence, workaround, plan)
      and (style == :with_exceptions or changes_only_if_needed(book.evidence, workaround, plan))
  }

  shipped = book.shipped()
  known = book.known()
  var plans = Map<Name, Plan>()
  names = workarounds(book.evidence, shipped)
  for workaround in names {
    plans[workaround] =
      plan_for(book.evidence, workaround, rules_in(shipped, workaround), known, style)
  }

  plans
}

fn workarounds(evidence: Evidence, shipped: Table) -> List<Name> {
  claim every _, report in evidence.reports { result.has(report.workaround) }
  claim every workaround, _ in shipped { result.has(workaround) }

  reported = evidence.reports.values().map(report => report.workaround)
  Set.of(reported + shipped.keys()).keys().sorted()
}

// The configurations that would gain or lose the workaround.
pub fn Plan.changed(self, configs: [Config]) -> List<Config> {
  claim every config: Config {
    result.has(config)
      == (configs.has(config) and covers(@shipped, config) != covers(@rules, config))
  }

  configs.filter(config => treats(@shipped, config) != treats(@rules, config))
}

pub fn table_of(plans: Map<Name, Plan>) -> Table {
  claim every workaround: Name { result.get(workaround) == plans.get(workaround)?.rules }

  var rule_table = Table()
  for workaround, plan in plans { rule_table[workaround] = plan.rules }
  rule_table
}

// The harm that must never happen, from the side of one laptop's owner: the table that's written
// out gives them the workaround that they reported as harmful.
pub proof fn nobody_is_harmed_again(book: Logbook, style: Style, id: Name, complaint: Report) {
  require book.evidence.reports.get(id) == complaint and complaint.outcome == :harmed
  require not book.evidence.withdrawals.has(id)
  claim not covers(rules_in(table_of(propose(book, style)), complaint.workaround), complaint.config)
}

// The same, for an owner whose report had a typo: they give the right values for some fields, and
// the next table spares the laptop that they meant.
pub fn corrected_harm_protects(
  edit book: Logbook,
  style: Style,
  id: Name,
  correction: Correction,
  meant: Config,
) -> ProofOnly<Bool> {
  claim if succeeds { result }

  complaint = copy book.evidence.reports.get(id) else return proof_only(true)
  _ = book.evidence.correct(id, correction)
  rules = rules_in(table_of(propose(book, style)), complaint.workaround)
  proof_only(
    complaint.outcome != :harmed
      or not is_corrected(complaint, correction, Report { ..complaint, config: meant })
      or not covers(rules, meant)
  )
}

// No laptop is experimented on. It gains a workaround only if it has no report against it, and the
// workaround has helped the very same hardware, or three configurations that share some of it.
pub proof fn nobody_gains_on_thin_evidence(
  book: Logbook,
  style: Style,
  workaround: Name,
  config: Config,
) {
  claim if covers(rules_in(table_of(propose(book, style)), workaround), config)
      and not covers(rules_in(book.shipped(), workaround), config) {
    not stands(book.evidence, workaround, config, :harmed)
      and not stands(book.evidence, workaround, config, :no_effect)
      and has_precedent(book.evidence, workaround, config)
  }

  if propose(book, style).get(workaround) is some(plan) {
    gain_has_precedent(book.evidence, workaround, plan, config)
  }
}

spec fn has_precedent(evidence: Evidence, workaround: Name, config: Config) -> Bool {
  any helped: List<Config> {
    helped.all_distinct(other => other)
      and (every other in helped {
        stands(evidence, workaround, other, :helped) and shared_parts(config, other) >= 1
      })
      and (helped.size >= 3 or any other in helped { shared_parts(config, other) == 3 })
  }
}

spec fn shared_parts(a: Config, b: Config) -> Int {
  Int(a.model == b.model) + Int(a.panel == b.panel) + Int(a.board == b.board)
}

proof fn gain_has_precedent(evidence: Evidence, workaround: Name, plan: Plan, config: Config) {
  claim if widens_cautiously(evidence, workaround, plan)
      and covers(plan.rules, config)
      and not covers(plan.shipped, config) {
    has_precedent(evidence, workaround, config)
  }
}

// One odd spelling doesn't open a rule to all later firmware. A rule that matches laptops in both
// series is for a panel with any firmware, or a shipped rule for its hardware had both already.
pub proof fn no_range_joins_two_series(
  book: Logbook,
  style: Style,
  workaround: Name,
  one: Config,
  other: Config,
) {
  require one.firmware.series() == :numbered and other.firmware.series() == :other
  claim every rule in rules_in(table_of(propose(book, style)), workaround) {
    not (applies(rule, one) and applies(rule, other))
      or takes_all_firmware(rule)
      or any earlier in rules_in(book.shipped(), workaround) {
        has_both_series_for(earlier, rule.hardware)
      }
  } by {
    caution.matches_both_series(rule, one, other)
  }
}

// No laptop that's in the inventory or was ever reported on is taken by surprise, and none is
// listed for nothing: the list of changes is exactly where the table that's written out differs
// from the one in the field.
pub proof fn changes_are_listed(book: Logbook, style: Style, workaround: Name, config: Config) {
  claim (propose(book, style).get(workaround) is some(plan)
      and plan.changed(book.mentioned()).has(config))
    == (is_mentioned(book, config)
      and covers(rules_in(book.shipped(), workaround), config)
        != covers(rules_in(table_of(propose(book, style)), workaround), config))
}

spec fn respects(evidence: Evidence, workaround: Name, plan: Plan) -> Bool {
  every config: Config {
    helped = stands(evidence, workaround, config, :helped)
    harmed = stands(evidence, workaround, config, :harmed)
    no_effect = stands(evidence, workaround, config, :no_effect)
    is_covered = covers(plan.rules, config)
    is_listed = plan.conflicts.has(config)

    not (harmed and is_covered)
      and (not (no_effect and is_covered) or covers(plan.shipped, config))
      and (not helped or is_covered or is_listed)
      and is_listed == (helped and (harmed or no_effect))
  }
}

spec fn is_harmless(evidence: Evidence, workaround: Name, rule: Rule) -> Bool {
  every config: Config {
    not (applies(rule, config) and stands(evidence, workaround, config, :harmed))
  }
}

// No laptop loses a workaround that it gets from a rule which has harmed nobody.
spec fn keeps_harmless_rules(evidence: Evidence, workaround: Name, plan: Plan) -> Bool {
  every rule in plan.shipped {
    not is_harmless(evidence, workaround, rule)
      or every config: Config { not applies(rule, config) or covers(plan.rules, config) }
  }
}

// No laptop that a closed exception keeps out gains the workaround.
spec fn keeps_exceptions_closed(evidence: Evidence, workaround: Name, plan: Plan) -> Bool {
  every rule in plan.shipped {
    every exception in rule.exceptions {
      is_open(evidence, workaround, rule, exception) or every config: Config {
        not keeps_out(rule, exception, config)
          or covers(plan.shipped, config)
          or not covers(plan.rules, config)
      }
    }
  }
}

spec fn is_open(evidence: Evidence, workaround: Name, rule: Rule, exception: Region) -> Bool {
  any config: Config {
    keeps_out(rule, exception, config) and is_confirmed(evidence, workaround, config)
  }
}

// A laptop that a closed exception keeps from the workaround is still behind a closed one once the
// proposal ships, and that one is no wider, unless harm drops the whole rule.
spec fn hands_on_exceptions(evidence: Evidence, workaround: Name, plan: Plan) -> Bool {
  every rule in plan.shipped {
    (not is_harmless(evidence, workaround, rule)
        and is_dropped(rule, plan.findings.harmed.keys(), plan.findings.confirmed()))
      or every exception in rule.exceptions {
        is_open(evidence, workaround, rule, exception) or every config: Config {
          not keeps_out(rule, exception, config)
            or covers(plan.shipped, config)
            or any later in plan.rules { is_behind(evidence, workaround, later, exception, config) }
        }
      }
  }
}

spec fn is_behind(
  evidence: Evidence,
  workaround: Name,
  rule: Rule,
  written: Region,
  config: Config,
) -> Bool {
  any exception in rule.exceptions {
    keeps_out(rule, exception, config)
      and is_no_wider(exception, written)
      and not is_open(evidence, workaround, rule, exception)
  }
}

// No rule reaches past what has shipped without enough evidence.
spec fn widens_cautiously(evidence: Evidence, workaround: Name, plan: Plan) -> Bool {
  any confirmed: List<Config> {
    (every config in confirmed { is_confirmed(evidence, workaround, config) })
      and every rule in plan.rules { is_cautious(rule, confirmed, plan.shipped) }
  }
}

spec fn is_confirmed(evidence: Evidence, workaround: Name, config: Config) -> Bool {
  stands(evidence, workaround, config, :helped)
    and not stands(evidence, workaround, config, :harmed)
    and not stands(evidence, workaround, config, :no_effect)
}

// Shipped rules that fit the evidence are proposed again as they are.
spec fn changes_only_if_needed(evidence: Evidence, workaround: Name, plan: Plan) -> Bool {
  harms_nobody = every rule in plan.shipped { is_harmless(evidence, workaround, rule) }
  misses_nobody = every config: Config {
    not stands(evidence, workaround, config, :helped)
      or covers(plan.shipped, config)
      or plan.conflicts.has(config)
  }

  not (harms_nobody and misses_nobody) or is_permutation(plan.rules, plan.shipped)
}

fn plan_for(
  evidence: Evidence,
  workaround: Name,
  shipped: [Rule],
  known: [Config],
  style: Style,
) -> Plan {
  claim respects(evidence, workaround, result)
  claim result.shipped == shipped
  claim keeps_harmless_rules(evidence, workaround, result)
  claim keeps_exceptions_closed(evidence, workaround, result)
  claim hands_on_exceptions(evidence, workaround, result)
  claim if is_writable(shipped) { is_writable(result.rules) }
  claim widens_cautiously(evidence, workaround, result)
  claim style == :with_exceptions or changes_only_if_needed(evidence, workaround, result)

  findings = Findings.of(evidence, workaround)
  safe = without_harm(shipped, known, findings, style)

  // Having no effect is a reason not to widen onto a configuration, but not to change a shipped
  // rule.
  unneeded = findings.no_effect.keys().filter(config => not treats(shipped, config))
  blocked = findings.harmed.keys() + unneeded
  confirmed = findings.confirmed()
  limits = Limits { blocked, closed: closed_in(shipped, confirmed) }
  usual = widen.cover(safe, confirmed, limits)
  rules =
    in_order(if style == :with_exceptions { join.shorten(usual, confirmed, limits) } else { usual })
  prove every config in confirmed { is_confirmed(evidence, workaround, config) }
  prove every rule in rules { is_cautious(rule, confirmed, safe) }
  prove every rule in rules { is_cautious(rule, confirmed, shipped) } by {
    caution.holds_for_wider(rule, confirmed, safe, shipped)
  }

  prove every config in findings.harmed { limits.blocked.has(config) and not covers(rules, config) }
  prove every config in findings.no_effect { covers(shipped, config) or limits.blocked.has(config) }
  prove every config: Config { covers(shipped, config) or not covers(safe, config) }
  prove every config in findings.no_effect { covers(shipped, config) or not covers(rules, config) }

  plan = Plan { findings, shipped, rules, conflicts: findings.conflicts() }
  proof exceptions_are_handed_on(evidence, workaround, plan, safe, limits)
  plan
}

// A closed exception lives on in the safe rules, and from there it's handed on to the proposed
// ones.
proof fn exceptions_are_handed_on(
  evidence: Evidence,
  workaround: Name,
  plan: Plan,
  safe: [Rule],
  limits: Limits,
) {
  spec confirmed = plan.findings.confirmed()
  spec harmed = plan.findings.harmed.keys()

  require every config: Config {
    confirmed.has(config) == is_confirmed(evidence, workaround, config)
  }

  require every config in harmed { stands(evidence, workaround, config, :harmed) }
  require every config in confirmed { not shuts_out(limits.closed, config) }
  require every config: Config { covers(plan.shipped, config) or not covers(safe, config) }
  require hands_on(safe, plan.rules, limits, confirmed)
  require every rule in plan.shipped {
    lives_on(rule, safe, harmed, confirmed) and every exception in rule.exceptions {
      is_accounted_for(rule, exception, confirmed, limits.closed)
    }
  }

  claim hands_on_exceptions(evidence, workaround, plan)

  prove every entry in limits.closed {
    every later in plan.rules {
      every config: Config {
        not (carries(later, entry, confirmed) and is_in(entry.overlap, config))
          or is_behind(evidence, workaround, later, entry.exception, config)
      }
    }
  }
}

fn in_order(rules: [Rule]) -> List<Rule> {
  claim is_permutation(result, rules)
  claim every config: Config { covers(result, config) == covers(rules, config) }
  claim if is_writable(rules) { is_writable(result) }

  rules.sorted_by(rule => rule.region().sort_key())
}
