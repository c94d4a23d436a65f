// Adds to a list of rules until it covers every confirmed configuration.
import ./caution { has_both_series, has_known_ends, is_backed, is_cautious, keeps_to_series }
import ./config { Config, Revision }
import ./handover { are_still_carried, carries_what_it_replaces }
import ./limits { Limits, forbids, is_within }
import ./new_rules
import ./rule { Hardware, Rule, applies, covers, is_writable, treats }
import ./support { stands_alone }

// The rules that are added keep within the limits.
pub fn cover(start: [Rule], confirmed: [Config], limits: Limits) -> List<Rule> {
  proved require every config in confirmed { not forbids(limits, config) }
  claim every config in confirmed { covers(result, config) }
  claim every config: Config { not covers(start, config) or covers(result, config) }
  claim every config: Config {
    not forbids(limits, config) or covers(start, config) or not covers(result, config)
  }

  claim are_still_carried(start, result, limits, confirmed)
  claim if is_writable(start) { is_writable(result) }
  claim every rule in result { is_cautious(rule, confirmed, start) }
  claim if every config in confirmed { covers(start, config) } { result == start }

  candidates = new_rules.candidates(confirmed, limits.blocked)
  var rules = copy start
  var waiting = confirmed.filter(config => not treats(start, config))
  while waiting.first() is some(config) {
    invariant every other in waiting { confirmed.has(other) and not covers(start, other) }
    invariant every other in confirmed { waiting.has(other) or covers(rules, other) }
    invariant every rule in rules { is_cautious(rule, confirmed, start) }
    invariant if is_writable(start) { is_writable(rules) }
    invariant are_still_carried(start, rules, limits, confirmed)

    proof exact_rule_stands_alone(config, confirmed)
    chosen = stretched_rule(config, rules, confirmed, limits)
      else best_new_rule(config, candidates, rules, waiting, limits)
    prove is_cautious(chosen, confirmed, start)
    prove chosen.has_room_in(rules)
    prove carries_what_it_replaces(chosen, rules, limits, confirmed)
    waiting.retain(other => not chosen.matches(other))
    absorb(edit rules, chosen)
  }

  rules
}

// Adds a rule in place of those that it includes.
pub fn absorb(edit rules: List<Rule>, wider: Rule) {
  claim every config: Config {
    covers(rules, config) == (covers(old rules, config) or applies(wider, config))
  }

  claim every rule in rules { rule == wider or (old rules).has(rule) }
  claim rules.has(wider) and every rule in old rules { rules.has(rule) or wider.includes(rule) }
  claim if is_writable(old rules) and wider.has_room_in(old rules) { is_writable(rules) }

  rules.retain(rule => not wider.includes(rule))
  rules.push(wider)
}

// The smallest change is to give more firmware to a rule that already has the hardware.
fn stretched_rule(config: Config, rules: [Rule], confirmed: [Config], limits: Limits) -> Rule? {
  claim if result is some(rule) {
    applies(rule, config) and is_within(rule, limits) and rule.has_room_in(rules)
  }

  claim if result is some(rule) { carries_what_it_replaces(rule, rules, limits, confirmed) }
  claim if result is some(rule) {
    is_backed(rule, confirmed) and any earlier in rules { is_stretch(rule, earlier, config) }
  }

  stretches = rules
    .filter_map(rule => stretched(rule, config, confirmed, limits))
    .filter(
      stretch => support.is_supported(stretch.wider, confirmed)
        and stretch.wider.has_room_in(rules)
        and limits.let_replace(stretch.wider, rules, confirmed)
    )

  nearest(stretches, config.firmware)?.wider
}

// A rule with more firmware, and where the end that moved used to be.
type Stretch { wider: Rule, old_end: Revision }

// Returns none if no end of the rule may move to the configuration, or it still wouldn't match.
fn stretched(rule: Rule, config: Config, confirmed: [Config], limits: Limits) -> Stretch? {
  claim if result is some(stretch) {
    is_stretch(stretch.wider, rule, config) and is_within(stretch.wider, limits)
  }

  if not rule.hardware.matches(config) or rule.excepts(config) { return none }
  firmware = try rule.firmware.stretched_to(config.firmware)
  old_end = try if firmware.last != rule.firmware.last {
    rule.firmware.last
  } else {
    rule.firmware.first
  }

  Stretch { wider: try limits.stretch(rule, firmware, confirmed), old_end }
}

// Of those with the fewest * in their hardware, the closest below and the closest above compete,
// and a tie goes to the lower.
fn nearest(stretches: [Stretch], revision: Revision) -> Stretch? {
  claim if result is some(stretch) { stretches.has(stretch) }

  fewest = try stretches.map(stretch => stretch.wider.hardware.open_field_count()).min()

  // Of two with the same end, one whose other end is open comes last.
  rivals = stretches
    .filter(stretch => stretch.wider.hardware.open_field_count() == fewest)
    .sorted_by(stretch => stretch.wider.open_field_count())
  var closest = List<Stretch>()
  below = rivals.filter(stretch => stretch.old_end < revision)
  above = rivals.filter(stretch => stretch.old_end > revision)
  if below.max_by(stretch => stretch.old_end) is some(lower) { closest.push(lower) }
  if above.min_by(stretch => stretch.old_end) is some(higher) { closest.push(higher) }
  closest.min_by(stretch => stretch.old_end.distance_to(revision))
}

spec fn is_stretch(rule: Rule, earlier: Rule, config: Config) -> Bool {
  rule.hardware == earlier.hardware
    and applies(rule, config)
    and (rule.firmware.first == earlier.firmware.first
      or (earlier.firmware.first is not none and rule.firmware.first == config.firmware))
    and (rule.firmware.last == earlier.firmware.last
      or (earlier.firmware.last is not none and rule.firmware.last == config.firmware))
    and has_both_series(rule.firmware) == has_both_series(earlier.firmware)
}

proof fn stretch_has_known_ends(
  rule: Rule,
  earlier: Rule,
  config: Config,
  confirmed: [Config],
  start: [Rule],
) {
  about is_stretch(rule, earlier, config), is_cautious(earlier, confirmed, start)
  claim if is_stretch(rule, earlier, config)
      and confirmed.has(config)
      and is_cautious(earlier, confirmed, start) {
    has_known_ends(rule, confirmed, start) and keeps_to_series(rule, start)
  }
}

proof fn exact_rule_stands_alone(config: Config, confirmed: [Config]) {
  require confirmed.has(config)
  claim stands_alone(Rule.exactly(config), confirmed)

  caution.witnesses_back([config], Rule.exactly(config), confirmed)
}

// Prefers the rule that does the most to keep the table short, and then the narrower one.
fn best_new_rule(
  config: Config,
  candidates: Map<Hardware, List<Rule>>,
  rules: [Rule],
  waiting: [Config],
  limits: Limits,
) -> Rule {
  proved require not forbids(limits, config)
  claim applies(result, config)
  claim is_within(result, limits)
  claim result == Rule.exactly(config) or any _, offered in candidates { offered.has(result) }

  var best = Rule.exactly(config), best_gain = 1
  for hardware in Hardware.all_for(config) {
    for candidate in candidates.get(hardware) else continue {
      if candidate == best or not candidate.matches(config) { continue }
      gain = waiting.count(other => candidate.matches(other))
        + rules.count(rule => candidate.includes(rule))
      if gain > best_gain and limits.allow(candidate) {
        best = candidate
        best_gain = gain
      }
    }
  }

  best
}
