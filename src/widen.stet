// Adds to a list of rules until it covers every confirmed configuration.
import ./caution { has_known_ends, is_backed, is_cautious }
import ./config { Config }
import ./rule { Pattern, Rule, applies, covers, treats }
import ./support { all_stand_alone, stands_alone }

// The rules that are added match nothing that's `blocked`.
pub fn cover(start: [Rule], confirmed: [Config], blocked: [Config]) -> List<Rule> {
  proved require every config in confirmed { not blocked.has(config) }
  claim every config in confirmed { covers(result, config) }
  claim every config: Config { not covers(start, config) or covers(result, config) }
  claim every config in blocked { covers(start, config) or not covers(result, config) }
  claim every rule in result { is_cautious(rule, confirmed, start) }
  claim if every config in confirmed { covers(start, config) } { result == start }

  candidates = support.candidates(confirmed, blocked)
  var rules = copy start
  var waiting = confirmed.filter(config => not treats(start, config))
  while waiting.first() is some(config) {
    invariant every other in waiting { confirmed.has(other) and not covers(start, other) }
    invariant every other in confirmed { waiting.has(other) or covers(rules, other) }
    invariant every rule in rules { is_cautious(rule, confirmed, start) }

    proof exact_rule_stands_alone(config, confirmed)
    chosen = stretched_rule(config, rules, confirmed, blocked)
      else best_new_rule(config, candidates, rules, waiting, blocked)
    prove is_cautious(chosen, confirmed, start)
    waiting.retain(other => not chosen.matches(other))
    absorb(edit rules, chosen)
  }

  rules
}

// Adds a rule in place of those that it includes.
fn absorb(edit rules: List<Rule>, wider: Rule) {
  claim every config: Config {
    covers(rules, config) == (covers(old rules, config) or applies(wider, config))
  }

  claim every rule in rules { rule == wider or (old rules).has(rule) }

  rules.retain(rule => not wider.includes(rule))
  rules.push(wider)
}

// The smallest change is to give more firmware to a rule that already has the hardware.
fn stretched_rule(config: Config, rules: [Rule], confirmed: [Config], blocked: [Config]) -> Rule? {
  claim if result is some(rule) {
    applies(rule, config) and every other in blocked { not applies(rule, other) }
  }

  claim if result is some(rule) {
    is_backed(rule, confirmed) and any earlier in rules { is_stretch(rule, earlier, config) }
  }

  rules
    .filter(rule => rule.hardware.matches(config))
    .map(rule => Rule { ..rule, firmware: rule.firmware.stretched_to(config.firmware) })
    .filter(rule => rule.avoids(blocked) and support.is_supported(rule, confirmed))
    .min_by(rule => rule.open_field_count())
}

spec fn is_stretch(rule: Rule, earlier: Rule, config: Config) -> Bool {
  rule.hardware == earlier.hardware
    and applies(rule, config)
    and (rule.firmware.first == earlier.firmware.first
      or (earlier.firmware.first is not none and rule.firmware.first == config.firmware))
    and (rule.firmware.last == earlier.firmware.last
      or (earlier.firmware.last is not none and rule.firmware.last == config.firmware))
}

proof fn stretch_has_known_ends(
  rule: Rule,
  earlier: Rule,
  config: Config,
  confirmed: [Config],
  start: [Rule],
) {
  about is_stretch(rule, earlier, config), is_cautious(earlier, confirmed, start)
  claim if is_stretch(rule, earlier, config)
      and confirmed.has(config)
      and is_cautious(earlier, confirmed, start) {
    has_known_ends(rule, confirmed, start)
  }
}

proof fn exact_rule_stands_alone(config: Config, confirmed: [Config]) {
  require confirmed.has(config)
  claim stands_alone(Rule.exactly(config), confirmed)

  caution.witnesses_back([config], Rule.exactly(config), confirmed)
}

// Prefers the rule that does the most to keep the table short, and then the narrower one.
fn best_new_rule(
  config: Config,
  candidates: Map<Pattern, List<Rule>>,
  rules: [Rule],
  waiting: [Config],
  blocked: [Config],
) -> Rule {
  proved require not blocked.has(config)
  claim applies(result, config)
  claim every other in blocked { not applies(result, other) }
  claim result == Rule.exactly(config) or any _, offered in candidates { offered.has(result) }

  var best = Rule.exactly(config), best_gain = 1
  for pattern in Pattern.all_for(config) {
    for candidate in candidates.get(pattern) else continue {
      if candidate == best or not candidate.matches(config) { continue }
      gain = waiting.count(other => candidate.matches(other))
        + rules.count(rule => candidate.includes(rule))
      if gain > best_gain and candidate.avoids(blocked) {
        best = candidate
        best_gain = gain
      }
    }
  }

  best
}
