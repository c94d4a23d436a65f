// Adds to a list of rules until it covers every confirmed configuration.
import ./config { Config }
import ./rule { Pattern, Rule, applies, covers, treats }
import ./support

// The rules that are added match nothing that's `blocked`.
pub fn cover(start: [Rule], confirmed: [Config], blocked: [Config]) -> List<Rule> {
  proved require every config in confirmed { not blocked.has(config) }
  claim every config in confirmed { covers(result, config) }
  claim every config: Config { not covers(start, config) or covers(result, config) }
  claim every config in blocked { covers(start, config) or not covers(result, config) }
  claim if every config in confirmed { covers(start, config) } { result == start }

  candidates = support.candidates(confirmed, blocked)
  var rules = copy start
  var waiting = confirmed.filter(config => not treats(start, config))
  while waiting.first() is some(config) {
    invariant every other in waiting { confirmed.has(other) and not covers(start, other) }
    invariant every other in confirmed { waiting.has(other) or covers(rules, other) }

    chosen = stretched_rule(config, rules, confirmed, blocked)
      else best_new_rule(config, candidates, rules, waiting, blocked)
    waiting.retain(other => not chosen.matches(other))
    absorb(edit rules, chosen)
  }

  rules
}

// Adds a rule in place of those that it includes.
fn absorb(edit rules: List<Rule>, wider: Rule) {
  claim every config: Config {
    covers(rules, config) == (covers(old rules, config) or applies(wider, config))
  }

  rules.retain(rule => not wider.includes(rule))
  rules.push(wider)
}

// The smallest change is to give more firmware to a rule that already has the hardware.
fn stretched_rule(config: Config, rules: [Rule], confirmed: [Config], blocked: [Config]) -> Rule? {
  claim if result is some(rule) {
    applies(rule, config) and every other in blocked { not applies(rule, other) }
  }

  rules
    .filter(rule => rule.hardware.matches(config))
    .map(rule => Rule { ..rule, firmware: rule.firmware.stretched_to(config.firmware) })
    .filter(rule => rule.avoids(blocked) and support.is_supported(rule, confirmed))
    .min_by(rule => rule.open_field_count())
}

// Prefers the rule that does the most to keep the table short, and then the narrower one.
fn best_new_rule(
  config: Config,
  candidates: Map<Pattern, List<Rule>>,
  rules: [Rule],
  waiting: [Config],
  blocked: [Config],
) -> Rule {
  proved require not blocked.has(config)
  claim applies(result, config)
  claim every other in blocked { not applies(result, other) }

  var best = Rule.exactly(config), best_gain = 1
  for pattern in Pattern.all_for(config) {
    for candidate in candidates.get(pattern) else continue {
      if candidate == best or not candidate.matches(config) { continue }
      gain = waiting.count(other => candidate.matches(other))
        + rules.count(rule => candidate.includes(rule))
      if gain > best_gain and candidate.avoids(blocked) {
        best = candidate
        best_gain = gain
      }
    }
  }

  best
}
