// Steps 1 and 2 in README.md, which take all harm out of the shipped rules. narrow.stet suggests
// how to cut a rule, and exclude.stet which exceptions to give it.
import ./config { Config }
import ./exclude
import ./findings { Findings }
import ./handover { outlasts_harm }
import ./narrow
import ./proposal { Style }
import ./rule { Rule, applies, cells_of, covers, is_inside, is_writable }

// Keeps the rules that harm nobody, and narrows the others.
pub fn without_harm(
  shipped: [Rule],
  known: [Config],
  findings: Findings,
  style: Style,
) -> List<Rule> {
  claim every config in findings.harmed { not covers(result, config) }
  claim every part in result {
    any rule in shipped { is_inside(part, rule) }
  }

  claim every rule in shipped { not spares(rule, findings.harmed) or stays(rule, result) }
  claim every rule in shipped {
    outlasts_harm(rule, result, findings.harmed.keys(), findings.confirmed())
  }

  claim if every rule in shipped { spares(rule, findings.harmed) } { result == shipped }
  claim if is_writable(shipped) { is_writable(result) }

  harmed = findings.harmed.keys()
  uncut = uncut_rules(shipped, harmed, findings.confirmed(), style)
  parts = shipped
    .filter(rule => is_cut(rule, style) and not rule.avoids(harmed))
    .flat_map(rule => narrow.around_harm(rule, known, findings))

  prove every part in parts {
    not part.has_exceptions() and any rule in shipped { is_inside(part, rule) }
  }

  // Narrowing only suggests. A part has to pass the same test as a rule that's kept.
  with_parts(uncut, widest(parts).filter(part => part.avoids(harmed)))
}

// Whether a rule that harms is cut into parts. Otherwise it gains exceptions.
fn is_cut(rule: Rule, style: Style) -> Bool { style == :as_shipped and not rule.has_exceptions() }

// The rules that harm nobody, and those that gain exceptions so as not to.
fn uncut_rules(shipped: [Rule], harmed: [Config], confirmed: [Config], style: Style) -> List<Rule> {
  claim every rule in result { rule.avoids(harmed) }
  claim every rule in result {
    any earlier in shipped { is_inside(rule, earlier) }
  }

  claim every rule in shipped { not rule.avoids(harmed) or result.has(rule) }
  claim every rule in shipped { outlasts_harm(rule, result, harmed, confirmed) }
  claim if every rule in shipped { rule.avoids(harmed) } { result == shipped }
  claim if is_writable(shipped) { is_writable(result) }

  kept = shipped.filter(rule => rule.avoids(harmed))
  excepted = shipped
    .filter(rule => not is_cut(rule, style) and not rule.avoids(harmed))
    .filter_map(rule => exclude.keep_out(rule, harmed, confirmed))

  prove every rule in kept { shipped.has(rule) and is_inside(rule, rule) }
  prove every rule in excepted {
    any earlier in shipped {
      not earlier.avoids(harmed) and exclude.keep_out(earlier, harmed, confirmed) == rule
    }
  }

  // Choosing exceptions only suggests, too.
  kept + excepted.filter(rule => rule.avoids(harmed))
}

// Adds the parts that no rule includes already. A part has no exceptions, so it takes the place of
// a rule that it would clash with.
fn with_parts(rules: [Rule], parts: [Rule]) -> List<Rule> {
  proved require every part in parts { not part.has_exceptions() }
  claim every rule in result { rules.has(rule) or parts.has(rule) }
  claim every rule in rules { stays(rule, result) }
  claim every rule in rules {
    result.has(rule) or any part in result {
      cells_of(part) == cells_of(rule) and not part.has_exceptions()
    }
  }

  claim if parts.is_empty() { result == rules }
  claim if is_writable(rules) { is_writable(result) }

  needed = parts.filter(part => not rules.any(rule => rule.includes(part)))
  rules.filter(rule => not (rule.has_exceptions() and needed.any(part => part.clashes_with(rule))))
    + needed
}

// Shipped rules may overlap, and then so do their parts.
fn widest(rules: [Rule]) -> List<Rule> {
  claim every rule in result { rules.has(rule) }

  different = Set.of(rules).keys()
  different.filter(rule => not different.any(other => other != rule and other.includes(rule)))
}

spec fn spares(rule: Rule, harmed: Set<Config>) -> Bool {
  every config in harmed { not applies(rule, config) }
}

spec fn stays(rule: Rule, rules: [Rule]) -> Bool {
  rules.has(rule)
    or (not rule.exceptions.is_empty() and any wider in rules { is_inside(rule, wider) })
}
