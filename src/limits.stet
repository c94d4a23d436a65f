// Where no rule may go that's new, stretched or joined.
import ./config { Config }
import ./rule { Region, Rule, applies, cells_of, is_in }

pub data Limits {
  blocked: List<Config>,  // those with harm, or with no effect and no shipped rule
  closed: List<Closed> = [],
}

// A shipped exception as it was written, and the part of it that's in its rule's cells.
pub data Closed { exception: Region, overlap: Region }

pub spec fn forbids(limits: Limits, config: Config) -> Bool {
  limits.blocked.has(config) or shuts_out(limits.closed, config)
}

pub spec fn is_within(rule: Rule, limits: Limits) -> Bool {
  every config: Config { not (applies(rule, config) and forbids(limits, config)) }
}

pub fn Limits.allow(self, rule: Rule) -> Bool {
  claim if result { is_within(rule, self) }

  rule.avoids(@blocked) and not @closed.any(entry => rule.reaches_into(entry.overlap))
}

// The shipped exceptions that keep nothing confirmed out of their rules.
pub fn closed_in(shipped: [Rule], confirmed: [Config]) -> List<Closed> {
  claim every config in confirmed { not shuts_out(result, config) }
  claim every rule in shipped {
    every exception in rule.exceptions { is_accounted_for(rule, exception, confirmed, result) }
  }

  var found = List<Closed>()
  for rule in shipped {
    for exception in rule.exceptions {
      overlap = rule.overlap(exception) else continue
      if not confirmed.any(config => overlap.has(config)) {
        found.push(Closed { exception, overlap })
      }
    }
  }

  found
}

spec fn shuts_out(closed: [Closed], config: Config) -> Bool {
  any entry in closed { is_in(entry.overlap, config) }
}

pub spec fn keeps_out(rule: Rule, exception: Region, config: Config) -> Bool {
  is_in(cells_of(rule), config) and is_in(exception, config)
}

// Either the exception is open, or all that it keeps out is shut out.
spec fn is_accounted_for(
  rule: Rule,
  exception: Region,
  confirmed: [Config],
  closed: [Closed],
) -> Bool {
  (any config in confirmed { keeps_out(rule, exception, config) }) or every config: Config {
    not keeps_out(rule, exception, config) or shuts_out(closed, config)
  }
}
