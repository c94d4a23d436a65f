// Where no rule may go that's new, stretched or joined, and the closed exceptions that it has to
// carry. handover.stet says why that keeps them closed.
import ./config { Config }
import ./handover { carries, carries_what_it_replaces, is_open_or_listed }
import ./rule { Region, Rule, Span, applies, cells_of, is_in, is_no_wider }

pub data Limits {
  blocked: List<Config>,  // those with harm, or with no effect and no shipped rule
  closed: List<Closed> = [],
}

// A shipped exception as it was written, and the part of it that's in its rule's cells.
pub type Closed { pub readonly exception: Region, pub readonly overlap: Region }
  claim is_no_wider(@overlap, @exception)

// The shipped exceptions that keep nothing confirmed out of their rules.
pub fn closed_in(shipped: [Rule], confirmed: [Config]) -> List<Closed> {
  claim every config in confirmed { not shuts_out(result, config) }
  claim every rule in shipped {
    every exception in rule.exceptions { is_open_or_listed(rule, exception, confirmed, result) }
  }

  var found = List<Closed>()
  for rule in shipped {
    for exception in rule.exceptions {
      overlap = rule.overlap(exception) else continue
      if not rule.opens(exception, confirmed) { found.push(Closed { exception, overlap }) }
    }
  }

  found
}

pub spec fn shuts_out(closed: [Closed], config: Config) -> Bool {
  any entry in closed { is_in(entry.overlap, config) }
}

pub spec fn forbids(limits: Limits, config: Config) -> Bool {
  limits.blocked.has(config) or shuts_out(limits.closed, config)
}

pub spec fn is_within(rule: Rule, limits: Limits) -> Bool {
  every config: Config { not (applies(rule, config) and forbids(limits, config)) }
}

pub fn Limits.allow(self, rule: Rule) -> Bool {
  claim if result { is_within(rule, self) }

  rule.avoids(@blocked) and not @closed.any(entry => rule.reaches_into(entry.overlap))
}

// Whether the wider rule carries each closed exception of the rules that it would replace.
pub fn Limits.let_replace(self, wider: Rule, rules: [Rule], confirmed: [Config]) -> Bool {
  claim if result { carries_what_it_replaces(wider, rules, self, confirmed) }

  replaced = rules.filter(rule => rule.has_exceptions() and wider.includes(rule))
  if replaced.is_empty() { return true }

  nearby = confirmed.filter(config => wider.hardware.matches(config))
  @closed.all(entry => {
    not replaced.any(rule => entry.is_carried_by(rule, nearby))
      or entry.is_carried_by(wider, nearby)
  })
}

fn Closed.is_carried_by(self, rule: Rule, confirmed: [Config]) -> Bool {
  claim result == carries(rule, self, confirmed)

  rule.cells().includes(@overlap)
    and (rule.exceptions.has(@overlap)
      or (rule.exceptions.has(@exception) and not rule.opens(@exception, confirmed)))
}

// The form in which a wider rule carries it: as it was written, unless that would be open there.
pub fn Closed.form_in(self, wider: Rule, confirmed: [Config]) -> Region {
  if wider.opens(@exception, confirmed) { @overlap } else { @exception }
}

// Gives a rule more firmware, with each of its closed exceptions in the form that stays closed.
// Returns none if that isn't allowed.
pub fn Limits.stretch(self, rule: Rule, firmware: Span, confirmed: [Config]) -> Rule? {
  claim if result is some(wider) {
    is_within(wider, self)
      and cells_of(wider) == Region { hardware: rule.hardware, firmware }
      and every exception in wider.exceptions {
        any earlier in rule.exceptions { is_no_wider(exception, earlier) }
      }
  }

  // Many end here, before the search of what's confirmed. An overlap could only let more in.
  as_written = Rule { ..rule, firmware }
  if not @allow(as_written) { return none }
  if not rule.has_exceptions() { return as_written }

  kept_out = confirmed.filter(config => rule.hardware.matches(config) and rule.excepts(config))
  wider = as_written.with_exceptions(
    rule.exceptions.flat_map(exception => @forms_of(exception, rule, as_written, kept_out))
  )
  if wider == as_written or @allow(wider) { wider } else { none }
}

// The forms in which the wider rule carries one of the rule's exceptions. Several shipped rules may
// have the same exception, each with an overlap of its own. `kept_out` has the confirmed
// configurations that the rule's exceptions match, since only those can open one.
fn Limits.forms_of(
  self,
  exception: Region,
  rule: Rule,
  wider: Rule,
  kept_out: [Config],
) -> List<Region> {
  claim every form in result { is_no_wider(form, exception) }

  entries = @closed.filter(
    entry => entry.exception == exception and wider.overlap(entry.overlap) is not none
  )

  // An exception that's open, was just gained or had no overlap with these cells has nothing closed
  // to protect here. Any entries are then another rule's, and trimming the exception to their
  // overlaps would let in what it keeps out of this one.
  has_shipped = entries.any(entry => rule.cells().includes(entry.overlap))
  if not has_shipped or rule.opens(exception, kept_out) { return [exception] }

  entries.map(entry => entry.form_in(wider, kept_out))
}
