// Chooses the exceptions that keep some configurations out of a rule.
import ./config { Config }
import ./rule { Hardware, Region, Rule, Span, cells_of, is_closed, is_inside, is_no_wider }

// Returns the rule with exceptions for what it matches of `unwanted`, or none if one of them would
// take all of it. No configuration may be both unwanted and confirmed.
pub fn keep_out(rule: Rule, unwanted: [Config], confirmed: [Config]) -> Rule? {
  claim if result is some(narrower) {
    is_inside(narrower, rule) and cells_of(narrower) == cells_of(rule)
  }

  claim if result is some(narrower) {
    every exception in rule.exceptions {
      not is_closed(rule, exception, confirmed) or narrower.exceptions.has(exception)
    }
  }

  matched = unwanted.filter(config => rule.matches(config))
  nearby = confirmed.filter(config => rule.hardware.matches(config))
  chosen = choose(safe_exclusions(rule, matched, nearby), Set.of(matched))
  if chosen.any(exception => exception.includes(rule.cells())) { return none }

  // A closed exception stays even inside another, since help elsewhere could open the outer one.
  closed = rule.exceptions.filter(exception => not rule.opens(exception, nearby))
  narrower = rule.with_exceptions(closed + outermost(rule.exceptions + chosen))
  prove every exception in rule.exceptions {
    any outer in narrower.exceptions { is_no_wider(exception, outer) }
  }

  narrower
}

// Of two exceptions that keep out as many, the earlier kind is chosen.
type Kind = board | model | panel | hardware | run

// An exception, and the unwanted configurations that it would keep out.
type Exclusion { exception: Region, kept_out: List<Config> }

// Returns those that take nothing confirmed from the rule, by kind and then in table order.
fn safe_exclusions(rule: Rule, unwanted: [Config], confirmed: [Config]) -> List<Exclusion> {
  needed = confirmed.filter(config => rule.matches(config))
  Kind.all.flat_map(kind => {
    found = if kind == :run { runs(unwanted, confirmed) } else { names(kind, unwanted, needed) }
    found.sorted_by(exclusion => exclusion.exception.sort_key())
  })
}

fn Kind.hardware_for(self, config: Config) -> Hardware {
  match self {
    :board => Hardware { model: none, panel: none, board: config.board }
    :model => Hardware { model: config.model, panel: none, board: none }
    :panel => Hardware { model: none, panel: config.panel, board: none }
    :hardware | :run => Hardware.only(config)
  }
}

// The exclusions of a kind that only names hardware.
fn names(kind: Kind, unwanted: [Config], needed: [Config]) -> List<Exclusion> {
  var groups = unwanted.group_by(config => kind.hardware_for(config))
  for config in needed { _ = groups.swap_remove(kind.hardware_for(config)) }
  groups.map((hardware, kept_out) => Exclusion {
    exception: Region { hardware, firmware: Span.all() },
    kept_out,
  })
}

// For each combination of hardware, the runs of unwanted revisions between its confirmed ones.
fn runs(unwanted: [Config], confirmed: [Config]) -> List<Exclusion> {
  confirmed_by_hardware = confirmed.group_by(config => Hardware.only(config))
  var found = List<Exclusion>()
  for hardware, members in unwanted.group_by(config => Hardware.only(config)) {
    breaks = (confirmed_by_hardware.get(hardware) else []).map(config => config.firmware).sorted()
    in_order = members.sorted_by(config => config.firmware)
    for run in in_order.chunks_by(config => breaks.partition_point(end => end < config.firmware)) {
      firmware = Span.around(run)
      found.push(Exclusion { exception: Region { hardware, firmware }, kept_out: run })
    }
  }

  found
}

// Again and again, takes the first of those that keep out the most that remain. An exclusion's
// count never rises, so one pass can take all that have the highest.
fn choose(exclusions: [Exclusion], take remaining: Set<Config>) -> List<Region> {
  var chosen = List<Region>()
  while exclusions.map(exclusion => exclusion.count_of(remaining)).max() is some(most)
      and most > 0 {
    for exclusion in exclusions {
      if exclusion.count_of(remaining) < most { continue }
      chosen.push(exclusion.exception)
      for config in exclusion.kept_out { _ = remaining.swap_remove(config) }
    }
  }

  chosen
}

fn Exclusion.count_of(self, remaining: Set<Config>) -> Int {
  @kept_out.count(config => remaining.has(config))
}

// Leaves out each exception that lies inside another.
fn outermost(exceptions: [Region]) -> List<Region> {
  claim every exception in exceptions {
    any outer in result { is_no_wider(exception, outer) }
  }

  var kept = List<Region>()
  for at, exception in exceptions {
    invariant every done in exceptions[..at] {
      any outer in kept { is_no_wider(done, outer) }
    }

    if kept.any(outer => outer.includes(exception)) { continue }
    kept.retain(inner => not exception.includes(inner))
    kept.push(exception)
  }

  kept
}
