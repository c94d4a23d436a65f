// Chooses the exceptions that keep some configurations out of a rule.
import ./config { Config }
import ./rule { Pattern, Region, Rule, Span, is_inside }

// Returns the rule with exceptions for what it matches of `unwanted`, or none if one of them would
// take all of it. No configuration may be both unwanted and confirmed.
pub fn keep_out(rule: Rule, unwanted: [Config], confirmed: [Config]) -> Rule? {
  claim if result is some(narrower) { is_inside(narrower, rule) }

  matched = unwanted.filter(config => rule.matches(config))
  nearby = confirmed.filter(config => rule.hardware.matches(config))
  chosen = choose(offers(rule, matched, nearby), matched.size)
  if chosen.any(exception => exception.includes(rule.region())) { return none }
  Rule { ..rule, exceptions: outermost(rule.exceptions + chosen) }
}

// Of two exceptions that keep out as many, the earlier kind is chosen.
type Kind = board | model | panel | hardware | run

// An exception, and the positions of the unwanted configurations that it would keep out.
type Offer { exception: Region, kept_out: List<Int> }

// Returns those that take nothing confirmed from the rule, by kind and then in table order.
fn offers(rule: Rule, unwanted: [Config], confirmed: [Config]) -> List<Offer> {
  needed = confirmed.filter(config => rule.matches(config))
  Kind.all.flat_map(kind => {
    found = if kind == :run { runs(unwanted, confirmed) } else { names(kind, unwanted, needed) }
    found.sorted_by(offer => offer.exception.sort_key())
  })
}

fn Kind.pattern_for(self, config: Config) -> Pattern {
  match self {
    :board => Pattern { model: none, panel: none, board: config.board }
    :model => Pattern { model: config.model, panel: none, board: none }
    :panel => Pattern { model: none, panel: config.panel, board: none }
    :hardware | :run => Pattern.only(config)
  }
}

fn Kind.group(self, configs: [Config]) -> Map<Pattern, List<Int>> {
  var groups = Map<Pattern, List<Int>>()
  for at, config in configs { groups.get_or_insert(@pattern_for(config), []).push(at) }
  groups
}

// The offers of a kind that only names hardware.
fn names(kind: Kind, unwanted: [Config], needed: [Config]) -> List<Offer> {
  var groups = kind.group(unwanted)
  for config in needed { _ = groups.swap_remove(kind.pattern_for(config)) }
  groups.map((hardware, kept_out) => Offer {
    exception: Region { hardware, firmware: Span { first: none, last: none } },
    kept_out,
  })
}

// For each combination of hardware, the runs of unwanted revisions between its confirmed ones.
fn runs(unwanted: [Config], confirmed: [Config]) -> List<Offer> {
  confirmed_at = Kind.run.group(confirmed)
  var found = List<Offer>()
  for hardware, positions in Kind.run.group(unwanted) {
    breaks = (confirmed_at.get(hardware) else []).map(at => confirmed[at].firmware).sorted()
    in_order = positions.sorted_by(at => unwanted[at].firmware)
    for run in in_order.chunks_by(
      at => breaks.partition_point(end => end < unwanted[at].firmware)
    ) {
      firmware = Span.around(run.map(at => unwanted[at]))
      found.push(Offer { exception: Region { hardware, firmware }, kept_out: run })
    }
  }

  found
}

// Again and again, takes the first of the offers that keep out the most that remain. An offer's
// count never rises, so one pass can take all that have the highest.
fn choose(offers: [Offer], unwanted_count: Size) -> List<Region> {
  var remains = List.filled(unwanted_count, true), chosen = List<Region>()
  while offers.map(offer => offer.count_of(remains)).max() is some(most) and most > 0 {
    for offer in offers {
      if offer.count_of(remains) < most { continue }
      chosen.push(offer.exception)
      for at in offer.kept_out { remains[at] = false }
    }
  }

  chosen
}

fn Offer.count_of(self, remains: [Bool]) -> Int { @kept_out.count(at => remains[at]) }

// Leaves out each exception that lies inside another, and puts the rest in table order.
fn outermost(exceptions: [Region]) -> List<Region> {
  claim every exception in exceptions {
    any outer in result { outer.includes(exception) }
  }

  var kept = List<Region>()
  for exception in exceptions {
    if kept.any(outer => outer.includes(exception)) { continue }
    kept.retain(inner => not exception.includes(inner))
    kept.push(exception)
  }

  kept.sorted_by(exception => exception.sort_key())
}
