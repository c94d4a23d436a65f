// Chooses the untested configurations whose reports would matter most.
import ./catalog { Catalog }
import ./config { Config }
import ./proposal { Plan }
import ./rule { Hardware, Rule, Span }

// From the most urgent to the least. A neighbor differs in exactly one of the four fields.
pub table Reason | words: Str {
  near_harm      | "gets it, but a neighbor was harmed"
  newly_on       | "would get it for the first time"
  newly_off      | "would lose it"
  on_boundary    | "has helped and harmed neighbors"
  near_help      | "could widen a rule"
  still_on       | "gets it, and was never tested"
}

// With `needs_flashing`, the hardware is known, but hasn't been seen with this firmware.
pub data Suggestion { config: Config, reason: Reason, needs_flashing: Bool }

// All that could be borrowed, which is the same for every workaround. The known configurations come
// first, and then those that need flashing.
pub type Stock { catalog: Catalog, known_count: Int }

pub fn Stock.of(known: [Config]) -> Stock {
  seen = Set.of(known)
  configs = known + reflashed(known).filter(other => not seen.has(other))
  Stock { catalog: Catalog.of(configs), known_count: known.size }
}

// Returns the best first. One laptop can be flashed with any revision, so each is suggested once.
pub fn suggest(plan: Plan, stock: Stock, limit: Int) -> List<Suggestion> {
  catalog = stock.catalog
  shipped = catalog.match_counts(plan.shipped)
  proposed = catalog.match_counts(plan.rules)
  helped = catalog.match_counts(neighborhoods(plan.findings.confirmed()))
  harmed = catalog.match_counts(neighborhoods(plan.findings.harmed.keys()))

  var ranked = List<(Int, Reason)>()
  for at in 0..catalog.configs.size {
    reason =
      reason_for(shipped[at] > 0, proposed[at] > 0, helped[at] > 0, harmed[at] > 0) else continue
    ranked.push((at, reason))
  }

  ranked.sort_by(((at, reason)) => (Int(reason), at >= stock.known_count, -helped[at] - harmed[at]))

  var chosen = List<Suggestion>(), borrowed = Set<Hardware>()
  for (at, reason) in ranked {
    if chosen.size == limit { break }
    config = catalog.configs[at]
    if not plan.findings.is_tested(config) and borrowed.add(Hardware.only(config)) {
      chosen.push(Suggestion { config, reason, needs_flashing: at >= stock.known_count })
    }
  }

  chosen
}

table reason_for(was_on: Bool, is_on: Bool, near_help: Bool, near_harm: Bool) -> Reason? {
  _     | true  | _    | true => :near_harm
  false | true  | _    | _    => :newly_on
  true  | true  | _    | _    => :still_on
  true  | false | _    | _    => :newly_off
  _     | _     | true | true => :on_boundary
  _     | _     | true | _    => :near_help
  _     | _     | _    | _    => none
}

// Each known laptop with the revisions just before and after its own, among those that have been
// seen on its model and board.
fn reflashed(known: [Config]) -> List<Config> {
  var found = Set<Config>()
  for _, family in known.group_by(config => (config.model, config.board)) {
    revisions = Set.of(family.map(config => config.firmware)).keys().sorted()
    for config in family {
      at = revisions.partition_point(revision => revision < config.firmware)
      for firmware in [at - 1, at + 1].filter_map(index => revisions.get(index)) {
        found.add(Config { ..config, firmware })
      }
    }
  }

  found.keys().sorted()
}

// For each configuration and each field, the rule that matches its neighbors in that field.
fn neighborhoods(configs: [Config]) -> List<Rule> {
  configs.flat_map(config => {
    Rule { hardware, firmware, .. } = Rule.exactly(config)
    [
      Rule { hardware: Hardware { ..hardware, model: none }, firmware },
      Rule { hardware: Hardware { ..hardware, panel: none }, firmware },
      Rule { hardware: Hardware { ..hardware, board: none }, firmware },
      Rule { hardware, firmware: Span.all() },
    ]
  })
}
