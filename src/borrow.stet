// Chooses the untested configurations whose reports would matter most.
import ./config { Config, Revision }
import ./proposal { Plan }
import ./rule { Pattern, treats }

// From the most urgent to the least. A neighbor differs in exactly one of the four fields.
pub table Reason | words: Str {
  near_harm      | "gets it, but a neighbor was harmed"
  newly_on       | "would get it for the first time"
  newly_off      | "would lose it"
  on_boundary    | "has helped and harmed neighbors"
  near_help      | "could widen a rule"
  still_on       | "gets it, and was never tested"
}

// With `needs_flashing`, the hardware is known, but hasn't been seen with this firmware.
pub data Suggestion { config: Config, reason: Reason, needs_flashing: Bool }

// Returns the best first. One laptop can be flashed with any revision, so each is suggested once.
pub fn suggest(plan: Plan, known: [Config], limit: Int) -> List<Suggestion> {
  helped = neighbor_counts(plan.findings.confirmed())
  harmed = neighbor_counts(plan.findings.harmed.keys())
  seen = Set.of(known)

  var ranked = List<(Suggestion, Int)>()
  for config in known + reflashed(known).filter(other => not seen.has(other)) {
    if plan.findings.is_tested(config) { continue }
    helped_nearby = count_neighbors(helped, config)
    harmed_nearby = count_neighbors(harmed, config)
    reason = reason_for(
      treats(plan.shipped, config),
      treats(plan.rules, config),
      helped_nearby > 0,
      harmed_nearby > 0,
    ) else continue
    suggestion = Suggestion { config, reason, needs_flashing: not seen.has(config) }
    ranked.push((suggestion, helped_nearby + harmed_nearby))
  }

  ranked.sort_by(
    ((suggestion, nearby)) => (Int(suggestion.reason), suggestion.needs_flashing, -nearby)
  )

  var chosen = List<Suggestion>(), borrowed = Set<Pattern>()
  for (suggestion, _) in ranked {
    if chosen.size == limit { break }
    if borrowed.add(Pattern.only(suggestion.config)) { chosen.push(suggestion) }
  }

  chosen
}

table reason_for(was_on: Bool, is_on: Bool, near_help: Bool, near_harm: Bool) -> Reason? {
  _     | true  | _    | true => :near_harm
  false | true  | _    | _    => :newly_on
  true  | true  | _    | _    => :still_on
  true  | false | _    | _    => :newly_off
  _     | _     | true | true => :on_boundary
  _     | _     | true | _    => :near_help
  _     | _     | _    | _    => none
}

// Each known laptop with the revisions just before and after its own, among those that have been
// seen on its model and board.
fn reflashed(known: [Config]) -> List<Config> {
  var found = Set<Config>()
  for _, family in known.group_by(config => (config.model, config.board)) {
    revisions = Set.of(family.map(config => config.firmware)).keys().sorted()
    for config in family {
      at = revisions.partition_point(revision => revision < config.firmware)
      for firmware in [at - 1, at + 1].filter_map(index => revisions.get(index)) {
        found.add(Config { ..config, firmware })
      }
    }
  }

  found.keys().sorted()
}

// A configuration with one field left out, which it shares with its neighbors in that field.
type Outline = (Pattern, Revision?)

fn outlines(config: Config) -> List<Outline> {
  hardware = Pattern.only(config)
  [
    (Pattern { ..hardware, model: none }, config.firmware),
    (Pattern { ..hardware, panel: none }, config.firmware),
    (Pattern { ..hardware, board: none }, config.firmware),
    (hardware, none),
  ]
}

fn neighbor_counts(configs: [Config]) -> Map<Outline, Int> {
  var counts = Map<Outline, Int>()
  for config in configs {
    for outline in outlines(config) { counts.increment(outline) }
  }

  counts
}

fn count_neighbors(counts: Map<Outline, Int>, config: Config) -> Int {
  outlines(config).sum(outline => counts.get(outline) else 0)
}
