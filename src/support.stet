// How much evidence a rule needs before it may reach configurations that nobody has tested.
import ./config { Config }
import ./rule { Pattern, Rule, Span }

// Two models that share a panel may be a coincidence.
const needed_per_open_field = 3

// A field may be open only if the workaround has helped across several of its values, and each open
// field needs several confirmed configurations more.
pub fn is_supported(rule: Rule, confirmed: [Config]) -> Bool {
  Rule { hardware, firmware } = rule
  if firmware.first != firmware.last and not hardware.has_own_firmware() { return false }

  matched = confirmed.filter(config => rule.matches(config))
  matched.size >= needed_per_open_field * rule.open_field_count()
    and (hardware.model is not none or varies(matched.map(config => config.model)))
    and (hardware.panel is not none or varies(matched.map(config => config.panel)))
    and (hardware.board is not none or varies(matched.map(config => config.board)))
    and (not firmware.is_open() or varies(matched.map(config => config.firmware)))
}

fn varies<T: Key + Copy>(values: [T]) -> Bool { Set.of(values).size >= needed_per_open_field }

// Returns the widest rules that the evidence supports for each pattern. They may overlap.
pub fn candidates(confirmed: [Config], blocked: [Config]) -> Map<Pattern, List<Rule>> {
  blocked_by_pattern = by_pattern(blocked)
  var found = Map<Pattern, List<Rule>>()
  for hardware, members in by_pattern(confirmed) {
    barriers = if blocked_by_pattern.get(hardware) is some(configs) { configs[..] } else { [] }
    found[hardware] = spans(hardware, members, barriers).filter_map(((firmware, matched)) => {
      rule = Rule { hardware, firmware }
      if is_supported(rule, matched) { rule } else { none }
    })
  }

  found
}

// Lists each configuration under every pattern that matches it, in order of firmware.
fn by_pattern(configs: [Config]) -> Map<Pattern, List<Config>> {
  var groups = Map<Pattern, List<Config>>()
  for config in configs.sorted_by(each_config => each_config.firmware) {
    for pattern in Pattern.all_for(config) { groups.get_or_insert(pattern, []).push(config) }
  }

  groups
}

// Returns the spans of firmware that avoid the barriers, each with the members that are in it.
fn spans(hardware: Pattern, members: [Config], barriers: [Config]) -> List<(Span, List<Config>)> {
  var runs = List<(Span, List<Config>)>()
  clear = members.filter(config => {
    barriers.get(count_before(barriers, config))?.firmware != config.firmware
  })

  if hardware.has_own_firmware() {
    for run in clear.chunks_by(config => count_before(barriers, config)) {
      runs.push((Span { first: run[0].firmware, last: run[run.size - 1].firmware }, copy run))
    }
  } else {
    for run in clear.chunks_by(config => config.firmware) {
      runs.push((Span { first: run[0].firmware, last: run[0].firmware }, copy run))
    }

    if barriers.is_empty() { runs.push((Span { first: none, last: none }, clear)) }
  }

  runs
}

fn count_before(barriers: [Config], config: Config) -> Int {
  barriers.partition_point(barrier => barrier.firmware < config.firmware)
}
