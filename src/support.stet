// How much evidence a rule needs before it may reach configurations that nobody has tested.
import ./caution {
  bear_out, has_both_series, have_three, is_backed, takes_all_firmware, was_confirmed,
}
import ./config { Config }
import ./rule { Pattern, Rule, Span }

// Two models that share a panel may be a coincidence.
const needed_per_open_field = 3
const needed_per_exception = 3

// A field may be open only if the workaround has helped across several of its values, and each open
// field needs several confirmed configurations more. So does each exception of a joined rule.
pub fn is_supported(rule: Rule, confirmed: [Config], exception_count: Size = 0) -> Bool {
  claim if result { is_backed(rule, confirmed) }

  Rule { hardware, firmware, .. } = rule
  if not hardware.has_own_firmware()
      and (hardware.panel is none or firmware.first != firmware.last) {
    return false
  }

  matched = Set.of(confirmed.filter(config => rule.matches(config))).into_list()
  needed = needed_per_open_field * rule.open_field_count() + needed_per_exception * exception_count
  is_enough = matched.size >= max(1, needed)
    and (hardware.model is not none or varies(matched, config => config.model))
    and (hardware.panel is not none or varies(matched, config => config.panel))
    and (hardware.board is not none or varies(matched, config => config.board))
    and (not firmware.is_open() or varies(matched, config => config.firmware))
  prove every config in matched { confirmed.has(config) }
  prove if is_enough { bear_out(matched, rule) }
  is_enough
}

fn varies<T: Key + Copy>(configs: [Config], field: fn(Config) -> T) -> Bool {
  claim if result { have_three(configs, field) }

  values = Set.of(configs.map(field))

  // The first three values are the ones that differ.
  prove if values.size >= 3 {
    values.has(values.key_at(0)) and values.has(values.key_at(1)) and values.has(values.key_at(2))
  }

  values.size >= needed_per_open_field
}

// What a rule needs if it's to be proposed whatever has shipped.
pub spec fn stands_alone(rule: Rule, confirmed: [Config]) -> Bool {
  is_backed(rule, confirmed) and has_confirmed_ends(rule, confirmed)
}

pub proof fn stands_among_more(rule: Rule, some_of: [Config], confirmed: [Config]) {
  about stands_alone(rule, some_of), stands_alone(rule, confirmed)
  claim if stands_alone(rule, some_of) and every config in some_of { confirmed.has(config) } {
    stands_alone(rule, confirmed)
  }
}

spec fn has_confirmed_ends(rule: Rule, confirmed: [Config]) -> Bool {
  takes_all_firmware(rule)
    or (was_confirmed(rule.hardware, rule.firmware.first, confirmed)
      and was_confirmed(rule.hardware, rule.firmware.last, confirmed)
      and not has_both_series(rule.firmware))
}

pub spec fn all_stand_alone(found: Map<Pattern, List<Rule>>, confirmed: [Config]) -> Bool {
  every _, rules in found {
    every rule in rules { stands_alone(rule, confirmed) and not rule.has_exceptions() }
  }
}

// Returns the widest rules that the evidence supports for each pattern. They may overlap.
pub fn candidates(confirmed: [Config], blocked: [Config]) -> Map<Pattern, List<Rule>> {
  claim all_stand_alone(result, confirmed)

  blocked_by_pattern = by_pattern(blocked)
  var found = Map<Pattern, List<Rule>>()
  for hardware, members in by_pattern(confirmed) {
    invariant all_stand_alone(found, confirmed)

    barriers = if blocked_by_pattern.get(hardware) is some(configs) { configs[..] } else { [] }
    var rules = List<Rule>()
    for (firmware, matched) in spans(hardware, members, barriers) {
      invariant every rule in rules { stands_alone(rule, confirmed) and not rule.has_exceptions() }

      rule = Rule { hardware, firmware }
      if is_supported(rule, matched) {
        prove every config in matched { confirmed.has(config) and hardware.matches(config) }
        prove has_confirmed_ends(rule, confirmed)
        rules.push(rule)
      }
    }

    found[hardware] = rules
  }

  found
}

// Lists each configuration under every pattern that matches it, in order of firmware.
pub fn by_pattern(configs: [Config]) -> Map<Pattern, List<Config>> {
  claim are_groups_of(result, configs)
  claim every pattern, members in result {
    every config in configs { not pattern.matches(config) or members.has(config) }
  }

  var groups = Map<Pattern, List<Config>>()
  in_order = configs.sorted_by(config => config.firmware)
  for at, config in in_order {
    invariant are_groups_of(groups, configs)
    invariant every done in in_order[..at] { is_filed(groups, done) }

    patterns = Pattern.all_for(config)
    for count, pattern in patterns {
      invariant are_groups_of(groups, configs)
      invariant every done in in_order[..at] { is_filed(groups, done) }
      invariant every done in patterns[..count] { is_under(groups, done, config) }

      groups.get_or_insert(pattern, []).push(config)
    }
  }

  prove every config in configs { in_order.has(config) and is_filed(groups, config) }
  groups
}

spec fn is_filed(groups: Map<Pattern, List<Config>>, config: Config) -> Bool {
  every pattern: Pattern {
    not (pattern.matches(config) and pattern.open_field_count() < 3)
      or is_under(groups, pattern, config)
  }
}

spec fn is_under(groups: Map<Pattern, List<Config>>, pattern: Pattern, config: Config) -> Bool {
  groups.get(pattern) is some(members) and members.has(config)
}

spec fn are_groups_of(groups: Map<Pattern, List<Config>>, configs: [Config]) -> Bool {
  every pattern, members in groups {
    not members.is_empty()
      and pattern.open_field_count() < 3
      and every config in members { configs.has(config) and pattern.matches(config) }
  }
}

// Returns the spans of firmware that avoid the barriers, each with the members that are in it. One
// that has ends lies within a series.
fn spans(hardware: Pattern, members: [Config], barriers: [Config]) -> List<(Span, List<Config>)> {
  claim every run in result { is_run(Rule { hardware, firmware: run.0 }, run.1, members) }

  var runs = List<(Span, List<Config>)>()
  clear = members.filter(config => {
    barriers.get(count_before(barriers, config))?.firmware != config.firmware
  })

  if hardware.has_own_firmware() {
    for run in clear.chunks_by(
      config => (config.firmware.series(), count_before(barriers, config))
    ) {
      runs.push((Span { first: run[0].firmware, last: run[run.size - 1].firmware }, copy run))
    }
  } else {
    for run in clear.chunks_by(config => config.firmware) {
      runs.push((Span { first: run[0].firmware, last: run[0].firmware }, copy run))
    }

    if barriers.is_empty() { runs.push((Span { first: none, last: none }, clear)) }
  }

  runs
}

// The run is drawn from the members, and has the revision at each end of the rule, in one series.
spec fn is_run(rule: Rule, run: [Config], members: [Config]) -> Bool {
  (every config in run { members.has(config) })
    and (takes_all_firmware(rule)
      or (not has_both_series(rule.firmware)
        and (any config in run { rule.firmware.first == config.firmware })
        and any config in run { rule.firmware.last == config.firmware }))
}

fn count_before(barriers: [Config], config: Config) -> Int {
  barriers.partition_point(barrier => barrier.firmware < config.firmware)
}
