// Makes the new rules that the evidence supports, for widen.stet to choose from.
import ./caution { has_both_series, takes_all_firmware }
import ./config { Config }
import ./groups { Group, groups_of }
import ./rule { Hardware, Rule, Span }
import ./support { has_confirmed_ends, is_supported, stands_alone }

// Returns the widest rules that the evidence supports for each group, by its hardware. They may
// overlap.
pub fn candidates(confirmed: [Config], blocked: [Config]) -> Map<Hardware, List<Rule>> {
  claim all_stand_alone(result, confirmed)

  var found = Map<Hardware, List<Rule>>()
  for group in groups_of(confirmed, blocked) {
    invariant all_stand_alone(found, confirmed)

    hardware = group.hardware
    var rules = List<Rule>()
    for (firmware, matched) in spans(group) {
      invariant every rule in rules { stands_alone(rule, confirmed) and not rule.has_exceptions() }

      rule = Rule { hardware, firmware }
      if is_supported(rule, matched) {
        prove every config in matched { confirmed.has(config) and hardware.matches(config) }
        prove has_confirmed_ends(rule, confirmed)
        rules.push(rule)
      }
    }

    found[hardware] = rules
  }

  found
}

spec fn all_stand_alone(found: Map<Hardware, List<Rule>>, confirmed: [Config]) -> Bool {
  every _, rules in found {
    every rule in rules { stands_alone(rule, confirmed) and not rule.has_exceptions() }
  }
}

// Returns the spans of firmware that avoid the barriers, each with the members that are in it. One
// that has ends lies within a series.
fn spans(group: Group) -> List<(Span, List<Config>)> {
  claim every run in result {
    is_run(Rule { hardware: group.hardware, firmware: run.0 }, run.1, group.members)
  }

  Group { hardware, members, barriers } = group
  var runs = List<(Span, List<Config>)>()
  clear = members.filter(config => {
    barriers.get(count_before(barriers, config))?.firmware != config.firmware
  })

  if hardware.has_own_firmware() {
    for run in clear.chunks_by(
      config => (config.firmware.series(), count_before(barriers, config))
    ) {
      runs.push((Span { first: run[0].firmware, last: run[run.size - 1].firmware }, copy run))
    }
  } else {
    for run in clear.chunks_by(config => config.firmware) {
      runs.push((Span { first: run[0].firmware, last: run[0].firmware }, copy run))
    }

    if barriers.is_empty() { runs.push((Span.all(), clear)) }
  }

  runs
}

// The run is drawn from the members, and has the revision at each end of the rule, in one series.
spec fn is_run(rule: Rule, run: [Config], members: [Config]) -> Bool {
  (every config in run { members.has(config) })
    and (takes_all_firmware(rule)
      or (not has_both_series(rule.firmware)
        and (any config in run { rule.firmware.first == config.firmware })
        and any config in run { rule.firmware.last == config.firmware }))
}

fn count_before(barriers: [Config], config: Config) -> Int {
  barriers.partition_point(barrier => barrier.firmware < config.firmware)
}
