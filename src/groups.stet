// Sorts the evidence by the hardware that a new or a joined rule could have.
import ./config { Config }
import ./rule { Pattern }

// The members and the barriers are the confirmed and the blocked configurations with this hardware,
// in order of firmware.
pub data Group { hardware: Pattern, members: List<Config>, barriers: List<Config> }

// Returns a group for each hardware that names something, and matches something confirmed.
pub fn groups_of(confirmed: [Config], blocked: [Config]) -> List<Group> {
  claim every group in result { has_its_members(group, confirmed) }

  var barriers = by_pattern(blocked), groups = List<Group>()
  for hardware, members in take by_pattern(confirmed) {
    groups.push(Group { hardware, members, barriers: barriers.swap_remove(hardware) else [] })
  }

  groups
}

spec fn has_its_members(group: Group, confirmed: [Config]) -> Bool {
  not group.members.is_empty()
    and (every config in group.members { confirmed.has(config) and group.hardware.matches(config) })
    and every config in confirmed {
      not group.hardware.matches(config) or group.members.has(config)
    }
}

// Lists each configuration under every pattern that matches it, in order of firmware.
fn by_pattern(configs: [Config]) -> Map<Pattern, List<Config>> {
  claim are_groups_of(result, configs)
  claim every pattern, members in result {
    every config in configs { not pattern.matches(config) or members.has(config) }
  }

  var groups = Map<Pattern, List<Config>>()
  in_order = configs.sorted_by(config => config.firmware)
  for at, config in in_order {
    invariant are_groups_of(groups, configs)
    invariant every done in in_order[..at] { is_filed(groups, done) }

    patterns = Pattern.all_for(config)
    for count, pattern in patterns {
      invariant are_groups_of(groups, configs)
      invariant every done in in_order[..at] { is_filed(groups, done) }
      invariant every done in patterns[..count] { is_under(groups, done, config) }

      groups.get_or_insert(pattern, []).push(config)
    }
  }

  prove every config in configs { in_order.has(config) and is_filed(groups, config) }
  groups
}

spec fn is_filed(groups: Map<Pattern, List<Config>>, config: Config) -> Bool {
  every pattern: Pattern {
    not (pattern.matches(config) and pattern.open_field_count() < 3)
      or is_under(groups, pattern, config)
  }
}

spec fn is_under(groups: Map<Pattern, List<Config>>, pattern: Pattern, config: Config) -> Bool {
  groups.get(pattern) is some(members) and members.has(config)
}

spec fn are_groups_of(groups: Map<Pattern, List<Config>>, configs: [Config]) -> Bool {
  every pattern, members in groups {
    not members.is_empty()
      and pattern.open_field_count() < 3
      and every config in members { configs.has(config) and pattern.matches(config) }
  }
}
