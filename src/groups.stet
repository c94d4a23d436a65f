// Sorts the evidence by the hardware that a new or a joined rule could have.
import ./config { Config }
import ./rule { Hardware }

// The members and the barriers are the confirmed and the blocked configurations with this hardware,
// in order of firmware.
pub data Group { hardware: Hardware, members: List<Config>, barriers: List<Config> }

// Returns the groups that have a member, and name some hardware.
pub fn groups_of(confirmed: [Config], blocked: [Config]) -> List<Group> {
  claim every group in result { has_its_members(group, confirmed) }

  var barriers = by_hardware(blocked), groups = List<Group>()
  for hardware, members in take by_hardware(confirmed) {
    groups.push(Group { hardware, members, barriers: barriers.swap_remove(hardware) else [] })
  }

  groups
}

spec fn has_its_members(group: Group, confirmed: [Config]) -> Bool {
  not group.members.is_empty()
    and (every config in group.members { confirmed.has(config) and group.hardware.matches(config) })
    and every config in confirmed {
      not group.hardware.matches(config) or group.members.has(config)
    }
}

// Lists each configuration under all the hardware that matches it, in order of firmware.
fn by_hardware(configs: [Config]) -> Map<Hardware, List<Config>> {
  claim are_groups_of(result, configs)
  claim every hardware, members in result {
    every config in configs { not hardware.matches(config) or members.has(config) }
  }

  var groups = Map<Hardware, List<Config>>()
  in_order = configs.sorted_by(config => config.firmware)
  for at, config in in_order {
    invariant are_groups_of(groups, configs)
    invariant every done in in_order[..at] { is_filed(groups, done) }

    matching = Hardware.all_for(config)
    for count, hardware in matching {
      invariant are_groups_of(groups, configs)
      invariant every done in in_order[..at] { is_filed(groups, done) }
      invariant every done in matching[..count] { is_under(groups, done, config) }

      groups.get_or_insert(hardware, []).push(config)
    }
  }

  prove every config in configs { in_order.has(config) and is_filed(groups, config) }
  groups
}

spec fn is_filed(groups: Map<Hardware, List<Config>>, config: Config) -> Bool {
  every hardware: Hardware {
    not (hardware.matches(config) and hardware.open_field_count() < 3)
      or is_under(groups, hardware, config)
  }
}

spec fn is_under(groups: Map<Hardware, List<Config>>, hardware: Hardware, config: Config) -> Bool {
  groups.get(hardware) is some(members) and members.has(config)
}

spec fn are_groups_of(groups: Map<Hardware, List<Config>>, configs: [Config]) -> Bool {
  every hardware, members in groups {
    not members.is_empty()
      and hardware.open_field_count() < 3
      and every config in members { configs.has(config) and hardware.matches(config) }
  }
}
