// Finds the configurations that a rule matches, without trying all of them.
import ./config { Config }
import ./rule { Hardware, Rule }

pub type Catalog {
  pub readonly configs: List<Config>,
  by_hardware: Map<Hardware, List<Int>>,  // positions in `configs`, in order of firmware
}

pub fn Catalog.of(take configs: List<Config>) -> Catalog {
  everything = List.filled_by(configs.size, at => at).sorted_by(at => configs[at].firmware)
  var by_hardware = Map<Hardware, List<Int>>()
  for at in everything {
    for hardware in Hardware.all_for(configs[at]) {
      by_hardware.get_or_insert(hardware, []).push(at)
    }
  }

  by_hardware[Hardware { model: none, panel: none, board: none }] = everything
  Catalog { configs, by_hardware }
}

// Returns how many of the rules match each configuration, in the order of `configs`.
pub fn Catalog.match_counts(self, rules: [Rule]) -> List<Int> {
  var repeats = Map<Rule, Int>()
  for rule in rules { repeats.increment(rule) }

  var counts = List.filled(@configs.size, 0)
  for rule, times in repeats {
    positions = @by_hardware.get(rule.hardware) else continue
    start = positions.partition_point(at => {
      rule.firmware.first is some(first) and @configs[at].firmware < first
    })

    for at in positions[start..] {
      if not rule.firmware.has(@configs[at].firmware) { break }
      if not rule.excepts(@configs[at]) { counts[at] += times }
    }
  }

  counts
}
