// How much evidence a rule needs before it may reach configurations that nobody has tested.
import ./caution {
  bear_out, has_both_series, have_three, is_backed, takes_all_firmware, was_confirmed,
}
import ./config { Config }
import ./rule { Rule }

// Two models that share a panel may be a coincidence.
const needed_per_open_field = 3
const needed_per_exception = 3

// A field may be open only if the workaround has helped across several of its values, and each open
// field needs several confirmed configurations more. So does each exception of a joined rule.
pub fn is_supported(rule: Rule, confirmed: [Config], exception_count: Size = 0) -> Bool {
  claim if result { is_backed(rule, confirmed) }

  Rule { hardware, firmware, .. } = rule
  if not hardware.has_own_firmware()
      and (hardware.panel is none or firmware.first != firmware.last) {
    return false
  }

  matched = Set.of(confirmed.filter(config => rule.matches(config))).into_list()
  needed = needed_per_open_field * rule.open_field_count() + needed_per_exception * exception_count
  is_enough = matched.size >= max(1, needed)
    and (hardware.model is not none or varies(matched, config => config.model))
    and (hardware.panel is not none or varies(matched, config => config.panel))
    and (hardware.board is not none or varies(matched, config => config.board))
    and (not firmware.is_open() or varies(matched, config => config.firmware))
  prove every config in matched { confirmed.has(config) }
  prove if is_enough { bear_out(matched, rule) }
  is_enough
}

fn varies<T: Key + Copy>(configs: [Config], field: fn(Config) -> T) -> Bool {
  claim if result { have_three(configs, field) }

  values = Set.of(configs.map(field))

  // The first three values are the ones that differ.
  prove if values.size >= 3 {
    values.has(values.key_at(0)) and values.has(values.key_at(1)) and values.has(values.key_at(2))
  }

  values.size >= needed_per_open_field
}

// What a rule needs if it's to be proposed whatever has shipped.
pub spec fn stands_alone(rule: Rule, confirmed: [Config]) -> Bool {
  is_backed(rule, confirmed) and has_confirmed_ends(rule, confirmed)
}

pub proof fn stands_among_more(rule: Rule, some_of: [Config], confirmed: [Config]) {
  about stands_alone(rule, some_of), stands_alone(rule, confirmed)
  claim if stands_alone(rule, some_of) and every config in some_of { confirmed.has(config) } {
    stands_alone(rule, confirmed)
  }
}

pub spec fn has_confirmed_ends(rule: Rule, confirmed: [Config]) -> Bool {
  takes_all_firmware(rule)
    or (was_confirmed(rule.hardware, rule.firmware.first, confirmed)
      and was_confirmed(rule.hardware, rule.firmware.last, confirmed)
      and not has_both_series(rule.firmware))
}
