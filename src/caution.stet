// What it means for a rule to have enough evidence, as step 4 in README.md says. Only claims use
// this. It shares no code or numbers with the widening, so that one slip can't change both.
import ./config { Config, Revision }
import ./rule { Hardware, Region, Rule, Span, applies, cells_of, is_in, is_inside, is_no_wider }

// A rule either stays inside one that has shipped, or goes no further than the evidence.
pub spec fn is_cautious(rule: Rule, confirmed: [Config], shipped: [Rule]) -> Bool {
  (any earlier in shipped { is_inside(rule, earlier) })
    or (is_backed(rule, confirmed)
      and has_known_ends(rule, confirmed, shipped)
      and keeps_to_series(rule, shipped))
}

pub spec fn is_backed(rule: Rule, confirmed: [Config]) -> Bool {
  any witnesses: List<Config> {
    (every config in witnesses { confirmed.has(config) }) and bear_out(witnesses, rule)
  }
}

// Whether these configurations, if they're confirmed, are enough for the rule's shape.
pub spec fn bear_out(witnesses: [Config], rule: Rule) -> Bool {
  Hardware { model, panel, board } = rule.hardware
  Span { first, last } = rule.firmware
  is_firmware_open = first is none or last is none
  stars = Int(model is none) + Int(panel is none) + Int(board is none) + Int(is_firmware_open)

  (model is not none or board is not none or (panel is not none and first == last))
    and (every config in witnesses { applies(rule, config) })
    and witnesses.all_distinct(config => config)
    and witnesses.size >= max(1, 3 * stars)
    and (model is not none or have_three(witnesses, config => config.model))
    and (panel is not none or have_three(witnesses, config => config.panel))
    and (board is not none or have_three(witnesses, config => config.board))
    and (not is_firmware_open or have_three(witnesses, config => config.firmware))
}

// Whether the field has three different values among them.
pub spec fn have_three<T: Exact + Equal>(configs: [Config], field: fn(Config) -> T) -> Bool {
  any a in configs {
    any b in configs {
      any c in configs {
        field(a) != field(b) and field(a) != field(c) and field(b) != field(c)
      }
    }
  }
}

// Each end of the firmware was confirmed on the rule's hardware, or goes no further than a shipped
// rule for that hardware does. Only a rule that names just a panel may take in all firmware.
pub spec fn has_known_ends(rule: Rule, confirmed: [Config], shipped: [Rule]) -> Bool {
  Rule { hardware, firmware, .. } = rule
  is_first_known = was_confirmed(hardware, firmware.first, confirmed)
    or any earlier in shipped { starts_within(rule, earlier) }
  is_last_known = was_confirmed(hardware, firmware.last, confirmed)
    or any earlier in shipped { ends_within(rule, earlier) }

  (is_first_known and is_last_known) or takes_all_firmware(rule)
}

spec fn starts_within(rule: Rule, earlier: Rule) -> Bool {
  firmware = Span { ..earlier.firmware, last: none }
  is_no_wider(cells_of(rule), Region { hardware: earlier.hardware, firmware })
}

spec fn ends_within(rule: Rule, earlier: Rule) -> Bool {
  firmware = Span { ..earlier.firmware, first: none }
  is_no_wider(cells_of(rule), Region { hardware: earlier.hardware, firmware })
}

pub spec fn was_confirmed(hardware: Hardware, end: Revision?, confirmed: [Config]) -> Bool {
  any config in confirmed {
    end == config.firmware
      and is_in(Region { hardware, firmware: Span { first: end, last: end } }, config)
  }
}

pub spec fn takes_all_firmware(rule: Rule) -> Bool {
  rule.hardware.model is none
    and rule.hardware.board is none
    and rule.firmware.first is none
    and rule.firmware.last is none
}

// A range has both series of firmware only where a shipped rule for that hardware has.
pub spec fn keeps_to_series(rule: Rule, shipped: [Rule]) -> Bool {
  takes_all_firmware(rule)
    or not has_both_series(rule.firmware)
    or any earlier in shipped { has_both_series_for(earlier, rule.hardware) }
}

pub spec fn has_both_series(span: Span) -> Bool {
  (span.first is not some(first) or first.series() == :numbered)
    and (span.last is not some(last) or last.series() == :other)
}

pub spec fn has_both_series_for(earlier: Rule, hardware: Hardware) -> Bool {
  has_both_series(earlier.firmware)
    and is_no_wider(Region { hardware, firmware: earlier.firmware }, cells_of(earlier))
}

// A rule that's cautious beside the parts of the shipped rules is cautious beside the whole ones.
pub proof fn holds_for_wider(rule: Rule, confirmed: [Config], parts: [Rule], shipped: [Rule]) {
  require is_cautious(rule, confirmed, parts)
  require every part in parts {
    any whole in shipped { is_inside(part, whole) }
  }

  claim is_cautious(rule, confirmed, shipped)
}

proof fn start_holds_for_wider(rule: Rule, part: Rule, whole: Rule) {
  about starts_within(rule, part), is_inside(part, whole)
  claim if starts_within(rule, part) and is_inside(part, whole) { starts_within(rule, whole) }
}

proof fn end_holds_for_wider(rule: Rule, part: Rule, whole: Rule) {
  about ends_within(rule, part), is_inside(part, whole)
  claim if ends_within(rule, part) and is_inside(part, whole) { ends_within(rule, whole) }
}

proof fn both_series_hold_for_wider(hardware: Hardware, part: Rule, whole: Rule) {
  about has_both_series_for(part, hardware), is_inside(part, whole)
  claim if has_both_series_for(part, hardware) and is_inside(part, whole) {
    has_both_series_for(whole, hardware)
  }
}

pub proof fn matches_both_series(rule: Rule, one: Config, other: Config) {
  require one.firmware.series() == :numbered and other.firmware.series() == :other
  claim if applies(rule, one) and applies(rule, other) { has_both_series(rule.firmware) }
}

pub proof fn witnesses_back(witnesses: [Config], rule: Rule, confirmed: [Config]) {
  require bear_out(witnesses, rule), every config in witnesses { confirmed.has(config) }
  claim is_backed(rule, confirmed)
}
