// Shortens a list of rules, by replacing several with one that's wider and may have exceptions.
import ./config { Config }
import ./exclude
import ./groups { Group, groups_of }
import ./handover { are_still_carried, carries_all_in_its_cells }
import ./limits { Closed, Limits, forbids, is_within, shuts_out }
import ./rule { Hardware, Rule, Span, covers, is_writable }
import ./support { is_supported, stands_alone }
import ./widen

pub fn shorten(start: [Rule], confirmed: [Config], limits: Limits) -> List<Rule> {
  proved require every config in confirmed { not shuts_out(limits.closed, config) }
  claim are_still_carried(start, result, limits, confirmed)
  claim every config: Config { not covers(start, config) or covers(result, config) }
  claim every config: Config {
    not forbids(limits, config) or covers(start, config) or not covers(result, config)
  }

  claim every rule in result { start.has(rule) or stands_alone(rule, confirmed) }
  claim if is_writable(start) { is_writable(result) }

  offers = useful(candidates(confirmed, limits), start, limits)
  var savings = savings_of(offers, start)
  var rules = copy start
  while best(offers, savings, rules) is some(joined) {
    invariant are_still_carried(start, rules, limits, confirmed)

    prove carries_all_in_its_cells(joined, limits.closed, confirmed)
    for rule in rules {
      if joined.includes(rule) { adjust(edit savings, offers, rule, -length(rule)) }
    }

    adjust(edit savings, offers, joined, length(joined))
    widen.absorb(edit rules, joined)
  }

  rules
}

// What a rule adds to the count of rules plus exceptions.
fn length(rule: Rule) -> Int { 1 + rule.exceptions.size }

// Returns the joined rules that the evidence supports, which is at most one for each group.
fn candidates(confirmed: [Config], limits: Limits) -> List<Rule> {
  proved require every config in confirmed { not shuts_out(limits.closed, config) }
  claim every rule in result { stands_alone(rule, confirmed) }
  claim every rule in result { carries_all_in_its_cells(rule, limits.closed, confirmed) }

  groups_of(confirmed, limits.blocked).filter_map(group => joined_rule(group, limits.closed))
}

fn joined_rule(group: Group, closed: [Closed]) -> Rule? {
  proved require not group.members.is_empty()
  proved require every config in group.members {
    group.hardware.matches(config) and not shuts_out(closed, config)
  }

  claim if result is some(rule) { stands_alone(rule, group.members) }
  claim if result is some(rule) {
    rule.hardware == group.hardware and carries_all_in_its_cells(rule, closed, group.members)
  }

  Group { hardware, members, barriers } = group
  firmware = if hardware.has_own_firmware() { Span.around(members) } else { Span.all() }
  if firmware.first?.series() != firmware.last?.series() { return none }

  // Most groups end here, before the slower work of choosing exceptions.
  bare = Rule { hardware, firmware }
  if not is_supported(bare, members) { return none }

  exceptions = closed
    .filter(entry => bare.reaches_into(entry.overlap))
    .map(entry => entry.form_in(bare, members))
  rule = try exclude.keep_out(Rule { ..bare, exceptions }, barriers, members)
  if is_supported(rule, members, exception_count: rule.exceptions.size) { rule } else { none }
}

// Joined rules by their hardware, with the fewest * first and then in table order.
type Offers = Map<Hardware, Rule>

// How much each offer would shorten the table, in the same order.
type Savings = Map<Hardware, Int>

// Returns those that would save something. The others never will, since joining only lowers what's
// left to save.
fn useful(candidates: [Rule], rules: [Rule], limits: Limits) -> Offers {
  claim every _, rule in result { candidates.has(rule) and is_within(rule, limits) }

  in_order = candidates.sorted_by(rule => (rule.open_field_count(), rule.cells().sort_key()))
  var offers = Map.of(in_order, rule => (rule.hardware, rule))
  savings = savings_of(offers, rules)

  // Choosing exceptions only suggests. A joined rule has to pass the same test as a new one.
  offers.retain(
    (hardware, rule) => savings.get(hardware) is some(amount) and amount > 0 and limits.allow(rule)
  )
  offers
}

// Returns the first of those that save the most.
fn best(offers: Offers, savings: Savings, rules: [Rule]) -> Rule? {
  claim if result is some(rule) {
    rule.has_room_in(rules) and any _, offer in offers { offer == rule }
  }

  var chosen: Rule? = none, most = 0
  for hardware, amount in savings {
    if amount > most and offers.get(hardware) is some(offer) and offer.has_room_in(rules) {
      chosen = offer
      most = amount
    }
  }

  chosen
}

fn savings_of(offers: Offers, rules: [Rule]) -> Savings {
  var savings = Map.of_pairs(offers.map((hardware, offer) => (hardware, -length(offer))))
  for rule in rules { adjust(edit savings, offers, rule, length(rule)) }
  savings
}

// Adds to the saving of each offer that would replace the rule.
fn adjust(edit savings: Savings, offers: Offers, rule: Rule, change: Int) {
  for hardware in rule.hardware.and_wider() {
    offer = offers.get(hardware) else continue
    if offer.includes(rule) { savings.get_or_insert(hardware, 0) += change }
  }
}
