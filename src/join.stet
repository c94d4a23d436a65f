// Shortens a list of rules, by replacing several with one that's wider and may have exceptions.
import ./config { Config, Name }
import ./exclude
import ./limits { Closed, Limits, forbids, is_within }
import ./rule { Pattern, Rule, Span, covers, is_writable }
import ./support { by_pattern, is_supported, stands_alone }
import ./widen

pub fn shorten(start: [Rule], confirmed: [Config], limits: Limits) -> List<Rule> {
  claim every config: Config { not covers(start, config) or covers(result, config) }
  claim every config: Config {
    not forbids(limits, config) or covers(start, config) or not covers(result, config)
  }

  claim every rule in result { start.has(rule) or stands_alone(rule, confirmed) }
  claim if is_writable(start) { is_writable(result) }

  offers = useful(candidates(confirmed, limits), start, limits)
  var savings = Savings.of(offers, start)
  var rules = copy start
  while best(offers, savings, rules) is some(joined) {
    for rule in rules {
      if joined.includes(rule) { savings.adjust(offers, rule, -length(rule)) }
    }

    savings.adjust(offers, joined, length(joined))
    widen.absorb(edit rules, joined)
  }

  rules
}

// What a rule adds to the count of rules plus exceptions.
fn length(rule: Rule) -> Int { 1 + rule.exceptions.size }

// Returns the joined rules that the evidence supports, which is at most one for each pattern.
fn candidates(confirmed: [Config], limits: Limits) -> List<Rule> {
  claim every rule in result { stands_alone(rule, confirmed) }

  blocked_by_pattern = by_pattern(limits.blocked)
  var found = List<Rule>()
  for hardware, members in by_pattern(confirmed) {
    barriers = if blocked_by_pattern.get(hardware) is some(configs) { configs[..] } else { [] }
    found.push(joined_rule(hardware, members, barriers, limits.closed) else continue)
  }

  found
}

// The members and the barriers are the confirmed and the blocked configurations with this hardware.
fn joined_rule(
  hardware: Pattern,
  members: [Config],
  barriers: [Config],
  closed: [Closed],
) -> Rule? {
  firmware = if hardware.has_own_firmware() {
    Span.around(members)
  } else {
    Span { first: none, last: none }
  }

  // Most patterns end here, before the slower work of choosing exceptions.
  bare = Rule { hardware, firmware }
  if not is_supported(bare, members) { return none }

  exceptions =
    closed.filter(entry => bare.reaches_into(entry.overlap)).map(entry => entry.exception)
  rule = try exclude.keep_out(Rule { ..bare, exceptions }, barriers, members)
  if is_supported(rule, members, exception_count: rule.exceptions.size) { rule } else { none }
}

// Returns those that would save something, with the fewest * first and then in table order. The
// others never will, since joining only lowers what's left to save.
fn useful(candidates: [Rule], rules: [Rule], limits: Limits) -> List<Rule> {
  claim every rule in result { candidates.has(rule) and is_within(rule, limits) }

  savings = Savings.of(candidates, rules)
  var found = List<Rule>()
  for at, rule in candidates {
    // Choosing exceptions only suggests. A joined rule has to pass the same test as a new one.
    if savings.amounts[at] > 0 and limits.allow(rule) { found.push(rule) }
  }

  found.sorted_by(rule => (rule.open_field_count(), rule.region().sort_key()))
}

// Returns the first of those that save the most.
fn best(offers: [Rule], savings: Savings, rules: [Rule]) -> Rule? {
  claim if result is some(rule) { offers.has(rule) and rule.has_room_in(rules) }

  var chosen: Int? = none, most = 0
  for at, amount in savings.amounts {
    if amount > most and offers[at].has_room_in(rules) {
      chosen = at
      most = amount
    }
  }

  offers[try chosen]
}

// How much each offer would shorten the table, in the order of the offers.
type Savings { amounts: List<Int>, positions: Map<Pattern, Int> }

fn Savings.of(offers: [Rule], rules: [Rule]) -> Savings {
  var savings = Savings { amounts: offers.map(offer => -length(offer)), positions: Map() }
  for at, offer in offers { savings.positions[offer.hardware] = at }
  for rule in rules { savings.adjust(offers, rule, length(rule)) }
  savings
}

// Adds to the saving of each offer that would replace the rule.
fn Savings.adjust(edit self, offers: [Rule], rule: Rule, change: Int) {
  for model in itself_or_open(rule.hardware.model) {
    for panel in itself_or_open(rule.hardware.panel) {
      for board in itself_or_open(rule.hardware.board) {
        at = @positions.get(Pattern { model, panel, board }) else continue
        if offers[at].includes(rule) { @amounts[at] += change }
      }
    }
  }
}

fn itself_or_open(field: Name?) -> List<Name?> {
  if field is none { [none] } else { [field, none] }
}
