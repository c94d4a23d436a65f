// A matching rule, which says which configurations get a workaround.
import json { Json }
import ./config { Config, Name, Revision, wildcard }

// The hardware that a rule applies to. A field that's none is open, and matches anything.
pub data Hardware { model: Name?, panel: Name?, board: Name? }

// The firmware from `first` to `last`, including both. An end that's none has no limit.
pub data Span { first: Revision?, last: Revision? }

// All the configurations that have this hardware and firmware.
pub data Region { hardware: Hardware, firmware: Span }

// The hardware and the firmware are the rule's cells. It matches what they do, apart from what's in
// any of its exceptions. Those are in table order.
pub data Rule { hardware: Hardware, firmware: Span, exceptions: List<Region> = [] }

pub Span is Json
pub Region is Json

// An earlier version refuses a logbook that mentions exceptions, and can still open any other.
pub Rule is Json { omits_defaults = true }

// The rules of each workaround.
pub type Table = Map<Name, List<Rule>>

pub fn rules_in(rule_table: Table, workaround: Name) -> [Rule] {
  claim if rule_table.get(workaround) is some(rules) { result == rules } else { result.is_empty() }

  if rule_table.get(workaround) is some(rules) { rules[..] } else { [] }
}

pub fn Rule.exactly(config: Config) -> Rule {
  claim every other: Config { applies(result, other) == (other == config) }

  Rule {
    hardware: Hardware.only(config),
    firmware: Span { first: config.firmware, last: config.firmware },
  }
}

// What a rule means. The claims about proposals are stated with this, and not with `matches`.
pub spec fn applies(rule: Rule, config: Config) -> Bool {
  is_in(cells_of(rule), config)
    and not any exception in rule.exceptions { is_in(exception, config) }
}

pub spec fn cells_of(rule: Rule) -> Region {
  Region { hardware: rule.hardware, firmware: rule.firmware }
}

pub spec fn is_in(region: Region, config: Config) -> Bool {
  if region.hardware.model is some(model) and config.model != model { return false }
  if region.hardware.panel is some(panel) and config.panel != panel { return false }
  if region.hardware.board is some(board) and config.board != board { return false }
  if region.firmware.first is some(first) and config.firmware < first { return false }
  if region.firmware.last is some(last) and config.firmware > last { return false }
  true
}

pub spec fn covers(rules: [Rule], config: Config) -> Bool {
  any rule in rules { applies(rule, config) }
}

pub spec fn keeps_out(rule: Rule, exception: Region, config: Config) -> Bool {
  is_in(cells_of(rule), config) and is_in(exception, config)
}

pub spec fn is_closed(rule: Rule, exception: Region, confirmed: [Config]) -> Bool {
  not any config in confirmed { keeps_out(rule, exception, config) }
}

// Whether rules that have the same cells are the same, as they are in any table that's been read.
pub spec fn is_writable(rules: [Rule]) -> Bool {
  every a in rules {
    every b in rules { cells_of(a) != cells_of(b) or a.exceptions == b.exceptions }
  }
}

// Whether the part's cells are inside the whole's, and it matches nothing that the whole keeps out.
pub spec fn is_inside(part: Rule, whole: Rule) -> Bool {
  claim if result {
    every config: Config { not applies(part, config) or applies(whole, config) }
  }

  is_no_wider(cells_of(part), cells_of(whole))
    and every exception in whole.exceptions { stays_out(part, exception) }
}

pub spec fn stays_out(rule: Rule, region: Region) -> Bool {
  every config: Config { not (applies(rule, config) and is_in(region, config)) }
}

// Whether the part is no wider than the whole in any field.
pub spec fn is_no_wider(part: Region, whole: Region) -> Bool {
  claim if result {
    every config: Config { not is_in(part, config) or is_in(whole, config) }
  }

  if whole.hardware.model is not none and part.hardware.model != whole.hardware.model {
    return false
  }

  if whole.hardware.panel is not none and part.hardware.panel != whole.hardware.panel {
    return false
  }

  if whole.hardware.board is not none and part.hardware.board != whole.hardware.board {
    return false
  }

  if whole.firmware.first is some(first)
      and (part.firmware.first is not some(inner) or inner < first) {
    return false
  }

  if whole.firmware.last is some(last) and (part.firmware.last is not some(inner) or inner > last) {
    return false
  }

  true
}

pub proof fn no_wider_is_transitive(part: Region, middle: Region, whole: Region) {
  about is_no_wider(part, middle), is_no_wider(middle, whole)
  claim if is_no_wider(part, middle) and is_no_wider(middle, whole) { is_no_wider(part, whole) }
}

pub proof fn inside_is_transitive(part: Rule, middle: Rule, whole: Rule) {
  about is_inside(part, middle), is_inside(middle, whole)
  claim if is_inside(part, middle) and is_inside(middle, whole) { is_inside(part, whole) }
}

pub fn Rule.matches(self, config: Config) -> Bool {
  claim result == applies(self, config)

  @hardware.matches(config) and @firmware.has(config.firmware) and not @excepts(config)
}

pub fn Rule.excepts(self, config: Config) -> Bool {
  claim result == any exception in @exceptions { is_in(exception, config) }

  @exceptions.any(exception => exception.has(config))
}

pub fn Region.has(self, config: Config) -> Bool {
  claim result == is_in(self, config)

  @hardware.matches(config) and @firmware.has(config.firmware)
}

// Whether the exception keeps something confirmed out of this rule's cells.
pub fn Rule.opens(self, exception: Region, confirmed: [Config]) -> Bool {
  claim result == not is_closed(self, exception, confirmed)

  @overlap(exception) is some(shared) and confirmed.any(config => shared.has(config))
}

// Has each of these exceptions once, in table order.
pub fn Rule.with_exceptions(self, exceptions: [Region]) -> Rule {
  claim cells_of(result) == cells_of(self)
  claim every exception: Region {
    result.exceptions.has(exception) == exceptions.has(exception)
  }

  in_order = Set.of(exceptions).keys().sorted_by(exception => exception.sort_key())
  Rule { hardware: @hardware, firmware: @firmware, exceptions: in_order }
}

pub fn Rule.has_exceptions(self) -> Bool { not @exceptions.is_empty() }

// A saved table can't hold both, since rows with the same cells are read back as one rule.
pub fn Rule.clashes_with(self, other: Rule) -> Bool {
  @hardware == other.hardware and @firmware == other.firmware and @exceptions != other.exceptions
}

// Whether this can take the place of each rule that it would clash with.
pub fn Rule.has_room_in(self, rules: [Rule]) -> Bool {
  claim if @exceptions.is_empty() { result }

  rules.all(rule => not @clashes_with(rule) or @includes(rule))
}

// The rule's cells, without its exceptions.
pub fn Rule.cells(self) -> Region { Region { hardware: @hardware, firmware: @firmware } }

pub fn Hardware.only(config: Config) -> Hardware {
  Hardware { model: config.model, panel: config.panel, board: config.board }
}

pub fn Hardware.matches(self, config: Config) -> Bool {
  admits(@model, config.model) and admits(@panel, config.panel) and admits(@board, config.board)
}

fn admits(wanted: Name?, name: Name) -> Bool { wanted is none or wanted == name }

pub fn Span.has(self, revision: Revision) -> Bool {
  (@first is not some(first) or first <= revision) and (@last is not some(last) or revision <= last)
}

pub fn treats(rules: [Rule], config: Config) -> Bool {
  claim result == covers(rules, config)

  rules.any(rule => rule.matches(config))
}

pub fn Rule.avoids(self, configs: [Config]) -> Bool {
  claim result == every config in configs { not applies(self, config) }

  not configs.any(config => @matches(config))
}

// Whether this matches all that the other rule does.
pub fn Rule.includes(self, other: Rule) -> Bool {
  claim if result { is_inside(other, self) }
  claim if @exceptions.is_empty() { result == is_inside(other, self) }

  @hardware.includes(other.hardware)
    and @firmware.includes(other.firmware)
    and not @exceptions.any(exception => other.reaches_into(exception))
}

// Whether the cells share something with the region that no single exception keeps out.
pub fn Rule.reaches_into(self, region: Region) -> Bool {
  claim result or stays_out(self, region)

  @overlap(region) is some(shared) and not @exceptions.any(exception => exception.includes(shared))
}

// What's both in the rule's cells and in the region, or none if nothing is.
pub fn Rule.overlap(self, region: Region) -> Region? {
  claim every config: Config {
    (result is some(shared) and is_in(shared, config))
      == (is_in(cells_of(self), config) and is_in(region, config))
  }

  claim if result is some(shared) {
    is_no_wider(shared, cells_of(self)) and is_no_wider(shared, region)
  }

  Region {
    hardware: try @hardware.overlap(region.hardware),
    firmware: try @firmware.overlap(region.firmware),
  }
}

fn Hardware.overlap(self, other: Hardware) -> Hardware? {
  if differ(@model, other.model) or differ(@panel, other.panel) or differ(@board, other.board) {
    return none
  }

  Hardware {
    model: @model else other.model,
    panel: @panel else other.panel,
    board: @board else other.board,
  }
}

fn differ(a: Name?, b: Name?) -> Bool { a is not none and b is not none and a != b }

fn Span.overlap(self, other: Span) -> Span? {
  shared = Span {
    first: if @starts_by(other) { other.first } else { @first },
    last: if @lasts_through(other) { other.last } else { @last },
  }

  if shared.is_backward() { none } else { shared }
}

pub fn Span.is_backward(self) -> Bool {
  @first is some(first) and @last is some(last) and first > last
}

pub fn Region.includes(self, other: Region) -> Bool {
  claim result == is_no_wider(other, self)

  @hardware.includes(other.hardware) and @firmware.includes(other.firmware)
}

fn Hardware.includes(self, other: Hardware) -> Bool {
  (@model is none or @model == other.model)
    and (@panel is none or @panel == other.panel)
    and (@board is none or @board == other.board)
}

fn Span.includes(self, other: Span) -> Bool { @starts_by(other) and @lasts_through(other) }

fn Span.starts_by(self, other: Span) -> Bool {
  @first is not some(first) or (other.first is some(inner) and first <= inner)
}

fn Span.lasts_through(self, other: Span) -> Bool {
  @last is not some(last) or (other.last is some(inner) and inner <= last)
}

pub fn Hardware.open_field_count(self) -> Int {
  Int(@model is none) + Int(@panel is none) + Int(@board is none)
}

pub fn Rule.open_field_count(self) -> Int {
  @hardware.open_field_count() + Int(@firmware.is_open())
}

// All firmware, which a table writes as *.
pub fn Span.all() -> Span { Span { first: none, last: none } }

// From the lowest firmware of these configurations to the highest.
pub fn Span.around(configs: [Config]) -> Span {
  require not configs.is_empty()
  claim every config in configs { result.has(config.firmware) }
  claim any config in configs { result.first == config.firmware }
  claim any config in configs { result.last == config.firmware }

  Span {
    first: configs.min_by(config => config.firmware)?.firmware,
    last: configs.max_by(config => config.firmware)?.firmware,
  }
}

// Returns none if an end would have to move into the other series of firmware.
pub fn Span.stretched_to(self, revision: Revision) -> Span? {
  claim if result is some(wider) { wider.has(revision) }

  wider = Span {
    first: if @first is some(first) and revision < first { revision } else { @first },
    last: if @last is some(last) and revision > last { revision } else { @last },
  }

  if wider.first?.series() != @first?.series() or wider.last?.series() != @last?.series() {
    return none
  }

  wider
}

pub fn Span.is_open(self) -> Bool { @first is none or @last is none }

// Revisions are numbered for one model or one board. Those of unrelated laptops have no useful
// order, so a rule that names neither gets one revision or all of them.
pub fn Hardware.has_own_firmware(self) -> Bool { @model is not none or @board is not none }

// All the hardware that matches the configuration and names some of it, narrowest first.
pub fn Hardware.all_for(config: Config) -> List<Hardware> {
  claim every hardware: Hardware {
    result.has(hardware) == (hardware.matches(config) and hardware.open_field_count() < 3)
  }

  Hardware.only(config).and_wider()
}

// This and each way to open more of its fields that still names one, narrowest first.
pub fn Hardware.and_wider(take self) -> List<Hardware> {
  claim every wider: Hardware {
    result.has(wider) == (wider.includes(self) and wider.open_field_count() < 3)
  }

  Hardware { model, panel, board } = take self
  has_model = model is not none
  has_panel = panel is not none
  has_board = board is not none

  var found = List<Hardware>()
  found.reserve(7)
  if has_model and has_panel and has_board { found.push(Hardware { model, panel, board }) }
  if has_model and has_board { found.push(Hardware { model, panel: none, board }) }
  if has_model and has_panel { found.push(Hardware { model, panel, board: none }) }
  if has_panel and has_board { found.push(Hardware { model: none, panel, board }) }
  if has_model { found.push(Hardware { model, panel: none, board: none }) }
  if has_board { found.push(Hardware { model: none, panel: none, board }) }
  if has_panel { found.push(Hardware { model: none, panel, board: none }) }
  found
}

pub fn in_table_order(take rules: List<Rule>) -> List<Rule> {
  claim is_permutation(result, rules)
  claim every config: Config { covers(result, config) == covers(rules, config) }
  claim if is_writable(rules) { is_writable(result) }

  var sorted = rules
  sorted.sort_by(rule => rule.cells().sort_key())
  sorted
}

// Table order is by hardware, and then by firmware. What's open comes first.
pub fn Region.sort_key(self) -> (List<Text>, List<Revision>, List<Revision>) {
  hardware = [@hardware.model, @hardware.panel, @hardware.board].map(name => field_text(name))
  (hardware, listed(@firmware.first), listed(@firmware.last))
}

fn listed(end: Revision?) -> List<Revision> {
  if end is some(revision) { [revision] } else { [] }
}

// Returns the model, the panel, the board and the firmware, for a person to read.
pub fn Region.texts(self) -> List<Text> {
  [
    field_text(@hardware.model),
    field_text(@hardware.panel),
    field_text(@hardware.board),
    "{@firmware}",
  ]
}

// How a field of a rule is written, with a * if it's open.
pub fn field_text<T: Shown>(value: T?) -> Text {
  if value is some(named) { "{named}" } else { wildcard }
}

Region is Shown {
  fn text(self) -> Text { @texts().join(" / ") }
}

Span is Shown {
  fn text(self) -> Text {
    if @first == @last { field_text(@first) } else { "{field_text(@first)}..{field_text(@last)}" }
  }
}
