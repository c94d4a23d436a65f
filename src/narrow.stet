// Cuts a shipped rule that harms into the parts of it that can stay.
import ./config { Config, Name }
import ./findings { Findings }
import ./rule { Hardware, Region, Rule, Span, applies, cells_of, is_inside, is_no_wider }

// A rule, and the known configurations that it matches.
type Part { rule: Rule, members: List<Config> }
  claim every config in @members { applies(@rule, config) }

// Returns rules inside this one that avoid the harm, and keep all of its confirmed configurations.
// `known` has to have every configuration in the findings.
pub fn around_harm(rule: Rule, known: [Config], findings: Findings) -> List<Rule> {
  claim every part in result { is_part_of(part, rule) }

  whole = Part { rule, members: known.filter(config => rule.matches(config)) }
  best_cut(whole, findings).map(part => part.rule)
}

// Cutting changes only the cells.
pub spec fn is_part_of(part: Rule, whole: Rule) -> Bool {
  claim if result { is_inside(part, whole) }

  is_no_wider(cells_of(part), cells_of(whole)) and part.exceptions == whole.exceptions
}

spec fn are_inside(parts: [Part], whole: Part) -> Bool {
  every part in parts { is_part_of(part.rule, whole.rule) }
}

// Tries the fields in every order. Each can be cut only once, so this goes at most four deep.
fn best_cut(whole: Part, findings: Findings) -> List<Part> {
  claim are_inside(result, whole)

  cuts = splits(whole, findings).map(parts => what_stays(parts, findings))
  cuts.min_by(parts => cost(parts, findings)) else []
}

fn what_stays(parts: [Part], findings: Findings) -> List<Part> {
  claim every kept in result {
    any part in parts { is_part_of(kept.rule, part.rule) }
  }

  var staying = List<Part>()
  for part in parts {
    if not part.members.any(config => findings.harmed.has(config)) {
      staying.push(part)
    } else if has_confirmed(part, findings) {
      // Close to harm, only a confirmed configuration is worth a rule of its own.
      staying.append(best_cut(part, findings))
    }
  }

  staying
}

fn has_confirmed(part: Part, findings: Findings) -> Bool {
  part.members.any(config => findings.is_confirmed(config))
}

// The best cut explains the evidence in the fewest rules, and closes the fewest fields to do it.
// After that, it takes the workaround from the fewest known configurations.
fn cost(parts: [Part], findings: Findings) -> (Int, Int, Int, Int) {
  needed = parts.filter(part => has_confirmed(part, findings))
  open_fields = needed.sum(part => part.rule.open_field_count())
  kept = parts.sum(part => part.members.size)
  (needed.size, -open_fields, -kept, parts.size)
}

// Returns each way to divide the members by one field.
fn splits(whole: Part, findings: Findings) -> List<List<Part>> {
  claim every parts in result { are_inside(parts, whole) }

  var ways = Field.all.map(field => split_by(whole, field))
  if whole.rule.hardware.has_own_firmware() { ways.push(split_by_firmware(whole, findings)) }

  // Naming the only model or board divides nothing, but it lets the firmware be cut next.
  ways.filter(
    parts => parts.size > 1 or parts.any(part => {
      part.rule.hardware.has_own_firmware() and not whole.rule.hardware.has_own_firmware()
    })
  )
}

// Where two cuts cost the same, the earlier field is the one that's named.
type Field = panel | board | model

fn Field.value_in(self, config: Config) -> Name {
  match self {
    :panel => config.panel
    :board => config.board
    :model => config.model
  }
}

fn Field.pinned(self, hardware: Hardware, name: Name) -> Hardware {
  match self {
    :panel => Hardware { ..hardware, panel: name }
    :board => Hardware { ..hardware, board: name }
    :model => Hardware { ..hardware, model: name }
  }
}

fn split_by(whole: Part, field: Field) -> List<Part> {
  claim are_inside(result, whole)

  var parts = List<Part>()
  for name, members in whole.members.group_by(config => field.value_in(config)) {
    prove every config in members { whole.members.has(config) and field.value_in(config) == name }
    prove applies(whole.rule, members[0]) and field.value_in(members[0]) == name
    rule = Rule { ..whole.rule, hardware: field.pinned(whole.rule.hardware, name) }
    prove is_part_of(rule, whole.rule)
    parts.push(Part { rule, members })
  }

  parts
}

// Each harmful revision is a part, and so is each run of known revisions between them. A harmless
// run at either end keeps that end of the rule.
fn split_by_firmware(whole: Part, findings: Findings) -> List<Part> {
  claim are_inside(result, whole)

  harmful = Set.of(
    whole.members.filter(config => findings.harmed.has(config)).map(config => config.firmware)
  )
  members = whole.members.sorted_by(config => config.firmware)
  runs = members.chunks_by(config => if harmful.has(config.firmware) {
    some(config.firmware)
  } else {
    none
  })

  // Every run lies in the rule's firmware, so a span around it does too.
  prove every config in members { applies(whole.rule, config) }

  var parts = List<Part>()
  for index, run in runs {
    // A part's ends are either those of its run, or the rule's own.
    invariant are_inside(parts, whole)

    prove every config in run { applies(whole.rule, config) }
    var firmware = Span.around(run)
    prove firmware.first is some(first) and whole.rule.firmware.has(first)
    prove firmware.last is some(last) and whole.rule.firmware.has(last)
    if not harmful.has(run[0].firmware) {
      if index == 0 { firmware.first = whole.rule.firmware.first }
      if index == runs.size - 1 { firmware.last = whole.rule.firmware.last }
    }

    prove is_no_wider(Region { hardware: whole.rule.hardware, firmware }, cells_of(whole.rule))
    prove is_part_of(Rule { ..whole.rule, firmware }, whole.rule)
    parts.push(Part { rule: Rule { ..whole.rule, firmware }, members: run })
  }

  parts
}
