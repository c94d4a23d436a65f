// Cuts a shipped rule that harms into the parts of it that can stay.
import ./config { Config, Name }
import ./findings { Findings }
import ./rule { Pattern, Rule, Span }

// A rule, and the known configurations that it matches.
data Part { rule: Rule, members: List<Config> }

// Returns rules inside this one that avoid the harm, and keep all of its confirmed configurations.
// `known` has to have every configuration in the findings.
pub fn around_harm(rule: Rule, known: [Config], findings: Findings) -> List<Rule> {
  whole = Part { rule, members: known.filter(config => rule.matches(config)) }
  best_cut(whole, findings).map(part => part.rule)
}

// Tries the fields in every order. Each can be cut only once, so this goes at most four deep.
fn best_cut(whole: Part, findings: Findings) -> List<Part> {
  cuts = splits(whole, findings).map(parts => parts.flat_map(part => {
    if not part.members.any(config => findings.harmed.has(config)) { return [copy part] }

    // Close to harm, only a confirmed configuration is worth a rule of its own.
    if has_confirmed(part, findings) { best_cut(part, findings) } else { [] }
  }))

  cuts.min_by(parts => cost(parts, findings)) else []
}

fn has_confirmed(part: Part, findings: Findings) -> Bool {
  part.members.any(config => findings.is_confirmed(config))
}

// The best cut explains the evidence in the fewest rules, and closes the fewest fields to do it.
// After that, it takes the workaround from the fewest known configurations.
fn cost(parts: [Part], findings: Findings) -> (Int, Int, Int, Int) {
  needed = parts.filter(part => has_confirmed(part, findings))
  open_fields = needed.sum(part => part.rule.open_field_count())
  kept = parts.sum(part => part.members.size)
  (needed.size, -open_fields, -kept, parts.size)
}

// Returns each way to divide the members by one field.
fn splits(whole: Part, findings: Findings) -> List<List<Part>> {
  hardware = whole.rule.hardware
  var ways: List<List<Part>> = [
    split_by(whole, config => config.panel, panel => Pattern { ..hardware, panel }),
    split_by(whole, config => config.board, board => Pattern { ..hardware, board }),
    split_by(whole, config => config.model, model => Pattern { ..hardware, model }),
  ]
  if hardware.has_own_firmware() { ways.push(split_by_firmware(whole, findings)) }

  ways.filter(parts => parts.size > 1)
}

fn split_by(whole: Part, field: fn(Config) -> Name, pinned: fn(Name) -> Pattern) -> List<Part> {
  whole.members.group_by(field).map((name, members) => {
    Part { rule: Rule { ..whole.rule, hardware: pinned(name) }, members }
  })
}

// Each harmful revision is a part, and so is each run of known revisions between them. A harmless
// run at either end keeps that end of the rule.
fn split_by_firmware(whole: Part, findings: Findings) -> List<Part> {
  harmful = Set.of(
    whole.members.filter(config => findings.harmed.has(config)).map(config => config.firmware)
  )
  members = whole.members.sorted_by(config => config.firmware)
  runs = members.chunks_by(config => if harmful.has(config.firmware) {
    some(config.firmware)
  } else {
    none
  })

  var parts = List<Part>()
  for index, run in runs {
    var firmware = Span { first: run[0].firmware, last: run[run.size - 1].firmware }
    if not harmful.has(run[0].firmware) {
      if index == 0 { firmware.first = whole.rule.firmware.first }
      if index == runs.size - 1 { firmware.last = whole.rule.firmware.last }
    }

    parts.push(Part { rule: Rule { ..whole.rule, firmware }, members: run })
  }

  parts
}
