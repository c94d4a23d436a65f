// The text that a person reads.
import unicode
import ./borrow { Stock }
import ./config { Config, Name }
import ./evidence { Evidence, Outcome, Report }
import ./findings { Findings }
import ./logbook { Logbook }
import ./proposal { Plan }
import ./rule { Region, Rule, rules_in, treats }

pub fn proposal_text(book: Logbook, plans: Map<Name, Plan>, borrow_limit: Int) -> Text {
  if plans.is_empty() { return "There are no workarounds yet.\n" }

  mentioned = book.mentioned()
  stock = Stock.of(book.known())
  plans
    .map((workaround, plan) => {
      sections = [
        "== {workaround} ==\n",
        rules_section(plan),
        replaced_section(plan),
        changes_section(book.evidence, workaround, plan, mentioned),
        conflicts_section(book.evidence, workaround, plan),
        borrow_section(plan, stock, borrow_limit),
      ]
      sections.join("\n")
    })
    .join("\n")
}

// A table may have been written by hand, or before the latest reports came in.
pub fn release_text(book: Logbook, is_new: Bool) -> Text {
  number = book.releases.size
  var text = if is_new {
    "Recorded release {number}.\n"
  } else {
    "That is release {number} already.\n"
  }

  for workaround, rules in book.shipped() {
    for config in Findings.of(book.evidence, workaround).harmed.keys().sorted() {
      if treats(rules, config) {
        text.add(
          "Warning: it applies {workaround} to {config}, which has a standing report of harm.\n"
        )
      }
    }
  }

  text
}

pub fn harms_text(book: Logbook) -> Text {
  var rows = List<List<Text>>()
  for id, report in book.evidence.reports {
    if report.outcome != :harmed { continue }
    status: Text = if book.evidence.withdrawals.get(id) is some(reason) {
      "withdrawn: {reason}"
    } else {
      "standing"
    }

    rows.push(
      config_texts(report.config)
        + ["{report.workaround}", "{id}", shipped_to(book, report), status]
    )
  }

  section("Reports of harm", ["WORKAROUND", "REPORT", "SHIPPED RULES THAT MATCHED", "STATUS"], rows)
}

// A report may come in long after the release that did the harm, so every release is searched.
fn shipped_to(book: Logbook, report: Report) -> Text {
  var releases = Map<Region, List<Text>>()
  for index, release in book.releases {
    for rule in rules_in(release, report.workaround) {
      if rule.matches(report.config) {
        releases.get_or_insert(rule.cells(), []).push("{index + 1}")
      }
    }
  }

  if releases.is_empty() { return "none" }
  releases.map((cells, numbers) => "{cells} in release {numbers.join(", ")}").join("; ")
}

// A table whose rows each begin with a model, a panel, a board and firmware.
fn section(title: Str, more_columns: [Text], rows: [List<Text>]) -> Text {
  if rows.is_empty() { return "{title}: none\n" }

  header: List<Text> = ["MODEL", "PANEL", "BOARD", "FIRMWARE"] + more_columns
  var text = "{title}: {rows.size}\n"
  for line in unicode.format_table([header] + rows, []).lines() { text.add("  {line}\n") }
  text
}

// A list of rules, each with its texts for the other columns.
fn rules_table(
  title: Str,
  more_columns: [Text],
  rules: [Rule],
  more_texts: fn(Rule) -> List<Text>,
) -> Text {
  has_exceptions = rules.any(rule => rule.has_exceptions())
  rows = rules.map(rule => {
    texts = rule.cells().texts() + more_texts(rule)
    if has_exceptions { texts + [exceptions_text(rule)] } else { texts }
  })

  section(title, if has_exceptions { more_columns + ["EXCEPT"] } else { copy more_columns }, rows)
}

fn exceptions_text(rule: Rule) -> Text {
  if not rule.has_exceptions() { return "none" }
  rule.exceptions.map(exception => "{exception}").join("; ")
}

fn config_texts(config: Config) -> List<Text> {
  ["{config.model}", "{config.panel}", "{config.board}", "{config.firmware}"]
}

fn rules_section(plan: Plan) -> Text {
  confirmed = plan.findings.confirmed()
  rules_table("Proposed rules", ["CONFIRMED", "CHANGE"], plan.rules, rule => {
    ["{confirmed.count(config => rule.matches(config))}", origin(rule, plan.shipped)]
  })
}

fn origin(rule: Rule, shipped: [Rule]) -> Text {
  if shipped.has(rule) { return "kept" }
  if shipped.any(earlier => earlier.includes(rule)) { return "narrowed" }
  if shipped.any(earlier => rule.includes(earlier)) { "widened" } else { "new" }
}

fn replaced_section(plan: Plan) -> Text {
  harmed = plan.findings.harmed.keys().sorted()
  removed = plan.shipped.filter(rule => not plan.rules.has(rule))
  rules_table("Shipped rules to remove", ["WHY"], removed, rule => {
    victims = harmed.filter(config => rule.matches(config))
    why = match victims {
      [] => "part of a wider rule"
      [only] => "harms {only}"
      [first, ..] => "harms {first} and {victims.size - 1} more"
    }

    [why]
  })
}

fn changes_section(evidence: Evidence, workaround: Name, plan: Plan, configs: [Config]) -> Text {
  withdrawn = evidence.withdrawn_configs(workaround)
  var losses = List<List<Text>>(), gains = List<List<Text>>()
  for config in plan.changed(configs) {
    verdict = plan.findings.verdict(config)
      else if withdrawn.has(config) { "withdrawn" } else { "untested" }
    if treats(plan.rules, config) {
      gains.push(config_texts(config) + ["turns on", verdict])
    } else {
      losses.push(config_texts(config) + ["turns off", verdict])
    }
  }

  section("Configurations whose treatment would change", ["WORKAROUND", "EVIDENCE"], losses + gains)
}

fn conflicts_section(evidence: Evidence, workaround: Name, plan: Plan) -> Text {
  var ids = Map<(Config, Outcome), List<Text>>()
  for id, report in evidence.reports {
    if report.workaround == workaround and not evidence.withdrawals.has(id) {
      ids.get_or_insert((report.config, report.outcome), []).push("{id}")
    }
  }

  rows = plan.conflicts.map(config => {
    sides = Outcome.all.filter_map(outcome => {
      "{outcome.words}: {(try ids.get((config, outcome))).sorted().join(", ")}"
    })

    config_texts(config) + [sides.join("; ")]
  })

  section("Conflicts for a person to decide", ["REPORTS"], rows)
}

fn borrow_section(plan: Plan, stock: Stock, limit: Int) -> Text {
  rows = borrow.suggest(plan, stock, limit).map(suggestion => {
    note = if suggestion.needs_flashing { " (flash this firmware)" } else { "" }
    config_texts(suggestion.config) + ["{suggestion.reason.words}{note}"]
  })

  section("Untested configurations most worth borrowing", ["WHY"], rows)
}
