// Every report that has been loaded. Nothing here can remove one, or forget what it has said.
import json { Json }
import ./config { Config, Name, Revision }

pub table Outcome | words: Str {
  helped          | "helped"
  harmed          | "harmed"
  no_effect       | "no effect"
}

pub data Report { workaround: Name, config: Config, outcome: Outcome }

pub fn Report.summary(self) -> Text { "{@workaround} on {@config}: {@outcome.words}" }

pub type Evidence {
  pub readonly reports: Map<Name, Report> = Map(),    // by id, as they now read
  pub readonly withdrawals: Map<Name, Text> = Map(),  // the reason, by the report's id
  // The configurations that a corrected report used to name, oldest first, by its id.
  pub readonly superseded: Map<Name, List<Config>> = Map(),
}
  claim every method { keeps_evidence(old self, self) }

// No report is lost, and no withdrawal is undone or given another reason. A report changes only by
// gaining a reading with another configuration, and only while it stands.
pub spec fn keeps_evidence(was: Evidence, now: Evidence) -> Bool {
  (every id, report in was.reports {
    now.reports.get(id) is some(latest)
      and latest.workaround == report.workaround
      and latest.outcome == report.outcome
      and (used_to_name(was, id) + [report.config]).is_prefix_of(
        used_to_name(now, id) + [latest.config]
      )
      and (not was.withdrawals.has(id) or latest == report)
  }) and every id, reason in was.withdrawals { now.withdrawals.get(id) == reason }
}

spec fn used_to_name(evidence: Evidence, id: Name) -> [Config] {
  evidence.superseded.get(id) else []
}

// Every report reads as it did.
pub spec fn keeps_readings(was: Evidence, now: Evidence) -> Bool {
  every id, report in was.reports { now.reports.get(id) == report }
}

// Whether the report with this id reads so, or did before a correction.
spec fn has_said(evidence: Evidence, id: Name, report: Report) -> Bool {
  evidence.reports.get(id) is some(latest)
    and latest.workaround == report.workaround
    and latest.outcome == report.outcome
    and (latest.config == report.config or used_to_name(evidence, id).has(report.config))
}

pub Evidence is Json { omits_defaults = true }

pub fn Evidence.new() -> Evidence { Evidence {} }

// The id belongs to a report that says something else.
pub data IdTaken { id: Name, earlier: Report }

IdTaken is Shown {
  fn text(self) -> Text {
    "report {@id} already says something else ({@earlier.summary()}), so this one needs its own id"
  }
}

// Returns false if the report was already known, as it now reads or as it used to.
pub fn Evidence.add(edit self, id: Name, report: Report) -> Bool {
  claim fails == ((old @reports).has(id) and not has_said(old self, id, report))
  claim if succeeds { result == not (old @reports).has(id) }
  claim if not (old @reports).has(id) { @reports.get(id) == report }

  claim every other: Name {
    other == id or @reports.get(other) == (old @reports).get(other)
  }

  // Loading a report again changes nothing, so it doesn't undo a withdrawal or a correction.
  claim if (old @reports).has(id) { identical(self, old self) }
  claim identical(self, Evidence { ..old self, reports: @reports })

  if @reports.get(id) is some(earlier) {
    is_superseded = @superseded.get(id) is some(configs)
      and configs.any(config => Report { ..earlier, config } == report)
    if earlier != report and not is_superseded { fail IdTaken { id, earlier } }
    return false
  }

  @reports[id] = report
  true
}

pub data NoSuchReport { id: Name }

NoSuchReport is Shown {
  fn text(self) -> Text { "there is no report with the id {@id}" }
}

// Stops a report from counting, and keeps it. Returns false if it had already been withdrawn.
pub fn Evidence.withdraw(edit self, id: Name, reason: Str) -> Bool {
  claim fails == not (old @reports).has(id)
  claim identical(self, Evidence { ..old self, withdrawals: @withdrawals })
  claim if fails { identical(self, old self) } else { @withdrawals.has(id) }
  claim every other: Name {
    other == id or @withdrawals.get(other) == (old @withdrawals).get(other)
  }

  if not @reports.has(id) { fail NoSuchReport { id } }
  if @withdrawals.has(id) { return false }
  @withdrawals[id] = reason
  true
}

// The right values for a report's configuration. A field that's none stays as it is.
pub data Correction { model: Name?, panel: Name?, board: Name?, firmware: Revision? }

fn Correction.applied_to(self, config: Config) -> Config {
  Config {
    model: @model else config.model,
    panel: @panel else config.panel,
    board: @board else config.board,
    firmware: @firmware else config.firmware,
  }
}

// It has each value that was given, and is otherwise as it was.
pub spec fn is_corrected(was: Report, correction: Correction, now: Report) -> Bool {
  now.workaround == was.workaround
    and now.outcome == was.outcome
    and now.config.model == (correction.model else was.config.model)
    and now.config.panel == (correction.panel else was.config.panel)
    and now.config.board == (correction.board else was.config.board)
    and now.config.firmware == (correction.firmware else was.config.firmware)
}

pub data Withdrawn { id: Name }

Withdrawn is Shown {
  fn text(self) -> Text { "report {@id} was withdrawn, so it can't be corrected" }
}

// Makes a report evidence about another configuration, and keeps the one that it named. Returns
// false if it says that already.
pub fn Evidence.correct(edit self, id: Name, correction: Correction) -> Bool {
  claim fails == (not (old @reports).has(id) or (old @withdrawals).has(id))
  claim if succeeds and (old @reports).get(id) is some(was) {
    @reports.get(id) is some(now) and is_corrected(was, correction, now) and result == (now != was)
  }

  claim if fails or not result { identical(self, old self) }
  claim identical(@withdrawals, old @withdrawals)
  claim every other: Name {
    other == id
      or (@reports.get(other) == (old @reports).get(other)
        and @superseded.get(other) == (old @superseded).get(other))
  }

  report = @reports.get(id) else fail NoSuchReport { id }
  if @withdrawals.has(id) { fail Withdrawn { id } }

  config = correction.applied_to(report.config)
  if config == report.config { return false }
  @superseded.get_or_insert(id, []).push(report.config)
  @reports[id] = Report { ..report, config }
  true
}

// The configurations that have a withdrawn report on the workaround, and perhaps standing ones too.
pub fn Evidence.withdrawn_configs(self, workaround: Name) -> Set<Config> {
  var configs = Set<Config>()
  for id, _ in @withdrawals {
    if @reports.get(id) is some(report) and report.workaround == workaround {
      configs.add(report.config)
    }
  }

  configs
}
