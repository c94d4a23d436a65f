// Every report that has been loaded. Nothing here can remove or rewrite one.
import json { Json }
import ./config { Config, Name }

pub table Outcome | words: Str {
  helped          | "helped"
  harmed          | "harmed"
  no_effect       | "no effect"
}

pub data Report { workaround: Name, config: Config, outcome: Outcome }

pub fn Report.summary(self) -> Text { "{@workaround} on {@config}: {@outcome.words}" }

pub type Evidence {
  pub readonly reports: Map<Name, Report> = Map(),    // by id
  pub readonly withdrawals: Map<Name, Text> = Map(),  // the reason, by the report's id
}
  claim every method { keeps_evidence(old self, self) }

// No report is lost or rewritten, and no withdrawal is undone or given another reason.
pub spec fn keeps_evidence(was: Evidence, now: Evidence) -> Bool {
  (every id, report in was.reports { now.reports.get(id) == report })
    and every id, reason in was.withdrawals { now.withdrawals.get(id) == reason }
}

pub Evidence is Json

pub fn Evidence.new() -> Evidence { Evidence {} }

// The id belongs to a report that says something else.
pub data IdTaken { id: Name, earlier: Report }

IdTaken is Shown {
  fn text(self) -> Text {
    "report {@id} already says something else ({@earlier.summary()}), so this one needs its own id"
  }
}

// Returns false if the report was already known.
pub fn Evidence.add(edit self, id: Name, report: Report) -> Bool {
  claim fails == ((old @reports).get(id) is some(earlier) and earlier != report)
  claim if succeeds {
    @reports.get(id) == report and result == not (old @reports).has(id)
  }

  claim every other: Name {
    other == id or @reports.get(other) == (old @reports).get(other)
  }

  // Loading a report again changes nothing, and doesn't bring back one that was withdrawn.
  claim if (old @reports).has(id) { identical(self, old self) }
  claim identical(@withdrawals, old @withdrawals)

  if @reports.get(id) is some(earlier) {
    if earlier != report { fail IdTaken { id, earlier } }
    return false
  }

  @reports[id] = report
  true
}

pub data NoSuchReport { id: Name }

NoSuchReport is Shown {
  fn text(self) -> Text { "there is no report with the id {@id}" }
}

// Stops a report from counting, and keeps it. Returns false if it had already been withdrawn.
pub fn Evidence.withdraw(edit self, id: Name, reason: Str) -> Bool {
  claim fails == not (old @reports).has(id)
  claim identical(@reports, old @reports)
  claim if fails { identical(self, old self) } else { @withdrawals.has(id) }
  claim every other: Name {
    other == id or @withdrawals.get(other) == (old @withdrawals).get(other)
  }

  if not @reports.has(id) { fail NoSuchReport { id } }
  if @withdrawals.has(id) { return false }
  @withdrawals[id] = reason
  true
}

// The configurations that have a withdrawn report on the workaround, and perhaps standing ones too.
pub fn Evidence.withdrawn_configs(self, workaround: Name) -> Set<Config> {
  var configs = Set<Config>()
  for id, _ in @withdrawals {
    if @reports.get(id) is some(report) and report.workaround == workaround {
      configs.add(report.config)
    }
  }

  configs
}
