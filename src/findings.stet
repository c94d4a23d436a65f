// What the standing reports say about one workaround.
import ./config { Config, Name }
import ./evidence { Evidence, Outcome }

pub data Findings { helped: Set<Config>, harmed: Set<Config>, no_effect: Set<Config> }

// Whether a report that hasn't been withdrawn says this.
pub spec fn stands(evidence: Evidence, workaround: Name, config: Config, outcome: Outcome) -> Bool {
  any id, report in evidence.reports {
    not evidence.withdrawals.has(id)
      and report.workaround == workaround
      and report.config == config
      and report.outcome == outcome
  }
}

pub fn Findings.of(evidence: Evidence, workaround: Name) -> Findings {
  Findings {
    helped: configs_with(evidence, workaround, :helped),
    harmed: configs_with(evidence, workaround, :harmed),
    no_effect: configs_with(evidence, workaround, :no_effect),
  }
}

fn configs_with(evidence: Evidence, workaround: Name, outcome: Outcome) -> Set<Config> {
  claim every config: Config {
    result.has(config) == stands(evidence, workaround, config, outcome)
  }

  var configs = Set<Config>()
  for id, report in evidence.reports {
    if report.outcome == outcome and report.workaround == workaround {
      if not evidence.withdrawals.has(id) { configs.add(report.config) }
    }
  }

  configs
}

pub fn Findings.is_tested(self, config: Config) -> Bool {
  @helped.has(config) or @is_disputed(config)
}

fn Findings.is_disputed(self, config: Config) -> Bool {
  @harmed.has(config) or @no_effect.has(config)
}

// Whether it was helped, with no report to the contrary.
pub fn Findings.is_confirmed(self, config: Config) -> Bool {
  @helped.has(config) and not @is_disputed(config)
}

pub fn Findings.confirmed(self) -> List<Config> {
  claim every config: Config {
    result.has(config) == (@helped.has(config) and not @is_disputed(config))
  }

  @helped.keys().filter(config => @is_confirmed(config)).sorted()
}

// The configurations that a person has to decide.
pub fn Findings.conflicts(self) -> List<Config> {
  claim every config: Config {
    result.has(config) == (@helped.has(config) and @is_disputed(config))
  }

  @helped.keys().filter(config => @is_disputed(config)).sorted()
}

// What's known of a configuration, in a word or two, or none if it has no standing report.
pub fn Findings.verdict(self, config: Config) -> Str? {
  if @helped.has(config) {
    return if @is_disputed(config) { "conflict" } else { "helped" }
  }

  if @harmed.has(config) { return "harmed" }
  if @no_effect.has(config) { "no effect" } else { none }
}
