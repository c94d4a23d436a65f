// What a proposal promises. None of this runs. The first half is what `propose` claims of each
// plan, and the second is what follows from that for the owner of one laptop. SPEC.md asks only
// that no rule matches harm, that help is covered or listed, and that conflicts go to a person. The
// other promises come from NOTES.md and README.md.
import ./caution { has_both_series_for, is_cautious, takes_all_firmware }
import ./config { Config, Name }
import ./evidence { Correction, Evidence, Report, is_corrected }
import ./findings { stands }
import ./handover { is_dropped }
import ./logbook { Logbook, is_mentioned }
import ./proposal { Plan, Style, propose, table_of }
import ./rule { Region, Rule, applies, covers, is_no_wider, keeps_out, rules_in }

// Harm is never covered, no effect never gains the workaround, and help is covered or listed. The
// conflicts are just the configurations with opposite reports.
pub spec fn respects(evidence: Evidence, workaround: Name, plan: Plan) -> Bool {
  every config: Config {
    helped = stands(evidence, workaround, config, :helped)
    harmed = stands(evidence, workaround, config, :harmed)
    no_effect = stands(evidence, workaround, config, :no_effect)
    is_covered = covers(plan.rules, config)
    is_listed = plan.conflicts.has(config)

    not (harmed and is_covered)
      and (not (no_effect and is_covered) or covers(plan.shipped, config))
      and (not helped or is_covered or is_listed)
      and is_listed == (helped and (harmed or no_effect))
  }
}

// No laptop loses a workaround that it gets from a rule which has harmed nobody.
pub spec fn keeps_harmless_rules(evidence: Evidence, workaround: Name, plan: Plan) -> Bool {
  every rule in plan.shipped {
    not is_harmless(evidence, workaround, rule)
      or every config: Config { not applies(rule, config) or covers(plan.rules, config) }
  }
}

// Shipped rules that fit the evidence are proposed again as they are.
pub spec fn changes_only_if_needed(evidence: Evidence, workaround: Name, plan: Plan) -> Bool {
  harms_nobody = every rule in plan.shipped { is_harmless(evidence, workaround, rule) }
  misses_nobody = every config: Config {
    not stands(evidence, workaround, config, :helped)
      or covers(plan.shipped, config)
      or plan.conflicts.has(config)
  }

  not (harms_nobody and misses_nobody) or is_permutation(plan.rules, plan.shipped)
}

// No rule reaches past what has shipped without enough evidence.
pub spec fn widens_cautiously(evidence: Evidence, workaround: Name, plan: Plan) -> Bool {
  any confirmed: List<Config> {
    (every config in confirmed { is_confirmed(evidence, workaround, config) })
      and every rule in plan.rules { is_cautious(rule, confirmed, plan.shipped) }
  }
}

// No laptop that a closed exception keeps out gains the workaround.
pub spec fn heeds_closed_exceptions(evidence: Evidence, workaround: Name, plan: Plan) -> Bool {
  every rule in plan.shipped {
    every exception in rule.exceptions {
      is_open(evidence, workaround, rule, exception) or every config: Config {
        not keeps_out(rule, exception, config)
          or covers(plan.shipped, config)
          or not covers(plan.rules, config)
      }
    }
  }
}

// A laptop that a closed exception keeps from the workaround is still behind a closed one once the
// proposal ships, and that one is no wider, unless harm drops the whole rule. handover.stet has
// the argument.
pub spec fn stays_closed_once_shipped(evidence: Evidence, workaround: Name, plan: Plan) -> Bool {
  every rule in plan.shipped {
    (not is_harmless(evidence, workaround, rule)
        and is_dropped(rule, plan.findings.harmed.keys(), plan.findings.confirmed()))
      or every exception in rule.exceptions {
        is_open(evidence, workaround, rule, exception) or every config: Config {
          not keeps_out(rule, exception, config)
            or covers(plan.shipped, config)
            or any later in plan.rules { is_behind(evidence, workaround, later, exception, config) }
        }
      }
  }
}

pub spec fn is_behind(
  evidence: Evidence,
  workaround: Name,
  rule: Rule,
  written: Region,
  config: Config,
) -> Bool {
  any exception in rule.exceptions {
    keeps_out(rule, exception, config)
      and is_no_wider(exception, written)
      and not is_open(evidence, workaround, rule, exception)
  }
}

spec fn is_open(evidence: Evidence, workaround: Name, rule: Rule, exception: Region) -> Bool {
  any config: Config {
    keeps_out(rule, exception, config) and is_confirmed(evidence, workaround, config)
  }
}

spec fn is_harmless(evidence: Evidence, workaround: Name, rule: Rule) -> Bool {
  every config: Config {
    not (applies(rule, config) and stands(evidence, workaround, config, :harmed))
  }
}

pub spec fn is_confirmed(evidence: Evidence, workaround: Name, config: Config) -> Bool {
  stands(evidence, workaround, config, :helped)
    and not stands(evidence, workaround, config, :harmed)
    and not stands(evidence, workaround, config, :no_effect)
}

// The harm that must never happen, from the side of one laptop's owner: the table that's written
// out gives them the workaround that they reported as harmful.
pub proof fn nobody_is_harmed_again(book: Logbook, style: Style, id: Name, complaint: Report) {
  require book.evidence.reports.get(id) == complaint and complaint.outcome == :harmed
  require not book.evidence.withdrawals.has(id)
  claim not covers(rules_in(table_of(propose(book, style)), complaint.workaround), complaint.config)
}

// The same, for an owner whose report had a typo: they give the right values for some fields, and
// the next table spares the laptop that they meant.
pub fn corrected_harm_protects(
  edit book: Logbook,
  style: Style,
  id: Name,
  correction: Correction,
  meant: Config,
) -> ProofOnly<Bool> {
  claim if succeeds { result }

  complaint = copy book.evidence.reports.get(id) else return proof_only(true)
  _ = book.evidence.correct(id, correction)
  rules = rules_in(table_of(propose(book, style)), complaint.workaround)
  proof_only(
    complaint.outcome != :harmed
      or not is_corrected(complaint, correction, Report { ..complaint, config: meant })
      or not covers(rules, meant)
  )
}

// No laptop is experimented on. It gains a workaround only if it has no report against it, and the
// workaround has helped the very same hardware, or three configurations that share some of it.
pub proof fn nobody_gains_on_thin_evidence(
  book: Logbook,
  style: Style,
  workaround: Name,
  config: Config,
) {
  claim if covers(rules_in(table_of(propose(book, style)), workaround), config)
      and not covers(rules_in(book.shipped(), workaround), config) {
    not stands(book.evidence, workaround, config, :harmed)
      and not stands(book.evidence, workaround, config, :no_effect)
      and has_precedent(book.evidence, workaround, config)
  }

  if propose(book, style).get(workaround) is some(plan) {
    gain_has_precedent(book.evidence, workaround, plan, config)
  }
}

spec fn has_precedent(evidence: Evidence, workaround: Name, config: Config) -> Bool {
  any helped: List<Config> {
    helped.all_distinct(other => other)
      and (every other in helped {
        stands(evidence, workaround, other, :helped) and shared_parts(config, other) >= 1
      })
      and (helped.size >= 3 or any other in helped { shared_parts(config, other) == 3 })
  }
}

spec fn shared_parts(a: Config, b: Config) -> Int {
  Int(a.model == b.model) + Int(a.panel == b.panel) + Int(a.board == b.board)
}

proof fn gain_has_precedent(evidence: Evidence, workaround: Name, plan: Plan, config: Config) {
  claim if widens_cautiously(evidence, workaround, plan)
      and covers(plan.rules, config)
      and not covers(plan.shipped, config) {
    has_precedent(evidence, workaround, config)
  }
}

// One odd spelling doesn't open a rule to all later firmware. A rule that matches laptops in both
// series is for a panel with any firmware, or a shipped rule for its hardware had both already.
pub proof fn no_range_joins_two_series(
  book: Logbook,
  style: Style,
  workaround: Name,
  one: Config,
  other: Config,
) {
  require one.firmware.series() == :numbered and other.firmware.series() == :other
  claim every rule in rules_in(table_of(propose(book, style)), workaround) {
    not (applies(rule, one) and applies(rule, other))
      or takes_all_firmware(rule)
      or any earlier in rules_in(book.shipped(), workaround) {
        has_both_series_for(earlier, rule.hardware)
      }
  } by {
    caution.matches_both_series(rule, one, other)
  }
}

// No laptop that's in the inventory or was ever reported on is taken by surprise, and none is
// listed for nothing: the list of changes is exactly where the table that's written out differs
// from the one in the field.
pub proof fn changes_are_listed(book: Logbook, style: Style, workaround: Name, config: Config) {
  claim (propose(book, style).get(workaround) is some(plan)
      and plan.changed(book.mentioned()).has(config))
    == (is_mentioned(book, config)
      and covers(rules_in(book.shipped(), workaround), config)
        != covers(rules_in(table_of(propose(book, style)), workaround), config))
}
