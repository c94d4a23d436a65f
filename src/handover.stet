// Why a laptop that's behind a closed exception is still behind one once the proposal ships, which
// is the promise `stays_closed_once_shipped`. None of this runs. The argument follows an exception
// from the shipped rules to the proposed ones, in four links:
//
// 1. `closed_in` lists each shipped exception that's closed (`is_open_or_listed`).
// 2. `without_harm` leaves it in its rule, unless that rule is dropped (`outlasts_harm`).
// 3. `cover` and `shorten` leave it in some rule (`are_still_carried`), since a wider rule takes
//    over the exceptions of those that it replaces (`carries_what_it_replaces`).
// 4. A rule that carries it has the laptop behind it (`links_keep_the_promise`).
import ./config { Config, Name }
import ./evidence { Evidence }
import ./exclude
import ./findings { stands }
import ./limits { Closed, Limits, shuts_out }
import ./promises { is_behind, is_confirmed, stays_closed_once_shipped }
import ./proposal { Plan }
import ./rule { Region, Rule, cells_of, covers, is_closed, is_in, is_no_wider, keeps_out }

// Link 1. Either the exception is open, or the list has an entry for all that it keeps out.
pub spec fn is_open_or_listed(
  rule: Rule,
  exception: Region,
  confirmed: [Config],
  closed: [Closed],
) -> Bool {
  (any config in confirmed { keeps_out(rule, exception, config) }) or every config: Config {
    not keeps_out(rule, exception, config) or any entry in closed {
      entry.exception == exception
        and is_in(entry.overlap, config)
        and is_no_wider(entry.overlap, cells_of(rule))
    }
  }
}

// Link 2. A shipped rule with exceptions is dropped for harm, or a safe rule stands in for it.
pub spec fn outlasts_harm(rule: Rule, safe: [Rule], harmed: [Config], confirmed: [Config]) -> Bool {
  not rule.has_exceptions()
    or (not rule.avoids(harmed) and is_dropped(rule, harmed, confirmed))
    or any later in safe { stands_in_for(later, rule, confirmed) }
}

// Whether choosing exceptions finds no way to keep the rule.
pub spec fn is_dropped(rule: Rule, harmed: [Config], confirmed: [Config]) -> Bool {
  exclude.keep_out(rule, harmed, confirmed) is not some(narrower) or not narrower.avoids(harmed)
}

// The later rule has the same cells, and either all of the closed exceptions or none at all. One
// with none is a part of another shipped rule, so those laptops had the workaround already.
spec fn stands_in_for(later: Rule, rule: Rule, confirmed: [Config]) -> Bool {
  cells_of(later) == cells_of(rule)
    and (later.exceptions.is_empty() or every exception in rule.exceptions {
      not is_closed(rule, exception, confirmed) or later.exceptions.has(exception)
    })
}

// Link 3. Each listed exception that an earlier rule carries, some later rule carries too.
pub spec fn are_still_carried(
  earlier: [Rule],
  later: [Rule],
  limits: Limits,
  confirmed: [Config],
) -> Bool {
  every entry in limits.closed {
    every config: Config {
      not (is_in(entry.overlap, config) and any rule in earlier { carries(rule, entry, confirmed) })
        or any rule in later { carries(rule, entry, confirmed) }
    }
  }
}

// One rule carries one listed exception if it has all of the overlap in its cells, and keeps that
// out by the overlap itself, or by the exception as it was written and still closed.
pub spec fn carries(rule: Rule, entry: Closed, confirmed: [Config]) -> Bool {
  is_no_wider(entry.overlap, cells_of(rule))
    and (rule.exceptions.has(entry.overlap)
      or (rule.exceptions.has(entry.exception) and is_closed(rule, entry.exception, confirmed)))
}

// What link 3 asks of each rule that's added. A stretched rule is tried for this before it's used.
pub spec fn carries_what_it_replaces(
  wider: Rule,
  rules: [Rule],
  limits: Limits,
  confirmed: [Config],
) -> Bool {
  every rule in rules {
    not wider.includes(rule) or are_still_carried([rule], [wider], limits, confirmed)
  }
}

// A joined rule is made this way, so it carries what it replaces without being tried.
pub spec fn carries_all_in_its_cells(rule: Rule, closed: [Closed], confirmed: [Config]) -> Bool {
  every entry in closed {
    every config: Config {
      not (is_in(entry.overlap, config) and is_no_wider(entry.overlap, cells_of(rule)))
        or carries(rule, entry, confirmed)
    }
  }
}

// Link 4, which puts the others together for one plan. `safe` is what `without_harm` returned.
pub proof fn links_keep_the_promise(
  evidence: Evidence,
  workaround: Name,
  plan: Plan,
  safe: [Rule],
  limits: Limits,
) {
  spec confirmed = plan.findings.confirmed()
  spec harmed = plan.findings.harmed.keys()

  require every config: Config {
    confirmed.has(config) == is_confirmed(evidence, workaround, config)
  }

  require every config in harmed { stands(evidence, workaround, config, :harmed) }
  require every config in confirmed { not shuts_out(limits.closed, config) }
  require every config: Config { covers(plan.shipped, config) or not covers(safe, config) }
  require every rule in plan.shipped {
    every exception in rule.exceptions {
      is_open_or_listed(rule, exception, confirmed, limits.closed)
    }
  }

  require every rule in plan.shipped { outlasts_harm(rule, safe, harmed, confirmed) }
  require are_still_carried(safe, plan.rules, limits, confirmed)

  claim stays_closed_once_shipped(evidence, workaround, plan)

  prove every entry in limits.closed {
    every later in plan.rules {
      every config: Config {
        not (carries(later, entry, confirmed) and is_in(entry.overlap, config))
          or is_behind(evidence, workaround, later, entry.exception, config)
      }
    }
  }
}
