# Notes

## Open questions
- **What makes two reports the same report?** The spec doesn't say. Each one has to have an id, since
  otherwise a second harmed machine couldn't be told from an old file that's loaded again.
- **When does a report of harm stop standing?** Only when a person withdraws it, with a reason. Age,
  newer firmware and any number of reports of help don't end it.
- **Is "no effect" the opposite of "helped"?** It's taken to be, so that pair goes to a person too.
- **Are firmware 1.04 and 1.4 one revision?** They're taken to be two, which sort next to each other.
  1.4.0 and v1.4 differ from 1.4 too. So harm on one spelling makes no conflict with help on another,
  and doesn't keep a rule off it. The alternative is to merge them, which would be wrong for some vendors.
- **How much of a harmful rule should go?** All that no known laptop needs. With no inventory, one
  report of harm drops a rule for a whole model, and only that laptop is listed as losing it. A rule for
  firmware 1..9, with help on 3 and harm on 5, becomes 1..3. The alternative is to cut out just the
  harm, which keeps more laptops covered but needs rules that can say "except".
- **Is a laptop still known once its only report is withdrawn?** It isn't, in case that was a typo. So
  it can gain the workaround that it complained of, without being listed as a change or suggested for
  borrowing, unless it's in the inventory. The alternative would list the typos too.
- **Should `aster*` or `1.*` in a table be refused?** Each is taken as a plain name, which matches no
  laptop, so `shipped` warns of no harm and the rule is proposed again. That's unsafe if whatever
  applies the table reads it as a pattern. Refusing it would rule out real names that have a `*`.
- **Should starting a logbook need its own command?** `add` starts one without a word. In the wrong
  folder, or with a mistyped `--book`, its proposal therefore knows of no earlier harm.

## Rules that must always hold
1. No proposed rule matches a configuration with a standing report of harm.
2. Every configuration that was helped is covered by a proposed rule, or is listed as a conflict.
3. A configuration with opposite reports always goes to a person. The reports are never outvoted.
4. A report that's loaded twice counts once.
5. No report, withdrawal or release is ever lost or rewritten, even by a crash or by two runs at once.
6. A shipped rule that harms nobody is never narrowed or dropped, and a shipped table that fits the
   evidence is proposed again unchanged.
7. No rule reaches past what has shipped without enough evidence.
8. A configuration with a standing report of no effect never gains the workaround.

## Other rules
- One bad row, or an id that's already used for a different report, keeps all of that run's files out.
- A file with a second header, as when two have been joined, is refused.
- Ids are shared by all workarounds, and are compared as names are.
- A withdrawal can't be undone, and loading the report again doesn't bring it back. Give it a new id.
- A conflict with harm gets no workaround while it waits. One with no effect gains none, and isn't a
  reason to narrow a rule.
- "No effect" stops a rule from widening onto a configuration, unless a shipped rule matches it already.
- A new rule always names some hardware. One that names only a panel has one revision or all of them.
- A rule that harms is cut so that its confirmed configurations need the fewest rules, and then so
  that the fewest fields close and the fewest known configurations lose the workaround, and last into the
  fewest parts. Its firmware is cut only where it names a model or a board, so it may come to name the
  only one that's known. Parts with no known configuration are dropped, and so are those with harm and
  nothing confirmed.
- `shipped` records a fact, so it accepts a table that matches harm, and warns. A workaround that the
  table leaves out has no shipped rules. The same table twice in a row is one release.
- The known configurations are the inventory's, and those in standing reports on any workaround.
- Laptops to borrow are ranked: gets the workaround beside a harmed neighbor, would gain it, would lose
  it, is without it between help and harm, is without it beside help, has it already. A neighbor
  differs in one field. Within a rank, those that need no flashing come first, and then those with more
  confirmed or harmed neighbors.
- A known laptop may be suggested with the next or previous firmware seen on its model and board. Each
  combination of hardware is suggested once for a workaround.
- `add`, `shipped` and `inventory` start a missing logbook, and the other commands fail. A damaged one
  is never replaced.
