# Notes

## Open questions
- **Does anything but `*` look like a pattern?** It's taken not to, so `aster?`, `k[78]` and a firmware
  cell of `1.2..1.6` are plain names. They should be refused too if whatever applies the table reads
  them as patterns.
- **Should a proposal point out an older logbook's names that have a `*`?** It doesn't, since they stay
  plain names. So `--out` can save a table that has one, which `shipped` then refuses.

## Rules that must always hold
1. No proposed rule matches a configuration with a standing report of harm.
2. Every configuration that was helped is covered by a proposed rule, or is listed as a conflict.
3. A configuration with opposite reports always goes to a person. The reports are never outvoted.
4. A report that's loaded twice counts once.
5. No report, withdrawal or release is ever lost or rewritten, even by a crash or by two runs at once.
6. A shipped rule that harms nobody is never narrowed or dropped, and a shipped table that fits the
   evidence is proposed again unchanged.
7. No rule reaches past what has shipped without enough evidence.
8. A configuration with a standing report of no effect never gains the workaround.
9. Every laptop that's in the inventory or was ever reported on is listed if its treatment would change.
10. A file never brings in hardware or firmware that could be read as a pattern, apart from a rule's
    lone `*`.
11. A withdrawn report never counts as evidence.

## Other rules
- One bad row, or an id that's already used for a different report, keeps all of that run's files out.
- A file with a second header, as when two have been joined, is refused.
- An id or a workaround's name may have a `*` among other characters. `--out` may replace an earlier
  table whose hardware or firmware has one.
- Every report needs an id. Ids are shared by all workarounds, and are compared as names are.
- Harm stands until a person withdraws it. Age, newer firmware and reports of help don't end it.
- A withdrawal can't be undone, and loading the report again doesn't bring it back. Give it a new id.
- A conflict with harm gets no workaround while it waits. One with no effect gains none, and isn't a
  reason to narrow a rule.
- "No effect" stops a rule from widening onto a configuration, unless a shipped rule matches it already.
- A new rule always names some hardware. One that names only a panel has one revision or all of them.
- A rule that harms is cut so that its confirmed configurations need the fewest rules, and then so
  that the fewest fields close and the fewest known configurations lose the workaround, and last into the
  fewest parts. Its firmware is cut only where it names a model or a board, so it may come to name the
  only one that's known. Parts with no known configuration are dropped, and so are those with harm and
  nothing confirmed.
- `shipped` records a fact, so it accepts a table that matches harm, and warns. A workaround that the
  table leaves out has no shipped rules. The same table twice in a row is one release.
- The known configurations are the inventory's, and those in standing reports on any workaround.
  Only they count in cutting a rule or choosing laptops to borrow.
- A configuration that has reports only on other workarounds is listed as `untested`, even if those
  were withdrawn.
- Laptops to borrow are ranked: gets the workaround beside a harmed neighbor, would gain it, would lose
  it, is without it between help and harm, is without it beside help, has it already. A neighbor
  differs in one field. Within a rank, those that need no flashing come first, and then those with more
  confirmed or harmed neighbors.
- A known laptop may be suggested with the next or previous firmware seen on its model and board. Each
  combination of hardware is suggested once for a workaround.
- A damaged logbook is never replaced.
- The line about a new logbook has its name as it was given. A run that's refused doesn't write it.
