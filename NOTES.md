# Notes

## Open questions
- **Should letters count in how near two revisions are?** Only their numbers do, so for help on `b5` a rule
  that ends at `a5` beats one that starts at `b7`. A revision that has run out of numbers goes on with 0,
  so `1.2` is 1 away from `1.2.1`.
- **Is a closed exception lost if a stretched rule would replace its rule, and keep the same laptops out by a
  wider closed one?** It's taken to be, since the wider one is easier to open. So that stretch is passed over.

## Rules that must always hold
1. No proposed rule matches a configuration with a standing report of harm.
2. Every configuration that was helped is covered by a proposed rule, or is listed as a conflict.
3. A configuration with opposite reports always goes to a person. The reports are never outvoted.
4. A report that's loaded twice counts once.
5. No report, withdrawal or release is ever lost or rewritten, even by a crash or by two runs at once.
   A correction adds a reading to a report, and the earlier ones stay in the logbook.
6. A shipped rule that harms nobody is never narrowed or dropped. Without `--exceptions`, a shipped table
   that fits the evidence is proposed again unchanged.
7. No rule reaches past what has shipped without enough evidence.
8. A configuration with a standing report of no effect never gains the workaround.
9. Every laptop that's in the inventory or was ever reported on is listed if its treatment would change.
10. Neither a file nor a correction brings in hardware or firmware that could be read as a pattern, apart
    from a rule's lone `*`.
11. A withdrawn report never counts as evidence.
12. No laptop that a closed exception keeps out gains the workaround.
13. Joining never takes the workaround from a laptop, and never gives it to one with standing harm.
14. A saved table, read back, treats every laptop as the proposal said.
15. A corrected report of harm protects the configuration that it now names.
16. Correcting a report never changes its workaround or its outcome, or any other report.
17. `--out` never destroys a report or a note.
18. No range grows from one series of firmware into the other.
19. A laptop that a closed exception keeps from the workaround is still behind a closed one once the proposal
    ships, unless harm drops that whole rule.

## Other rules
- One bad row, or an id that's already used for a different report, keeps all of that run's files out.
- A file with a second header, as when two have been joined, is refused.
- An id or a workaround's name may have a `*` among other characters. `--out` may replace an earlier
  table whose hardware or firmware has one.
- Any other column keeps `--out` from replacing a table, even one that has no name or no values.
- Firmware with `..` in it is one revision, though it prints as a range does.
- Every report needs an id. Ids are shared by all workarounds, and are compared as names are.
- Harm stands until a person withdraws it, or corrects it to another configuration. Age, newer firmware and
  reports of help don't end it.
- Only `correct` can take a report back to an earlier reading.
- A withdrawn report can't be corrected, even to what it says already.
- A value for `correct` that a file couldn't give, such as a blank or `aster*`, is a wrong command line.
- A withdrawal can't be undone, and loading the report again doesn't bring it back. Give it a new id.
- A conflict with harm gets no workaround while it waits. One with no effect gains none, and isn't a
  reason to narrow a rule.
- "No effect" stops a rule from widening onto a configuration, unless a shipped rule matches it already.
- A new rule always names some hardware. One that names only a panel has one revision or all of them.
- Of two rules that could be stretched from the same revision, one whose other end is `*` comes last.
- A harmful rule is cut so that its confirmed configurations need the fewest rules, and then so
  that the fewest fields close and the fewest known configurations lose the workaround, and last into the
  fewest parts. Its firmware is cut only where it names a model or a board, so it may come to name the
  only one that's known. Parts with no known configuration are dropped, and so are those with harm and
  nothing confirmed.
- To choose exceptions, each configuration to keep out offers five kinds: its board; its model; its panel;
  all three; and all three with its run of revisions to keep out. Any confirmed revision of that hardware
  breaks a run. An offer is skipped if it would take a confirmed configuration from the rule. The one that
  keeps out the most that remain is taken, then the earlier kind, then the first in table order, and so on.
- When a rule gains exceptions, a new or an open one that lies inside another is left out.
- A stretched rule keeps an exception as it was written if that's open already, was gained in this proposal, or
  had no overlap with the old cells. It takes on none of another rule's, unless that's written as one of its own.
- A rule isn't stretched to a configuration that one of its exceptions matches.
- A rule that gains exceptions stays even if it's inside another, unless a joined or wider rule replaces it.
- One rule is wholly inside another if its cells are, and if what each of the other's exceptions takes
  from those cells lies inside a single exception of its own.
- A rule isn't stretched or joined into the cells of one that it can't replace, even if that would save the
  most. A part of a cut rule has no exceptions, and replaces a rule with its cells.
- A rule that gains an exception and is then stretched is `new`, and not `narrowed`.
- One confirmed configuration opens all of an exception, even one that was written by hand. An exception is
  forgotten once no rule in the shipped table has it.
- A wider rule that would reach into a closed exception is passed over, and isn't trimmed to fit. A shipped
  rule that reaches into another's closed exception stays, but isn't stretched.
- Of joined rules, the one that saves the most is taken first, then the one with the fewest `*`, and then
  the first in table order.
- `harms` names a rule only if it matched, exceptions included. Rules that differ only in their exceptions
  are listed as one.
- `shipped` records a fact, so it accepts a table that matches harm, and warns. A workaround that the
  table leaves out has no shipped rules. The same table twice in a row is one release.
- The known configurations are the inventory's, and those in standing reports on any workaround, as they
  now read. Only they count in cutting a rule or choosing laptops to borrow.
- A configuration that has reports only on other workarounds is listed as `untested`, even if those
  were withdrawn.
- Laptops to borrow are ranked: gets the workaround beside a harmed neighbor, would gain it, would lose
  it, is without it between help and harm, is without it beside help, has it already. A neighbor
  differs in one field. Within a rank, those that need no flashing come first, and then those with more
  confirmed or harmed neighbors.
- A known laptop may be suggested with the next or previous firmware seen on its model and board. Each
  combination of hardware is suggested once for a workaround.
- A damaged logbook is never replaced.
- The line about a new logbook has its name as it was given. A run that's refused doesn't write it.
