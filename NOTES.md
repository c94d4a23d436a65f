# Notes

There are no open questions. README.md explains the terms that are used here.

## Rules that must always hold
1. No proposed rule, joined or not, matches a configuration with a standing report of harm. After a
   correction, that's the configuration that the report now names.
2. Every configuration that was helped is covered by a proposed rule, or is listed as a conflict. One with
   opposite reports always goes to a person, and the reports are never outvoted.
3. A report that's loaded twice counts once, and a withdrawn one never counts as evidence.
4. No report, withdrawal or release is ever lost or rewritten, even by a crash or by two runs at once.
   `--out` never destroys a report or a note.
5. A correction adds a reading to a report, and the earlier ones stay in the logbook. It never changes the
   report's workaround or its outcome, or any other report.
6. A shipped rule that harms nobody is never narrowed or dropped, and joining never takes the workaround
   from a laptop. Without `--exceptions`, a shipped table that fits the evidence is proposed again unchanged.
7. No rule reaches past what has shipped without enough evidence, and no range grows from one series of
   firmware into the other.
8. A configuration with a standing report of no effect never gains the workaround.
9. No laptop that a closed exception keeps out gains the workaround. If the exception keeps it from the
   workaround, it's still behind a closed one once the proposal ships, unless harm drops that whole rule.
10. Every laptop that's in the inventory or was ever reported on is listed if its treatment would change.
11. Neither a file nor a correction brings in hardware or firmware that could be read as a pattern, apart
    from a rule's lone `*`.
12. A saved table, read back, treats every laptop as the proposal said.

## Other rules

### Reports and the logbook
- One bad row, a second header (as when two files have been joined), or an id that's already used for a
  different report keeps all of that run's files out.
- Every report needs an id. Ids are shared by all workarounds, and are compared as names are.
- Harm stands until a person withdraws it, or corrects it to another configuration. Age, newer firmware and
  reports of help don't end it.
- A withdrawal can't be undone, so a report needs a new id to count again. `correct` refuses a withdrawn
  report even if it would change nothing.
- A value for `correct` that a file couldn't give, such as a blank or `aster*`, is a wrong command line.
- `shipped` records a fact, so it accepts a table that matches harm, and warns. The same table twice in a
  row is one release.
- A damaged logbook is never replaced.
- The line about a new logbook has its name as it was given. A run that's refused doesn't write it.

### Cutting, stretching and joining
- The known configurations are the inventory's, and those in standing reports on any workaround, as they
  now read. Only they count in cutting a rule or choosing laptops to borrow.
- A harmful rule is cut so that its confirmed configurations need the fewest rules, and then so that the
  fewest fields close and the fewest known configurations lose the workaround, and last into the fewest
  parts. Its firmware is cut only where it names a model or a board, so it may come to name the only one
  that's known. Parts with no known configuration are dropped, and so are those with harm and nothing
  confirmed. A part has no exceptions, and replaces a rule with its cells.
- Letters don't count in how near two revisions are, so for help on `b5` a rule that ends at `a5` beats one
  that starts at `b7`. A revision that has run out of numbers goes on with 0, so `1.2` is 1 away from `1.2.1`.
  Of two rules that could be stretched from the same revision, one whose other end is `*` comes last.
- Of joined rules, the one that saves the most is taken first, then the one with the fewest `*`, and then
  the first in table order.
- A wider rule can replace one that's wholly inside it. That means that the inner rule's cells are inside its
  own, and that what each of its exceptions takes from those cells lies inside a single exception of the
  inner rule. A rule isn't stretched or joined into the cells of one that it can't replace, even if that would
  save the most.

### Exceptions
- To choose exceptions, each configuration to keep out has five kinds: its board; its model; its panel;
  all three; and all three with its run of revisions to keep out. Any confirmed revision of that hardware
  breaks a run. One that would take a confirmed configuration from the rule is skipped. The one that
  keeps out the most that remain is taken, then the earlier kind, then the first in table order, and so on.
- When a rule gains exceptions, a new or an open one that lies inside another is left out. The rule stays
  even if it's inside another, unless a joined or wider rule replaces it.
- A rule isn't stretched to a configuration that one of its exceptions matches. A stretched rule keeps an
  exception as it was written if that's open already, was gained in this proposal, or had no overlap with the
  old cells. It takes on none of another rule's, unless that's written as one of its own.
- A wider rule that would reach into a closed exception is passed over, and isn't trimmed to fit. A shipped
  rule that reaches into another's closed exception stays, but isn't stretched.
- A stretch that would swallow another rule's closed exception is passed over, even if a wider closed one
  would keep the same laptops out, since the wider one is easier to open.
- An exception is forgotten once no rule in the shipped table has it.

### What's printed
- A rule that gains an exception and is then stretched is `new`, and not `narrowed`.
- `harms` names a rule only if it matched, exceptions included. Rules that differ only in their exceptions
  are listed as one.
- A configuration that has reports only on other workarounds is listed as `untested`, even if those
  were withdrawn.
- Laptops to borrow are ranked: gets the workaround beside a harmed neighbor, would gain it, would lose
  it, is without it between help and harm, is without it beside help, has it already. A neighbor
  differs in one field. Within a rank, those that need no flashing come first, and then those with more
  confirmed or harmed neighbors.
- A known laptop may be suggested with the next or previous firmware seen on its model and board. Each
  combination of hardware is suggested once for a workaround.
