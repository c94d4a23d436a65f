# Reviews

Both bugs below are fixed, and so is what questions 1, 2, 3, 5 and 8 describe, apart from the limits that
README.md gives. The owner has settled the other questions as built.

## 2027-01-09, at 330e47d

One bug, which needs an unusual file. All that follows was seen in the built program.

Tried:
- 2,000 random histories of reports, corrections, withdrawals and hand-written tables, with and without
  `--exceptions`. A separate matcher checked each saved table for harm, coverage, conflicts and changes.
  Proposing again straight after shipping changed 23 tables, each after an exception had opened (2 and 3).
- Odd CSV (quotes, line ends, short rows, joined files), 17,000 Unicode characters through the logbook and
  a saved table, and wrong command lines for `correct`.
- A logbook that's cut short, empty or behind a link, the program piped into itself, and 40 runs of
  `correct` and `add` at once.
- Up to 100,000 reports on one workaround, and an inventory of 100,000. The slowest run took 24 seconds.

### Bug: `--out` destroys a file of reports that also has `firmware_from` and `firmware_to`

A tracker may export those two columns to say which update a laptop had. With this as new.csv:

    id,workaround,model,panel,board,firmware,outcome,firmware_from,firmware_to
    7,psr,aster 14,lx140,k7,1.4,harmed,1.2,1.4

run `quirks add examples/january.csv`, and then, by a slip, `quirks propose --out new.csv`.

- **Right:** exit 1, and new.csv stays as it was. `add` accepts it as a file of reports, and README.md
  promises that `--out` never replaces one.
- **Seen:** exit 0 with no warning, and new.csv holds the proposed table. Report 7 hadn't been added, so
  it's lost.

### For the owner to decide

These follow the written rules, but could hurt a user. The worst is first. A laptop that gains the workaround
in 1 to 4 is in the list of changes, if it's in the inventory or a report.

1. **Should one stray `v` open a rule to all later firmware?** Help on `1.2` and on `v1.4` for one laptop
   gives the rule `1.2..v1.4`. Letters sort after numbers, so it matches 9.0 and every other later number, on
   two reports. If that ships, correcting `v1.4` to `1.4` doesn't mend it: the rule is `kept`.
2. **Should harm to one laptop end a hand-written exception for another?** Ship `* / p / * / *` except
   `m1 / * / k9 / *`. Harm on `m2 / p / k9 / 1` replaces that exception with `* / * / k9 / *`. Ship that, and
   add help on m3, m4 and m5, each with `p / k9 / 2`. Now `m1 / p / k9 / 2` turns on, though no m1 was ever
   tested. It's the same if the rule was `* / p / k9 / *` except `m1 / * / * / *`, which the harm drops whole.
   No rule is joined or stretched here, so the coming ticket on wider rules may miss both.
3. **A wider rule opens an exception,** as README.md says. Ship `a / p / * / 1..5` except `* / * / k9 / *`,
   and add help on `a / p` with `k1 / 1`, `k2 / 2`, `k3 / 7` and `k9 / 6`. Ship the proposal. With no new
   report, `propose --exceptions` turns on `a / p / k9 / 3`. This is to have its own ticket.
4. **Should `add` say when a file disagrees with a correction?** (NOTES.md asks this too.) With help on 1.2 and
   1.6, correct a harm from 1.4 to 1.8 by mistake. Loading the tracker's file, which rightly says 1.4, prints
   only "already known", and 1.4 turns on as `untested`. In the other order, a file that was fixed before
   `correct` was run is refused with "this one needs its own id", the very thing that `correct` was to end.
5. **Should a table with misspelled exception columns be refused?** With all five headed like `except model`,
   without the underscore, `shipped` ignores them and says nothing. The rule is `kept`, no change is listed,
   and `--out` saves it without its exceptions, so shipping that treats the laptops that were kept out.
6. **Should a near miss in spelling be pointed out?** With help on 1.2 and 1.6, harm on `v1.4` leaves the rule
   `1.2..1.6`, and the proposal doesn't mention that report. README.md warns of this. Harm on the workaround
   `prs` doesn't protect against `psr` either, and `correct` can't mend that.
7. **Should a cell that runs over several rows be pointed out?** If two rows have a lone `"` as a ditto mark
   in a column of notes, CSV makes one cell of all between them. The second row, a report of harm, was left
   out, and the rule covered its laptop. The only sign was a count that was one short.
8. **Should `--out` replace a hand-written table that has a column of notes?** It does, even if that table
   was never recorded, and the notes are lost.

## 2027-01-09, at 08b34fc

A second look at the same code. It found one more bug, and the one in `--out` above is still there. All that
follows was seen in the built program.

Tried:
- Tables with several rules for the same hardware, and releases that leave a workaround out.
- Firmware that's hexadecimal, a range or a placeholder, and names with invisible characters.
- 450 random histories through builds of ea4e125, 7201d7a and 773eca6. Given the same logbooks, today's
  program printed the same answer to all 6,683 commands.
- `correct` when it's killed, can't write its logbook or can't print, and `--out` aimed at standard output,
  a folder and a link to the logbook. Nothing was lost.
- 100 releases, 500 workarounds with an inventory of 50,000 rows, and up to 100,000 reports that arrive over
  several releases. The slowest run took 57 seconds (question 12).

### Bug: a distant rule is stretched over untested firmware, though another is next to the report

With this as table.csv:

    workaround,model,panel,board,firmware_from,firmware_to
    psr,aster 14,lx140,k7,1.0,1.2
    psr,aster 14,lx140,k7,3.1,3.2

and this as new.csv:

    id,workaround,model,panel,board,firmware,outcome
    1,psr,aster 14,lx140,k7,3.0,helped

run `quirks shipped table.csv`, and then `quirks add new.csv`.

- **Right:** `1.0..1.2` is kept, and `3.1..3.2` becomes `3.0..3.2`. SPEC.md asks for cautious widening,
  "preferring small changes to those already shipped". That table is just as short, and leaves 2.x alone.
- **Seen:** `1.0..3.0` and `3.1..3.2`, with or without `--exceptions`. One report on 3.0 turns on all of 2.x,
  which the shipped table left out and nobody has tested. A laptop with 2.0 is in the list of changes, as
  `untested`, if it's in the inventory.

Help on 3.3 instead gives the single rule `1.0..3.3`, while help on 0.9 gives `0.9..1.2` and leaves the gap.
It doesn't take a hand-written table: add help on 1.0 and 3.1 and harm on 2.0, ship the proposal, withdraw the
harm, and add help on 3.0. That gives `1.0..3.0` and `3.1`.

### For the owner to decide

These follow the written rules, but could hurt a user. They're numbered on from the eight above.

9. **Should `shipped` say when a table leaves out a workaround that had rules?** Ship `a / p / k / 1..5` for
   psr, and then a file that has only another workaround's rules. It prints only "Recorded release 2." Harm
   on `a / p / k / 3` now gives "Shipped rules to remove: none" and no changes for psr. If the second file was
   meant as an addition, the harmful rule is still in the field, and only `harms` names it.
10. **Should firmware with `..` in it be refused?** It's taken for one revision, but prints just as a range
    does. Ship `a / p / * / 1.0..2.0` except board k9, with `1.3..1.5` in both `except_from` and `except_to`.
    The proposal shows the exception `* / * / k9 / 1.3..1.5`, yet the rule matches `a / p / k9 / 1.4`. In a
    report, harm on `1.3..1.5` doesn't protect 1.4, which turns on if it was also helped, with no conflict. You
    settled that only `*` is a pattern, but `..` is the program's own way to write a range.
11. **Does any vendor number its firmware in hexadecimal?** `0x1A` sorts before `0x02`. So help on the
    neighbors `0x19` and `0x1A` gives the rule `0x1a..0x19`, which turns on `0x02` and `0x10` too. A
    hand-written rule from `0x19` to `0x1A` is refused as running backward.
12. **Is a minute too long for 100,000 reports?** README.md says about 5 to 20 seconds. Take one workaround,
    2,000 models and 60 revisions, with a fifth of the reports at random harmed or no effect. The first 50,000
    took 12 seconds. After shipping that proposal, adding the other 50,000 took 57, and gave 21,325 rules.
13. **Should every invisible character be ignored or refused?** Most that I tried are, but not U+FE0F, U+034F,
    U+2063, U+180E, U+3164 or U+E0001. Help on `aster™`, and harm on the same with U+FE0F after it, as an emoji
    keyboard may type it, make no conflict. The laptop gets the workaround.
