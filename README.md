# quirks

`quirks` is a command that works out which laptops need a workaround. It's for an operating system team
whose workarounds help some laptops and harm others. You give it field reports, each of which says whether a
workaround helped one *configuration*: a model, a panel, a board and a firmware revision.

It remembers every report, and proposes short matching rules that stay close to the ones you have shipped. No
proposed rule matches a configuration that was reported as harmed, unless you withdraw or correct that report.
Each proposal also lists the configurations whose treatment would change, the conflicts that a person has to
decide, and the untested laptops most worth borrowing.

## Try it

The main job is to add reports, save the proposed rule table, and record that table once it ships. Run these
from the project's folder:

    stet build -o tmp/quirks
    tmp/quirks inventory examples/inventory.csv
    tmp/quirks add examples/january.csv
    tmp/quirks propose --out table.csv
    tmp/quirks shipped table.csv

January's reports give one rule for three models. February's show that it harms one of them, so it's cut
around that firmware. The proposal begins like this:

    $ tmp/quirks add examples/february.csv
    Added 3 reports (0 already known).

    == disable-psr ==

    Proposed rules: 3
      MODEL     PANEL  BOARD  FIRMWARE  CONFIRMED  CHANGE
      *         lx140  k7     1.2..1.4  2          narrowed
      *         lx140  k7     1.10      1          narrowed
      cedar 15  lx140  k7     1.12      1          new

    Shipped rules to remove: 1
      MODEL  PANEL  BOARD  FIRMWARE   WHY
      *      lx140  k7     1.2..1.10  harms birch 13 / lx140 / k7 / 1.7

## Files

The command reads three kinds of file, which are all CSV with a header. Columns may be in any order, and
other columns are ignored.

| File | Columns |
|-|-|
| Reports | `id`, `workaround`, `model`, `panel`, `board`, `firmware`, `outcome` |
| Inventory | `model`, `panel`, `board`, `firmware` |
| Rule table | `workaround`, `model`, `panel`, `board`, `firmware_from`, `firmware_to` |

An outcome is `helped`, `harmed` or `no effect`. A report's id is what makes it count once.

In a rule, a `*` by itself matches anything, and the firmware includes both ends. There are no other patterns,
so a file is refused if a model, panel, board or firmware has a `*` among other characters, as `aster*` does.

Names are compared without regard to case or extra spaces, and are written in lower case. Numbers in firmware
are ordered as numbers, so 1.9 is before 1.10. Whatever applies the table has to match in the same way.

Revisions that begin with a digit are one *series*, and all others, such as `v1.4` and `unknown`, are a
second that sorts after it. No range grows from one into the other, so help on `1.2` and `v1.4` gives two
rules. Firmware `*`, a range that has shipped, a part that's cut from one and an exception may have both.

A rule table with [exceptions](#exceptions) also has `except_model`, `except_panel`, `except_board`,
`except_from` and `except_to`, all five or none. A row leaves all five blank, or fills them as it would a
rule's. Rows that are alike in the other six are one rule, with all their exceptions. `--out` writes these
columns, with a row for each exception, only if there is one. A table that has none of the five is refused if it
has another column whose name begins with `except`, in any case, since its exceptions would be lost.

## Commands

| Command | What it does |
|-|-|
| `add FILE...` | It remembers the reports, and prints the proposal. |
| `propose [--out FILE]` | It prints the proposal, and saves its rule table if you ask. |
| `shipped FILE` | It records the whole table that's now in the field, which may be written by hand. |
| `inventory FILE` | It replaces the list of laptops that exist, tested or not. The list is optional. |
| `withdraw ID --reason TEXT` | It stops counting a report. |
| `correct ID --model NAME` | It fixes a typo in a report, and also takes `--panel`, `--board` and `--firmware`. |
| `harms` | It lists every report of harm, with the shipped rules that matched that machine. |

Everything is kept in the *logbook*, which is `quirks.json` or the file that `--book` names. If it's missing,
`add`, `shipped` and `inventory` start it and say so on standard error, and the other commands fail. If you
didn't expect a new logbook, check the folder, since its proposal knows of no earlier harm.

`--out` replaces an existing file only if it's empty, or is a rule table with no columns but its own. Any
other file, even a table with a column of notes or one with no name, is refused and left as it was.

`--borrow N` sets how many laptops are suggested for each workaround (5 by default). The exit code is
0 on success, even with conflicts, 1 if a file or an id is refused, 2 for a wrong command line and 3 if
output was lost.

## Withdrawing and correcting reports

A report is *standing* until it's withdrawn. In the example files, reports 104 and 107 disagree about one
configuration. To settle that, withdraw the wrong side:

    $ tmp/quirks withdraw 104 --reason "loose panel cable"
    Withdrew 104 (disable-psr on aster 14 / ov140 / k7 / 1.2: harmed).

A laptop whose reports on a workaround have all been withdrawn is still listed if its treatment would
change, with `withdrawn` as its evidence.

`correct` needs at least one of its four options, and leaves the other fields as they are. From then on
the report is evidence about the new configuration in place of the old one, under the same id:

    $ tmp/quirks correct 106 --firmware 1.11
    Corrected 106 (disable-psr on cedar 15 / lx140 / k7 / 1.11: helped).

A report can be corrected again, even back to what it said, unless it has been withdrawn. The logbook keeps its
earlier readings. A file that gives any of them finds the report already known, and doesn't undo the correction.
A laptop that it used to name is still listed if its treatment would change, as `untested` if it has no other
report on that workaround.

## How rules change

A configuration is *confirmed* if it was helped, and no standing report says otherwise. If one does, that's
a *conflict*, which waits for a person to withdraw the wrong side. Meanwhile, one with harm gets no workaround.
A report of no effect never narrows a rule, but it stops a rule from widening onto that configuration, unless a
shipped rule matches it already.

A proposal is made from the shipped table in four steps:

1. A shipped rule that matches no harm stays, unless a wider rule takes its place.
2. One that matches harm is cut into parts that don't, by naming more hardware or splitting its
   firmware. If it has exceptions already, it gains more instead.
3. A confirmed configuration that's left over stretches the firmware of a rule that has its hardware,
   or else gets a new rule. Of the rules that could be stretched, those with the fewest `*` in their hardware
   are taken, and of these the closest below and the closest above compete. The one whose nearer end shares
   more leading numbers with the report wins, then the one that differs less in the next number, and
   otherwise the lower. **Nearness is judged only by spelling,** and not by how much the firmware changed.
4. A new or stretched rule may have a `*` only where it has been confirmed on three different values,
   and needs three confirmed configurations for each `*`. A new rule that names a model or a board
   never goes past the firmware that was confirmed.

## Exceptions

**Whatever applies the table has to understand exceptions before you ship any.** If it ignores those
columns, or takes each row for a rule of its own, it gives the workaround to the very laptops that were
kept out, and harms them.

A rule's own hardware and firmware are its *cells*, and an exception takes some laptops out of them. A rule
matches a laptop only if none of its exceptions does. Another rule may still match it. A list of rules ends
with an EXCEPT column if any of them has one. After the commands above, the proposal begins like this:

    $ tmp/quirks propose --exceptions
    == disable-psr ==

    Proposed rules: 2
      MODEL     PANEL  BOARD  FIRMWARE   CONFIRMED  CHANGE  EXCEPT
      *         lx140  k7     1.2..1.11  4          new     birch 13 / lx140 / k7 / 1.7
      aster 14  ov140  k7     1.2        1          new     none

`add` and `propose` both take `--exceptions`, which gives shorter tables by doing two things:

- In step 2, every rule that matches harm gains exceptions in place of being cut. They take no confirmed
  configuration from it. If one would take all of the rule, it's dropped.
- After step 4, rules are joined, even in a table that fits the evidence. A joined rule names some
  hardware, and runs from its lowest confirmed revision to its highest, or has all firmware if it names
  only a panel. One with an end in each series is passed over. It has exceptions for harm, and for no
  effect that no shipped rule matches. It needs step 4's evidence, and three more confirmed configurations
  for each exception. It replaces the rules that are wholly inside it, if that lowers the count of rules
  plus exceptions.

You may also write exceptions by hand. A shipped exception is *closed* while no confirmed configuration
matches both it and its rule's cells. With or without the option, no new or stretched rule reaches into
that overlap, and a joined rule that would starts with that exception. A confirmed configuration inside
an exception is covered as any other that's left over.

A closed exception stays, even inside another. If it would be open as written in a stretched or joined rule,
that rule carries just its overlap with the cells that shipped. Say that `aster / lx / * / 1..5` except
`* / * / k9 / *` is stretched to 7, and k9 was helped on 6. Then the exception becomes
`aster / lx / k9 / 1..5`. A wider rule that would still open or lose a closed exception is passed over.

**An exception can still end in two ways,** even if it was written by hand:

- Harm can drop a whole rule with its exceptions.
- Later help anywhere inside an exception and its rule's cells opens all of it, even help for a laptop that it
  didn't keep out until its rule grew.

Later proposals may then give the workaround to the laptops that it kept out, unless they have a standing
report of harm or no effect. So read the list of changes before you ship.

## Limits

- **Each spelling is a different revision.** 1.4, 1.04, 1.4.0 and v1.4 are four revisions, so harm that's
  reported on one doesn't protect another. `correct` mends a report that has the wrong one.
- **Some spellings are misordered.** Hexadecimal `0x1A` sorts before `0x02`, so help on `0x19` and `0x1A` gives
  a range that takes in `0x02`. In the second series, `unknown` and `v1.4` make a range too.
- Firmware with `..` in it is one revision, though it prints as a range does. So harm on `1.3..1.5` doesn't
  protect 1.4.
- A few invisible characters, such as U+FE0F, make a different name.
- A misspelled workaround isn't pointed out, and `correct` can't mend it.
- Two lone `"` in a file, such as ditto marks in a column of notes, swallow the rows between them.
- Recording a table that leaves out a workaround ends its rules, with no warning.

A proposal from 10,000 reports takes about a second, and one from 100,000 about 5 to 20 seconds, with or
without exceptions. If all of those are on one workaround, a fifth are against it and a table with thousands of
rules has shipped, it can take two minutes.

## What's proved

These hold for every proposal, with or without `--exceptions`. "Shipped" means in the latest recorded table.

- No proposed rule matches a configuration with a standing report of harm. After a correction, that's the
  configuration that the report now names.
- Every configuration with a standing report of help is covered by a rule or listed as a conflict.
- The conflicts are exactly the configurations with a standing report of help, and another of harm or of
  no effect.
- A configuration with a standing report of no effect never gains the workaround.
- No laptop loses a workaround that it gets from a shipped rule which matches no harm.
- If a workaround's shipped rules match no harm and cover all that's confirmed, they're proposed again
  unchanged, unless you pass `--exceptions`.
- Cutting a rule, or giving it exceptions, never makes it match more.
- No laptop that a closed exception keeps out gains the workaround.
- A laptop that a closed exception keeps from the workaround is still behind a closed one, which is no wider,
  once the proposal ships. This leaves out a rule that matches harm and is dropped whole. Which harmful rules
  are dropped is only tested.
- Joining takes the workaround from no laptop.
- A laptop gains a workaround only if it has helped the same model, panel and board together, or has helped
  three configurations that each share at least one of those with the laptop.
- A rule that reaches outside the shipped ones needs evidence:
  - It names some hardware, matches a confirmed configuration, and has what step 4 asks for each `*`.
  - If it names only a panel, it has one revision or all of them.
  - Otherwise, each end of its firmware was confirmed on hardware that it matches, or goes no further than
    a shipped rule for that hardware.
- A rule matches firmware of both series only if it names just a panel and has all firmware, or if a shipped
  rule for its hardware had both.
- The list of changes has every laptop that would gain or lose the workaround, if it's in the inventory or
  any report has ever named it. It has no others.
- A proposal never has two rules that differ only in their exceptions, which a saved table would merge.
  That the saved table reads back as it was proposed is only tested.

These hold for the logbook:

- Loading a report again changes nothing. A known id is refused only if it comes with something that its
  report has never said, before or after a correction.
- No command loses or alters a withdrawal or a recorded table, or loses a report or what it used to say.
  Only `correct` changes a report. This doesn't cover the file that `--out` replaces.
- A correction sets the fields that you give. It changes nothing else in that report, and no other report,
  nor the inventory or a recorded table. Any report can be corrected unless it was withdrawn.
- Recording a table makes it the shipped one, and changes nothing else.

The proofs have these limits:

- They begin after the files have been read, and end before anything is written or printed. They don't rule
  out a crash.
- They take spellings, the order of firmware and each revision's series as given. Once a range that came
  from a misspelled revision has shipped, correcting the report doesn't narrow it.
- They don't say that the rules are short or well chosen. A program that never widened or joined a rule
  would satisfy them, and so would one that dropped every harmful rule whole and covered only what's
  confirmed.

## What's checked on every run

- Cutting, choosing exceptions, widening and joining only suggest rules. Each is tried against the
  reports of harm before it's used. A wider or joined one is also tried against those of no effect that
  no shipped rule matches, against the closed exceptions, and for a rule with the same cells that it
  can't replace. A stretched one is tried for a closed exception that it would lose. The proofs above rely
  on that.
- Each model, panel, board and firmware in a CSV file is tried for a `*` as it's read. It's proved that
  none gets past that check into a report, an inventory or a table. Which spellings the check refuses,
  and its message, are only tested. So is that `correct` makes the same check of its options.
- `--out` must never destroy a logbook, a report or a note. What's checked is that the file is empty, or
  reads as a rule table and has no other column.

## What's only tested

Tests, and no proofs, cover these:

- Reading and writing the files, matching up spellings, that firmware is ordered by its numbers, and which
  series a revision is in.
- That each command does its job with what it read: that `add` records every report in its files, for
  example, that `correct` takes each option for the right field, and that `--out` saves the table that was
  proposed.
- That rules do widen when the evidence allows it, and which rules are chosen among the safe ones, such as
  the nearest one to stretch.
- Which exceptions are chosen, which rules are joined, that this shortens the table, and that a joined
  rule has three more confirmed configurations for each exception. Generated histories compare these
  with a slow model, and read each table back.
- That the rules are the very ones that would be proposed if the withdrawn reports had never come in, and
  the corrected ones had been right from the start.
- All that's printed, including the laptops to borrow, the list of harms and the warnings of `shipped`.
  Generated histories of reports, corrections, withdrawals and releases for two workarounds compare each
  row with a plain model.
- Which commands start a missing logbook, and that they say so.
- That the logbook survives a kill, a power loss, a failing disk and several runs at once.

## Earlier versions

Once a report has been corrected, or a table with exceptions has shipped, earlier versions of this command
refuse the logbook.

A logbook from an earlier version may have names such as `aster*`. They stay plain names, and `--out` may
replace a table that has them. To keep one out of the proposed rules, correct or withdraw its report, or record
a corrected table or inventory.
