# Notes

## Open questions
- **What makes two reports the same report?** The spec doesn't say. Each one has to have an id, since
  otherwise a second harmed machine couldn't be told from an old file that's loaded again.
- **When does a report of harm stop standing?** Only when a person withdraws it, with a reason. Age,
  newer firmware and any number of reports of help don't end it.
- **Is "no effect" the opposite of "helped"?** It's taken to be, so that pair goes to a person too.
- **Are firmware 1.04 and 1.4 one revision?** They're taken to be two, which sort next to each other.

## Rules that must always hold
1. No proposed rule matches a configuration with a standing report of harm.
2. Every configuration that was helped is covered by a proposed rule, or is listed as a conflict.
3. A configuration with opposite reports always goes to a person. The reports are never outvoted.
4. A report that's loaded twice counts once.
5. No report is ever lost or rewritten, even by a crash or by two runs at once.
6. A shipped rule that harms nobody is never narrowed or dropped, and a shipped table that fits the
   evidence is proposed again unchanged.
7. No rule reaches past what has shipped without enough evidence.
