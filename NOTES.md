# Notes

## Open questions about the spec
- **Should a named pipe be refused as the logbook or the factors?** One has always worked there, and still
  does. But two runs that are both given it as a CSV file aren't kept apart, so one may get only some of the
  rows. That's the one known exception to rule 17. Stet won't give a reader an exclusive lock, and letting
  the Rust library take one would stop CSV files in /dev/stdin or /dev/shm from being read.
- **Should a stable weighing of exactly the tare call for an officer?** It's accepted as an empty box, since
  the rule for light weighings only covers rejected ones. So with `--tare 40`, just 40 kg of undeclared whole
  tuna with no box gets a line of 0 kg, which is `ok`.

## Rules that must always hold
1. A weighing's product weight is what the scale showed, less the tare, once. Its live weight is that times
   its published factor, in whole grams, rounded half up. It's never less than the product weight.
2. A species is flagged exactly when the gap exceeds the tolerance percentage of the landed weight,
   compared in integers. An exact logbook is never flagged, and declared fish that never came ashore
   always are.
3. No fish is lost or counted twice: every weighing is on exactly one species line, or is listed as
   unassigned.
4. A weighing that's unstable, or whose product weight is negative, is rejected as it arrives, and never
   reaches a total.
5. Every species in this landing's logbook rows has a line, with all that they declare for it. A species
   that's neither in those rows nor landed has none.
6. No landing's figures are made from part of a session, or from another landing's.
7. A landing exits with 0 only if nothing is flagged, nothing is unassigned, and no weighing is marked
   as not weighed again.
8. A valid logbook row that names another landing never changes this landing's figures.
9. A line says `ok` only if its species is within tolerance, and has no weighing that's unassigned or not
   weighed again.
10. A day's report overlooks nothing: every landing that the logbook or a file names has exactly one row,
    and every session file is in exactly one of the two tables, once.
11. In a day's report, a landing is `ok` exactly when it has one file, and a run for it alone would exit
    with 0.
12. Another landing's files or valid logbook rows never change a landing's figures or result.
13. A tare of zero gives the same report and exit code as no tare.
14. A tare never adds to a landed weight, and never changes what the logbook declared.
15. With the same tare, a landing has the same totals in a day's report as when it's run alone.
16. A landing never exits with 0 while a species that the scale showed any weight of has no line.
17. Another run of this program never changes the figures in a run's report.
18. Every line of an accepted logbook is its headings, a blank row, or one estimate.

## Other rules that a user would notice
- Each weighing is rounded, so a line is the sum of its weighings.
- A weighing is unassigned if it isn't whole, and has no published factor for its species and form.
- A species that's landed but not declared gets a line with an estimate of zero, so it's flagged at any
  tolerance below 100%.
- No tolerance or factor is built in. Both are passed on every run, and one tolerance applies to all
  species.
- Species and forms match in any ASCII case, and spaces around them are ignored. A landing's name has
  to match the scale's exactly.
- On the scale's lines, a landing's name, a species and a form are one word each.
- An invisible character that isn't a space is part of a code, so two lines may look like one species.
- CSV columns may be in any order, and spaces around a heading or a cell are ignored. A file is refused
  if it names any column twice, even one that isn't used, or if a row has too many or too few cells.
  Any number of headings may be blank.
- A CSV row whose cells are all blank is skipped, wherever it is and however many cells it has. It still
  counts in line numbers. So where a message says "the first row", it means the first that isn't blank.
- A line break in a CSV cell is an LF or a CR. It's refused even if the row is otherwise blank.
- A factor table is refused if it gives one product two different factors, or whole fish any factor
  but 1.
- A number with too many decimals is refused, and never rounded, unless the extra ones are zeros.
- An option that's given twice is refused. Two logbooks or sessions aren't combined.
- A code or a name of any length is shown whole. If it's over 64 bytes, its row isn't lined up with the
  others. A long reason for refusing a file doesn't put its row out of line.
- A stable weighing whose product weight is zero, such as an empty box, is accepted.
- An empty box doesn't settle an earlier weighing. If it's unstable, it has to be weighed again, since it
  can't be told from fish with no box.
- A line from the scale that can't be understood, or anything after CLOSE, refuses the whole session,
  since it might be a weighing. Blank lines are skipped.
- There's no time limit on a session, and a named pipe's writer has to close it after CLOSE.
- A named pipe goes to the first run that asks for it, even if the scale then opens another landing's
  session, which that run refuses. A later run waits a quarter of a second for it, and no longer.
- A run is also refused if its logbook or its factors are a pipe that another run is taking a session from.
- The name after `--scale` or `--day` has to be UTF-8, and can't be a shell's `<(…)`.
- The name of a file in a day's folder needn't be UTF-8. Its other bytes are shown as U+FFFD, and it has to
  be renamed before its landing can be run alone.
- An entry is checked to be a plain file just before it's opened, so the folder's entries mustn't be
  swapped for links or pipes during a run.
- A file in a day's folder that can't be opened is refused with the system's message, and belongs to no
  landing. Nor does a link, even to a valid session.
- If a species' total is too large, even in the logbook, that landing's file is refused and the day goes
  on. A landing's totals over all species have no such limit.
- "Allowed kg" is rounded down to a gram, so a species is flagged exactly when the size of the gap
  shown is above it.
