# Notes

## Rules that must always hold
1. A weighing's product weight is what the scale showed, less the tare, once. Its live weight is that times
   its published factor, in whole grams, rounded half up. It's never less than the product weight.
2. A tare never adds to a landed weight, and never changes what the logbook declared.
3. A weighing that's unstable, or whose product weight is negative, is rejected as it arrives, and never
   reaches a total.
4. No fish is lost or counted twice: every accepted weighing is on exactly one species line, or is listed
   as unassigned.
5. Every line of an accepted logbook is its headings, a blank row, or one estimate.
6. Every species in this landing's logbook rows has a line, with all that they declare for it. A species
   that's neither in those rows nor landed has none.
7. A species is flagged exactly when the gap exceeds the tolerance percentage of the landed weight,
   compared in integers. An exact logbook is never flagged, and declared fish that never came ashore
   always are.
8. Nothing passes unchecked. A line says `ok` only if its species is within tolerance and has no uncounted
   weighing, which is one that's unassigned or not weighed again. A landing exits with 0 only if nothing is
   flagged or uncounted, and every species that the scale showed any weight of has a line.
9. A landing's figures are made from the whole of its own session. Another landing's files or valid logbook
   rows never change its figures or its result, whether it's run alone or in a day.
10. A day's report overlooks nothing: every landing that the logbook or a file names has exactly one row,
    and every session file is in exactly one of the two tables, once.
11. A day's report agrees with a run for one landing that has the same options. The landing has the same
    totals in both, and it's `ok` exactly when it has one file and that run would exit with 0.
12. Another run of this program never changes the figures in a run's report. The one exception is that two
    runs which share a pipe as the logbook or the factors may each get only some of its rows.

## Other rules that a user would notice
- Each weighing is rounded, so a line is the sum of its weighings. The lines are in order of species, and
  the listed weighings in order of arrival.
- A species that's landed but not declared has an estimate of zero, so it's flagged at any tolerance below
  100%.
- No tolerance or factor is built in. Both are passed on every run, and one tolerance applies to all
  species.
- On the scale's lines, a landing's name, a species and a form are one word each. The landing's name has
  to match the one on the command line exactly.
- An invisible character that isn't a space is part of a code, so two lines may look like one species.
- CSV columns may be in any order, and spaces around a heading or a cell are ignored. A file is refused
  if it names any column twice, even one that isn't used, or if a row has too many or too few cells.
  Any number of headings may be blank.
- A CSV row whose cells are all blank is skipped, wherever it is and however many cells it has. It still
  counts in line numbers. So where a message says "the first row", it means the first that isn't blank.
- A CSV file that's cut short in its last number is still accepted, with the digits that are left.
- A line break in a CSV cell is an LF or a CR. It's refused even if the row is otherwise blank.
- A factor table is refused if it gives one product two different factors, or whole fish any factor
  but 1.
- A number with too many decimals is refused, and never rounded, unless the extra ones are zeros.
- An option that's given twice is refused. Two logbooks or sessions aren't combined.
- A code or a name of any length is shown whole. If it's over 64 bytes, its row isn't lined up with the
  others. A long reason for refusing a file doesn't put its row out of line.
- A line from the scale that can't be understood, or anything after CLOSE, refuses the whole session,
  since it might be a weighing. Blank lines are skipped.
- There's no time limit on a session.
- A named pipe goes to the first run that asks for it, even if the scale then opens another landing's
  session, which that run refuses. A later run waits a quarter of a second for it, and no longer.
- The name after `--scale` or `--day` has to be UTF-8, with no line break in it. It can't be a shell's
  `<(…)`, or anything in /dev, /proc or /sys.
- The name of a file in a day's folder needn't be UTF-8. Its other bytes are shown as U+FFFD, and it has to
  be renamed before its landing can be run alone.
- An entry is checked to be a plain file just before it's opened, so the folder's entries mustn't be
  swapped for links or pipes during a run.
- A file in a day's folder that can't be opened is refused with the system's message, and belongs to no
  landing. Nor does a link, even to a valid session.
- In a day, a species' total that's too large refuses that landing's file, even if it's the logbook's total.
  A landing's totals over all species have no such limit.
- "Allowed kg" is rounded down to a gram.
