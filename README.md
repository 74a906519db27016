# Catch landing reconciliation

Compares a boat's logbook with what crossed the dockside scale. It converts each weighing to live
weight, totals each species, and flags those whose estimate is out by more than the tolerance. It can
also rank a whole day's landings for inspection.

## Running it
Building needs Stet, cargo 1.89 or later and a C compiler, on Linux or a Mac. Keep the folder main.foreign
beside the program.

    stet build
    tmp/main L-0042 --logbook example/logbook.csv --factors example/factors.csv \
      --scale example/scale.txt --tolerance 10

```
Landing L-0042, tolerance 10%

Species  Weighings  Logbook kg  Landed kg   Gap kg  Allowed kg  Result
COD              3    1050.000   1101.454  -51.454     110.145  ok
HAD              1     180.000    238.037  -58.037      23.803  FLAGGED
POK              1      95.000     91.500    3.500       9.150  ok

Unassigned weighings
Line  Species  Form    Product kg  Reason
   9  LIN      gutted      24.800  no factor

Rejected weighings
Line  Species  Form    Product kg  Reason
   3  COD      gutted     398.100  unstable
   7  POK      whole       -0.350  negative

1 of 3 species flagged, 1 weighing unassigned, 2 rejected.
```

The gap is the logbook's estimate minus the landed live weight, so a negative gap is undeclared fish.

A rejected weighing counts toward no total, and gives its species no line. If the scale showed more than
zero, it's marked `not weighed again`, unless it's unstable and a later line has an accepted weighing of the
same species and form, whose product weight is above zero. That one may be unassigned, and it settles any
number of earlier ones. **The scale doesn't identify boxes,** so another box of the same product also settles
it, however little is in that box.

A line that isn't flagged says `INCOMPLETE` in place of `ok` if its species has a weighing that's
unassigned or not weighed again. Its figures leave that weighing out, and it isn't counted as flagged.

| Exit code | Meaning |
|-|-|
| 0 | Nothing is flagged, unassigned or marked as not weighed again. |
| 1 | A species is flagged, or a weighing is unassigned or not weighed again. |
| 2 | An input is wrong or can't be read, or the report can't be written. |

## The weight of the box
`--tare KG` gives the weight of one empty box. **It's only for a scale that doesn't take the box off by
itself,** or the box would come off twice. There's one tare for the whole run, whatever the species or form,
and with `--day` it applies to every landing.

A weighing's *product weight* is what the scale showed, less the tare. It comes off once for each weighing,
however many boxes were on the scale, before the factor is applied and the result is rounded. "Product kg"
shows the product weight. Unless the tare is zero, the report's first line shows it, as in
`Landing L-1, tolerance 10%, tare 2.500 kg`.

A weighing that's lighter than the tare has a negative product weight. So it's rejected as `negative`. If the
scale showed more than zero, it may be fish with no box, so it's marked `not weighed again`. A later weighing
can settle it if it's unstable. Nothing settles a stable one, since nobody at the scale knew to repeat it.

A stable weighing of exactly the tare is accepted as an empty box. **Fish of just that weight, with no box,
can't be told from one.**

## A day's landings
`--day FOLDER` takes the place of the landing's name and `--scale`. The logbook is taken to cover that day
alone. It needs a `landing` column, and may have no rows.

    tmp/main --day example/day --logbook example/day.csv --factors example/factors.csv --tolerance 10

```
Day's landings, tolerance 10%

Landing  File      Logbook kg  Landed kg  In doubt kg  Worst species   Gap kg  Result
L-0045   -             80.000          -            -  -                    -  REFUSED
L-0044   -            250.000          -      250.000  -                    -  NOT WEIGHED
L-0042   0600.txt    1325.000   1430.991       82.837  HAD            -58.037  FLAGGED
L-0043   0715.txt     110.000    117.000        0.000  -                    -  ok

Refused files
File      Landing  Reason
0840.txt  L-0045   the session wasn't closed, so weighings may be missing

3 of 4 landings need attention, 1 file refused.
```

Each entry in the folder is one session, unless its name begins with a dot. If it starts with a valid OPEN
line, it belongs to that landing. A refused file doesn't stop the day, and gets the first reason that
applies:
1. `not a plain file`, for a subfolder, link or pipe, which isn't read.
2. `more than one session for this landing`, for each such file, finished or not.
3. The message that a run for that landing alone would give for its session or its totals.

Each landing that the logbook or a file names has a row, with the first result that applies. *Uncounted*
weight is the product weight of the weighings that are unassigned or not weighed again. But a rejected one
that's no heavier than the tare counts for all that the scale showed.

| Result | When | Weight in doubt |
|-|-|-|
| REFUSED | One of its files is refused | Unknown |
| NOT WEIGHED | It has no file | All that it declared |
| NO LOGBOOK | It has no logbook row | Its landed live weight, plus uncounted |
| FLAGGED | A species is flagged | By species |
| INCOMPLETE | A weighing is unassigned or not weighed again | By species |
| ok | Otherwise | Zero |

"By species" adds up each species' uncounted weight and, if it's flagged, the size of its gap. If that gap
is positive, the two may be the same fish, so only the larger counts. The worst species is the flagged one
with the largest size of gap, or on a tie the first in order of species.

REFUSED rows come first and ok rows last. The rest go by weight in doubt, largest first. Ties go by the
bytes of the landing's name, and refused files by the bytes of theirs.

| Exit code | Meaning |
|-|-|
| 0 | Every row is ok and no file is refused, even on an empty day. |
| 1 | A row isn't ok, or a file is refused. |
| 2 | The command line, the logbook or the factors are wrong, the folder can't be listed, or the report can't be written. |

## Inputs
- **`--logbook`** is a CSV with the columns `species` and `live_kg` (up to 3 decimals). Rows for the
  same species are added up. If it also has a `landing` column, only the rows that name this landing
  count, matched exactly apart from surrounding spaces. It's then refused if any row has an empty landing
  or is otherwise invalid, whichever landing it's for, or if no row is for this landing. To declare
  nothing, write a row of 0 kg. Without that column, all rows count, but the logbook is refused if a
  heading contains `landing` in any ASCII case, as `landing_id` does. **Other names, such as `trip`, aren't
  noticed.** With `--day`, each landing gets its own rows, and one that has none is NO LOGBOOK.
- **`--factors`** is a CSV with the columns `species`, `form` and `factor` (at least 1, with up to 6
  decimals). Any form can be listed, and `whole` needs no row. The factors in example/ are only samples.
- **`--tolerance`** is a percentage of the landed weight, such as `10` or `7.5`.
- **`--tare`** is optional, and is in kilograms: zero or more, with up to 3 decimals.
- **`--scale`** is one session's output from the scale, as a file, or as a named pipe that's read until
  its writer closes it. The Rust library's sandbox can't read a device or standard input. `ST` is
  stable, `US` is unstable, and weights are whole grams:

      OPEN L-0042
      ST COD gutted 412350 g
      US COD gutted 398100 g
      CLOSE

Only one run at a time can read a session's named pipe. Any other takes nothing from it, and exits with 2
and `already being read`. A run that has ended, even by being killed, blocks nobody, and any number of runs
can read a plain file at once. **Another program that reads the pipe isn't noticed,** and the weighings that
it takes are lost. A system that can't lock a named pipe refuses it after `--scale`, and only Linux has been
tried.

The logbook or the factors may be a pipe too, but **two runs that share such a pipe may each get only some of
its rows.**

Other columns in either CSV file are ignored, so **don't write a comma in a number.** Under the headings
`species,live_kg,note`, the row `COD,1,500` is read as 1 kg, with the note "500".

**No cell or heading may have a line break in it,** even in a column that's ignored. Two ditto marks (`"`)
count as one such cell, since CSV reads all that's between them as quoted. The file is refused, and the
message gives the line where that row begins.

## What's proved, checked and tested
The proofs hold for all inputs. They start from the rows found in the CSV files, the weighings that the
scale's Rust library reports, and the options as they were read. They end with the rows of the report's
tables and the exit code. What comes before and after is [only tested](#only-tested).

They assume that Stet's libraries keep their claims, and they don't say that the program never crashes or
runs out of memory.

### Proved of one landing
- **The logbook.** Each row for this landing counts once, with exactly the weight written. If a `landing`
  column is found, no other landing's row counts. If not, it's refused if any heading that's found contains
  `landing`. Otherwise the rows are accepted exactly when they're all valid and, if there's such a column, at
  least one is for this landing.
- **Factors.** Each row gives its species and form exactly the factor written. Only whole fish get a factor
  that no row gives.
- **Codes.** Two species or forms match exactly when they differ only in ASCII case or surrounding spaces.
- **The session.** All the weighings come from one session, opened under the landing's name. No report is
  printed until it's closed. It's only refused if the library refuses it or gives no usable answer.
- **Weighings.** Each is kept once, in order, with the tare taken off once. It's accepted exactly when it's
  stable and its product weight isn't negative.
- **A tare** never adds to a species' landed weight, and never changes what the logbook declared.
- **Live weight** is the product weight times the factor, rounded half up to a gram, and is never less
  than the product weight.
- **The lines.** Every accepted weighing is on exactly one species line, or is unassigned because it has no
  factor. A species has one line if it's declared or has an accepted weighing with a factor, and otherwise
  none. The lines are in order of species, and each totals that species alone. A total is only refused as
  too large if it's over 2^63 - 1 grams.
- **The flag.** A species is flagged exactly when its gap exceeds the tolerance percentage of its
  landed weight, which is exactly when the size of "Gap kg" is above "Allowed kg".
- **Weighing again.** A rejected weighing counts as not weighed again exactly as
  [Running it](#running-it) says.
- **The verdict.** A flagged line says `FLAGGED`. Any other says `INCOMPLETE` if its species has a
  weighing that's unassigned or not weighed again, and otherwise `ok`. A line that says `ok` counts every
  accepted weighing of its species.
- **The tables.** Each species line, unassigned weighing and rejected weighing has one row, in order. A
  species' row has its verdict, and its figures to the gram. No table that has rows is left out.
- **The command** reads the logbook and the factors that its options name, and reconciles all that it read
  for this landing, at the given tolerance. It prints that report, and nothing else, on standard output.
- **The exit code,** for a valid command line, is 2 exactly when reading the inputs, totaling or writing
  failed. Otherwise the whole report was written, and it's 1 if anything is flagged, unassigned or not
  weighed again, and 0 if nothing is. When it's 0, every species that the scale showed more than zero of
  has a line, whatever the tare.

### Proved of a day
**Matching a file to its landing, and to that landing's logbook rows, isn't fully proved.** The rules below
take it as done. So it's only tested that an unfinished session counts as one of its landing's files, and
that a landing with no logbook row isn't given another's.

- **The logbook** is split by landing, into the same estimates that each would get alone. Its rows are
  accepted exactly when they're all valid.
- **The sessions.** Every entry in the folder whose name doesn't begin with a dot is one file. Its
  weighings are taken and reconciled as for one landing, with the given tare.
- **Nothing is overlooked.** Every landing that the logbook names, or that a file belongs to, has exactly
  one row, and no other has any. Every file is on one row or is listed once as refused, and never both.
- **Refusals.** A file is refused exactly when the library won't open it, its landing has another file, or
  its session or its totals are refused. That the report gives the right reason is only tested.
- **A row** is made from its own landing's file and estimates. Its result, totals, weight in doubt and
  worst species are as [A day's landings](#a-days-landings) says. It's ok exactly when the landing has a
  logbook row and one file, which isn't refused and has nothing flagged, unassigned or not weighed again.
- **The order** of the rows and of the refused files is as that section says.
- **The report** has one row for each landing and each refused file. Nothing else is printed on standard
  output.
- **The exit code,** for a valid command line, is 2 exactly when reading the logbook or the factors, listing
  the folder or writing failed. Otherwise it's 0 if every row is ok and no file is refused, and 1 if not.

### Checked on every weighing
As each weighing arrives, the program checks that the Rust library rejected it exactly if it's unstable or
the scale showed less than zero. If the library ever got that wrong, the program would stop with code 101
and no report. The proofs about weighings rely on this check. test/wrong_verdict.sh builds the program with
a library that misjudges weighings, and sees it stop.

### Only tested
- All of the Rust code. It reads and numbers the scale's lines, and refuses an unfinished session, another
  landing's, or an entry that isn't a plain file. It's also only tested that it's given the file after
  `--scale`, or the folder after `--day`.
- That no other run takes anything from a session's pipe. test/shared_pipe.py starts other runs before and
  during a session, and kills some.
- Splitting a CSV file into rows and cells, trimming them and finding its columns, `landing` included,
  and that a valid file is accepted.
- Skipping blank rows and refusing a line break in a cell, so that no line of a logbook is overlooked.
- Reading the command line, including the tolerance and the tare, and the exit code for a wrong one.
- Turning a table's rows into lines of text.
- The cells of every table but the species table. That includes the mark `not weighed again`, and all
  the figures and results that a day's report prints.
- The report's first line, headings and summary, and that it grows only in step with its inputs.

test/model.py compares whole reports with an independent model, on up to 100,000 weighings.
test/day_model.py does that for days of up to 2,000 landings with 200 weighings each, and checks their
results and totals against runs for single landings. Both run with and without a tare.
