# Catch landing reconciliation

This command helps a fishery officer decide which landings to inspect. It compares a boat's logbook with
what crossed the dockside scale, and flags each species whose estimate is out by more than the tolerance.
It can also rank a whole day's landings.

## Checking one landing
You need Stet, cargo 1.89 or later and a C compiler, on Linux or a Mac. Only Linux has been tried. Keep the
folder main.foreign beside the program.

    stet build
    tmp/main L-0042 --logbook example/logbook.csv --factors example/factors.csv \
      --scale example/scale.txt --tolerance 10

```
Landing L-0042, tolerance 10%

Species  Weighings  Logbook kg  Landed kg   Gap kg  Allowed kg  Result
COD              3    1050.000   1101.454  -51.454     110.145  ok
HAD              1     180.000    238.037  -58.037      23.803  FLAGGED
POK              1      95.000     91.500    3.500       9.150  ok

Unassigned weighings
Line  Species  Form    Product kg  Reason
   9  LIN      gutted      24.800  no factor

Rejected weighings
Line  Species  Form    Product kg  Reason
   3  COD      gutted     398.100  unstable
   7  POK      whole       -0.350  negative

1 of 3 species flagged, 1 weighing unassigned, 2 rejected.
```

"Landed kg" is live weight, which is each weighing's product weight times the factor for its species and
form. The gap is the logbook's estimate minus that, so a negative gap is undeclared fish. The tolerance is a
percentage of the landed weight, such as `10` or `7.5`. A species is `FLAGGED` if the size of its gap is
above "Allowed kg".

| Exit code | Meaning |
|-|-|
| 0 | Nothing is flagged or uncounted. |
| 1 | A species is flagged, or a weighing is uncounted. |
| 2 | An input is wrong or can't be read, or the report can't be written. |

### Uncounted weighings
Two kinds of weighing are in no total, and give their species no line. One is *unassigned* if there's no
factor for it, and *rejected* if it's unstable or its product weight is negative.

A rejected weighing is marked `not weighed again` if the scale showed more than zero and nothing settles it.
Only an unstable one can be settled. That takes a later accepted weighing of the same species and form, with
a product weight above zero. The later one may be unassigned, and it settles any number of earlier ones.
**The scale doesn't identify boxes,** so another box of the same product also settles them, however little
is in it.

A weighing is *uncounted* if it's unassigned or not weighed again. Its species' line then says `INCOMPLETE`,
unless it's flagged.

### The weight of the box
`--tare KG` gives the weight of one empty box, which is zero or more, with up to 3 decimals. The default is
zero, and the report's first line shows any other tare. **It's only for a scale that doesn't take the box off
by itself,** or the box would come off twice.

A weighing's *product weight* is what the scale showed, less the tare. One tare applies to every species,
form and landing in the run. It comes off once for each weighing, however many boxes were on the scale.

If the scale showed more than zero but no more than the tare, the weighing may be fish with no box:
- If it's stable and exactly the tare, it's accepted as an empty box. **Fish of just that weight, with no
  box, can't be told from one.**
- If it's stable and lighter, it's rejected as `negative`, and is always marked `not weighed again`, since
  nobody at the scale knew to repeat it.
- If it's unstable, it's rejected, and is marked unless a later weighing settles it.

In a day's report, such a marked weighing is in doubt by all that the scale showed.

## Inputs
**`--logbook`** is a CSV file with the columns `species` and `live_kg`, which has up to 3 decimals. Rows for
the same species are added up.
- If it has a `landing` column, only the rows that name this landing count, matched exactly apart from
  surrounding spaces. It's refused if no row is for this landing, or if any landing's row is invalid or has
  an empty landing. To declare nothing, write a row of 0 kg.
- Without that column, all rows count. It's then refused if a heading contains `landing` in any ASCII case,
  as `landing_id` does. **Other names, such as `trip`, aren't noticed.**

**`--factors`** is a CSV file with the columns `species`, `form` and `factor`. A factor is at least 1, with
up to 6 decimals. Any form can be listed, and `whole` needs no row. The factors in example/ are only samples.

Other columns in either file are ignored, so **don't write a comma in a number.** Under the headings
`species,live_kg,note`, the row `COD,1,500` is read as 1 kg. **A file is refused if any cell or heading has a
line break in it,** even in an ignored column, and the message gives the line where that row begins. Two ditto
marks (`"`) make such a cell, since CSV reads all that's between them as quoted.

**`--scale`** is one session's output from the scale, as a file or a named pipe. It can't be a device or
standard input. `ST` is stable, `US` is unstable, and weights are whole grams:

    OPEN L-0042
    ST COD gutted 412350 g
    US COD gutted 398100 g
    CLOSE

### Pipes
A session's named pipe is read until its writer closes it, by one run at a time. Any other run that's given
it, as any input, takes nothing and exits with 2 and `already being read`. A run that has ended, even by being
killed, blocks nobody. **Another program that reads the pipe isn't noticed,** and the weighings that it takes
are lost. A system that can't lock a named pipe refuses it after `--scale`.

The logbook or the factors may be a pipe too, but **two runs that share such a pipe may each get only some of
its rows.** Any number of runs can read a plain file at once.

## Ranking a day's landings
`--day FOLDER` takes the place of the landing's name and `--scale`. The logbook is taken to cover that day
alone. It needs a `landing` column, and may have no rows.

    tmp/main --day example/day --logbook example/day.csv --factors example/factors.csv --tolerance 10

```
Day's landings, tolerance 10%

Landing  File      Logbook kg  Landed kg  In doubt kg  Worst species   Gap kg  Result
L-0045   -             80.000          -            -  -                    -  REFUSED
L-0044   -            250.000          -      250.000  -                    -  NOT WEIGHED
L-0042   0600.txt    1325.000   1430.991       82.837  HAD            -58.037  FLAGGED
L-0043   0715.txt     110.000    117.000        0.000  -                    -  ok

Refused files
File      Landing  Reason
0840.txt  L-0045   the session wasn't closed, so weighings may be missing

3 of 4 landings need attention, 1 file refused.
```

Each entry in the folder is one session, unless its name begins with a dot. It belongs to the landing that
its OPEN line names, if it starts with a valid one. A refused file doesn't stop the day, and gets the first
reason that applies:
1. A subfolder, link or pipe is `not a plain file`, and isn't read.
2. If a landing has several files, finished or not, each gets `more than one session for this landing`.
3. Any other gets the message that a run for that landing alone would give for its session or its totals.

Each landing that the logbook or a file names has a row, with the first result that applies.

| Result | When | Weight in doubt |
|-|-|-|
| REFUSED | One of its files is refused | Unknown |
| NOT WEIGHED | It has no file | All that it declared |
| NO LOGBOOK | It has no logbook row | Its landed weight, plus its uncounted weight |
| FLAGGED | A species is flagged | By species |
| INCOMPLETE | A weighing is uncounted | By species |
| ok | Otherwise | Zero |

Uncounted weight is product weight, except for [a weighing no heavier than its box](#the-weight-of-the-box).
"By species" adds up each species' uncounted weight and, if it's flagged, the size of its gap. If that gap is
positive, the two may be the same fish, so only the larger counts. The worst species is the flagged one with
the largest size of gap, or on a tie the first in order of species.

REFUSED rows come first and ok rows last. The rest go by weight in doubt, largest first. Ties go by the
bytes of the landing's name, and refused files by the bytes of theirs.

The exit code is 0 if every row is ok and no file is refused, even on an empty day, and otherwise 1. It's 2 if
the command line, the logbook or the factors are wrong, the folder can't be listed, or the report can't be
written.

## What's proved, and what's only tested
`stet prove --thorough` checks the proofs, and `stet test --thorough --scripts` runs the tests.

The proofs hold for all inputs. They start from the rows found in the CSV files, the weighings that the
scale's Rust library reports, and the options as they were read. They end with the rows of the report's
tables and the exit code. They assume that Stet's libraries keep their claims, and they don't say that the
program never crashes or runs out of memory.

### Proved of one landing
- The command reads the logbook and the factors that its options name, and uses the given tolerance.
- Once its headings and rows are found, the logbook is accepted or refused as [Inputs](#inputs) says. Each row
  for this landing counts once, with the weight written. No row that names another landing in a `landing`
  column counts.
- Each factor is the one written, and only whole fish get one without a row. Two species or forms match
  exactly when they differ only in ASCII case or surrounding spaces.
- The weighings come from one session, opened under the landing's name, and nothing is printed until it's
  closed. It's only refused if the library refuses it or gives no usable answer. Each weighing is kept once,
  with the tare taken off once.
- Weighings are rejected and settled as described above. Every accepted one is on exactly one species line,
  or is unassigned because it has no factor.
- Live weight is rounded half up to a gram, and is never less than the product weight. A tare never adds to
  a landed weight, or changes what was declared.
- Each species that's declared or landed has one row, with its own totals to the gram and the right result.
  No other has a row. A total is only refused as too large if it's over 2^63 - 1 grams.
- Every unassigned or rejected weighing has a row too, and nothing but the report goes to standard output.
- For a valid command line, the exit code is as described above. When it's 0, every species that the scale
  showed more than zero of has a line, whatever the tare.

### Proved of a day
**Matching a file to its landing, and to that landing's logbook rows, isn't fully proved.** These proofs take
it as done. So it's only tested that an unfinished session counts as one of its landing's files, and that a
landing with no logbook row isn't given another's.

- Each landing gets the estimates that it would get alone, and its file is reconciled in the same way.
- Every landing that's named has exactly one row. Every file is on one row or is listed once as refused.
- A file is refused exactly when the library won't open it, its landing has another file, or its session or
  its totals are refused.
- Each row's result, totals, weight in doubt and worst species are as described above. So are the order of
  both tables and, for a valid command line, the exit code.

### Checked on every weighing
As each weighing arrives, the program checks that the Rust library rejected it exactly if it's unstable or
the scale showed less than zero. The proofs rely on this check. If it ever failed, the program would stop
with code 101 and no report, as test/wrong_verdict.sh shows.

### Only tested
- All of the Rust code is only tested. It reads and numbers the scale's lines, keeps other runs off a pipe,
  and refuses an unfinished session, another landing's, or an entry that isn't a plain file. It's also only
  tested that it's given the file after `--scale`, or the folder after `--day`.
- So is reading a CSV file into rows. That covers finding its columns, trimming cells, skipping blank rows,
  refusing line breaks, and accepting a valid file.
- So is reading the command line, including the tolerance, the tare and the exit code for a wrong one.
- So is the text of the reports, apart from the cells of the species table. That covers the layout, the first
  line, the headings, the summary, the mark `not weighed again`, and every figure, result and reason that a
  day's report prints. It's also only tested that a report grows just in step with its inputs.

test/model.py compares whole reports with an independent model, on up to 100,000 weighings.
test/day_model.py does that for days of up to 2,000 landings with 200 weighings each, and checks them against
runs for single landings. Both run with and without a tare.

## Changing it
Start at src/main.stet, which hands the run to landing_job.stet or day_job.stet. Each module's first comment
says what it's for. NOTES.md has the rules that must always hold, and the smaller ones that this page omits.
