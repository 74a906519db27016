# Reviews

## 2027-01-07, of commit 7a43238
**No bug found.** Some gaps can still pass a landing that should be inspected, and they're listed below.

### What was tried
- 500 random days and 2,122 single landings, against a new model in exact fractions. They had weighings a
  gram either side of the tare, gaps at the tolerance and a gram over, halves to round, and ties. Every
  row and exit code matched.
- 31 spellings of `--tare`, each also as a logbook weight, and the largest tare with the lowest weighing.
- CSV files with byte-order marks, CR or CR LF, quotes, blank rows, control characters, a repeated heading
  row, or their end cut off.
- Odd file and folder names, links, pipes, two copies of a session, a session replaced while it's read, a
  report written into its own day's folder, and a 1 GB file that isn't a session.
- A day of 20,000 files took 2 s, with only 64 allowed open. A million weighings of 200,000 species took 5 s.

### Gaps for the owner to decide
README.md or NOTES.md allows each of these, and each can give `ok` with no warning. The worst is first.
The tolerance is 10%, and the logbook declares 100 kg of COD unless it's shown.

1. **Fish that are lighter than the tare call for nobody.** With `--tare 25`, take `ST COD whole 125000 g`
   and twenty of `ST LBE whole 20000 g`, as if lobster came in light baskets. The scale showed 400 kg of
   an undeclared species. Alone, the landing lists them as `negative` and exits with 0. In a day's report
   it's `ok`, with 0.000 kg in doubt and no trace of them. With no tare, an undeclared species is flagged.
   Should a weighing above zero and below the tare call for an officer? (NOTES.md asks this too.)
2. **Any later box settles an unstable weighing.** `US COD whole 900000 g` and then
   `ST COD whole 100000 g` is `ok` and exits with 0, though the two differ by 800 kg. Should the second
   have to be near the first?
3. **A `landing` heading that isn't recognized lets other landings' rows count.** Take the rows
   `L-1,COD,50` and `L-2,COD,50`, and 103 kg landed by L-1. Under the heading `landing_id`, L-1 is `ok`
   with 100 kg declared, where it should be flagged with 50. The same happens when the heading looks just
   like `landing`, but has a zero-width space, or the file begins with two byte-order marks. `--day`
   refuses a logbook with no `landing` column. Should a single run say that it counted every row?
4. **A comma in a number is read as the end of the cell,** if a spare column follows. README.md's example
   is of the logbook, but it's worse in the factors, which no report shows. Under `species,form,factor,note`,
   the row `COD,gutted,1,17` gives the factor 1. So 100 kg of gutted cod lands as 100 kg and is `ok`, where
   117 kg would be flagged. Should the report show the factors that it used?
5. **A CSV file that's cut short in its last number is accepted.** Factors that end `COD,gutted,1.1`, cut
   from `1.17`, make the same cod 110 kg and `ok`. Showing the factors would help here too.
6. **Several boxes in one weighing lose just one tare.** Four 3 kg boxes of 25 kg, weighed together with
   `--tare 3`, land as 109 kg. A stack makes the landed weight too high, which can flag an exact logbook
   or hide an estimate that's too high.

### Small things
Each is refused with a message, so no figure is wrong.
- NOTES.md says that a CSV row of blank cells is skipped. But `,,` above the headings is refused, and so
  is a line of nothing but spaces. The headings `landing,species,live_kg, , ` are refused as naming a column
  twice, though they're accepted without the spaces.
- If the name after `--scale` or `--day` has a line break in it, its sessions get "Permission denied".

## 2027-01-07, a second review, of commit 5c065a1
**One bug found,** with a named pipe. Sessions in plain files, and `--day`, don't have it.

### Bug: with two runs on one named pipe, a landing passes on part of its session
The command is started twice while the scale is live, as from two terminals:

    printf 'species,live_kg\nCOD,100\n' > logbook.csv
    printf 'species,form,factor\n' > factors.csv
    mkfifo live
    run() {
      tmp/main L-1 --logbook logbook.csv --factors factors.csv --scale live --tolerance 10
      echo "exit $?"
    }
    run & run &
    for line in 'OPEN L-1' 'ST BFT whole 300000 g' 'ST COD whole 100000 g' CLOSE; do
      sleep 1; echo "$line"
    done > live; wait

**The right answer** is the report that one run gives, with 300 kg of undeclared BFT `FLAGGED` and exit
code 1. A run that can't have the whole session should give no report. SPEC.md says that every weighing is
on one species line or is listed as unassigned, and rule 6 of NOTES.md says that no landing's figures are
made from part of a session. README.md offers a named pipe, and doesn't limit it to one run at a time.

**What it did,** in 20 tries of 20: one run exits with 2 and `line 1: expected OPEN and the landing's name`,
which doesn't say that a weighing was lost. The other prints this, and exits with 0:

    Species  Weighings  Logbook kg  Landed kg  Gap kg  Allowed kg  Result
    COD              1     100.000    100.000   0.000      10.000  ok

    0 of 1 species flagged, 0 weighings unassigned, 0 rejected.

The tuna is in neither run's output. L-1 also lost a weighing and passed when the second run was for the
next boat, L-2, and was started partway through L-1's unloading. If the line that's lost is CLOSE, both
runs are refused, and the landing gets no report.

### What else was tried
- A live pipe that's silent for over five minutes, a run that's stopped and continued in mid-line, and runs
  ended by four kinds of signal, which left nothing reading the pipe.
- A reader of the report that waits three minutes, a closed or non-blocking standard output, CSV files from
  pipes, an empty environment, and starting the program through a link or the PATH.
- 21 spellings of `--tolerance`, 20 wrong or odd command lines, and paths with `..` after a link.
- Every Unicode character, in a logbook's species and landings and in the scale's species. No row was lost
  or broken, and the scale and the logbook agree on which characters are spaces.
- 50,000 weights written with exponents and extra zeros, each of which was read to the gram.
- CSV files with 200,000 columns, a million factors or a 20 MB number, 250,000 weighings that aren't weighed
  again, and 20,000 files for one landing. None took more than about 2 s.

### More gaps for the owner to decide
The documents allow each of these, and each gives `ok` and exit code 0 with no warning. L-1 lands 100 kg of
whole COD.

1. **A single run drops a row whose landing is mistyped.** With the rows `L-1,COD,100` and `l-1,HAD,500`,
   the 500 kg of haddock that never came ashore isn't in the report. The same happens if the second row
   says `L-1` after a byte-order mark, as where one file was added to the end of another. Should a run warn
   of a name that differs from its landing's only in case or in invisible characters?
2. **Two ditto marks in a spare column swallow a row.** Under `landing,species,live_kg,port`, the rows
   `L-1,COD,100,"` and `L-2,COD,900,"` are one valid CSV row, with a line break in its last cell. So a day's
   report has no row for L-2, which should be NOT WEIGHED. A species' row is lost in the same way in a single
   run. Should a cell with a line break in it be refused, or warned of?

### Small things
- A plain file or folder in /dev/shm is refused after `--scale` or `--day`, with exit code 2. README.md only
  rules out a device and standard input.
- A whole session piped to `--scale /dev/stdin` is refused, as README.md says. But the message is "the scale
  opened no session", which blames the scale.
