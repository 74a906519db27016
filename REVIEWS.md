# Reviews

## 2027-01-07, of commit 7a43238
**No bug found.** Some gaps can still pass a landing that should be inspected, and they're listed below.

### What was tried
- 500 random days and 2,122 single landings, against a new model in exact fractions. They had weighings a
  gram either side of the tare, gaps at the tolerance and a gram over, halves to round, and ties. Every
  row and exit code matched.
- 31 spellings of `--tare`, each also as a logbook weight, and the largest tare with the lowest weighing.
- CSV files with byte-order marks, CR or CR LF, quotes, blank rows, control characters, a repeated heading
  row, or their end cut off.
- Odd file and folder names, links, pipes, two copies of a session, a session replaced while it's read, a
  report written into its own day's folder, and a 1 GB file that isn't a session.
- A day of 20,000 files took 2 s, with only 64 allowed open. A million weighings of 200,000 species took 5 s.

### Gaps for the owner to decide
README.md or NOTES.md allows each of these, and each can give `ok` with no warning. The worst is first.
The tolerance is 10%, and the logbook declares 100 kg of COD unless it's shown.

1. **Fish that are lighter than the tare call for nobody.** With `--tare 25`, take `ST COD whole 125000 g`
   and twenty of `ST LBE whole 20000 g`, as if lobster came in light baskets. The scale showed 400 kg of
   an undeclared species. Alone, the landing lists them as `negative` and exits with 0. In a day's report
   it's `ok`, with 0.000 kg in doubt and no trace of them. With no tare, an undeclared species is flagged.
   Should a weighing above zero and below the tare call for an officer? (NOTES.md asks this too.)
2. **Any later box settles an unstable weighing.** `US COD whole 900000 g` and then
   `ST COD whole 100000 g` is `ok` and exits with 0, though the two differ by 800 kg. Should the second
   have to be near the first?
3. **A `landing` heading that isn't recognized lets other landings' rows count.** Take the rows
   `L-1,COD,50` and `L-2,COD,50`, and 103 kg landed by L-1. Under the heading `landing_id`, L-1 is `ok`
   with 100 kg declared, where it should be flagged with 50. The same happens when the heading looks just
   like `landing`, but has a zero-width space, or the file begins with two byte-order marks. `--day`
   refuses a logbook with no `landing` column. Should a single run say that it counted every row?
4. **A comma in a number is read as the end of the cell,** if a spare column follows. README.md's example
   is of the logbook, but it's worse in the factors, which no report shows. Under `species,form,factor,note`,
   the row `COD,gutted,1,17` gives the factor 1. So 100 kg of gutted cod lands as 100 kg and is `ok`, where
   117 kg would be flagged. Should the report show the factors that it used?
5. **A CSV file that's cut short in its last number is accepted.** Factors that end `COD,gutted,1.1`, cut
   from `1.17`, make the same cod 110 kg and `ok`. Showing the factors would help here too.
6. **Several boxes in one weighing lose just one tare.** Four 3 kg boxes of 25 kg, weighed together with
   `--tare 3`, land as 109 kg. A stack makes the landed weight too high, which can flag an exact logbook
   or hide an estimate that's too high.

### Small things
Each is refused with a message, so no figure is wrong.
- NOTES.md says that a CSV row of blank cells is skipped. But `,,` above the headings is refused, and so
  is a line of nothing but spaces. The headings `landing,species,live_kg, , ` are refused as naming a column
  twice, though they're accepted without the spaces.
- If the name after `--scale` or `--day` has a line break in it, its sessions get "Permission denied".
