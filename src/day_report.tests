import ./reconcile { SpeciesLine, Totals }

test "a report has a dash wherever there's nothing to show" {
  totals = Totals { estimated: 500, landed: 2000, weighing_count: 1 }
  flagged = Row {
    landing: "L-2",
    verdict: :flagged,
    declared: 500,
    file: copy "b.txt".bytes,
    landed: 2000,
    in_doubt: 1500,
    worst: SpeciesLine { species: "COD", totals, is_flagged: true, has_uncounted: false },
  }

  ranked = Day {
    rows: [Row { landing: "L-1", verdict: :refused, declared: none }, flagged],
    refusals: [
      Refusal { file: "a.txt", landing: "L-1", reason: "line 2: it isn't UTF-8" },
      Refusal { file: "old", landing: none, reason: "not a plain file" },
    ],
  }

  expect render(7.5, 0, ranked) == """
    Day's landings, tolerance 7.5%

    Landing  File   Logbook kg  Landed kg  In doubt kg  Worst species  Gap kg  Result
    L-1      -               -          -            -  -                   -  REFUSED
    L-2      b.txt       0.500      2.000        1.500  COD            -1.500  FLAGGED

    Refused files
    File   Landing  Reason
    a.txt  L-1      line 2: it isn't UTF-8
    old    -        not a plain file

    2 of 2 landings need attention, 2 files refused.

    """
}

test "empty tables are left out" {
  expect render(10, 0, Day { rows: [], refusals: [] })
    == "Day's landings, tolerance 10%\n\n0 of 0 landings need attention, 0 files refused.\n"
}

test "large counts are all written the same way" {
  rows = List.filled(2000, Row { landing: "L-1", verdict: :refused, declared: none })
  refusals = List.filled(1000, Refusal { file: "a", landing: none, reason: "why" })
  expect summary(Day { rows, refusals })
    == "2000 of 2000 landings need attention, 1000 files refused.\n"
}

test "no name can add a line, or send commands to the officer's terminal" {
  name = "\u{1b}[2J\n".repeat(each(1, 20))
  file = concat([name, [0xff]])
  text = render(10, 0, Day {
    rows: [Row { landing: name, verdict: :no_logbook, declared: none, file }],
    refusals: [Refusal { file, landing: name, reason: name }],
  })

  expect not text.has(0x1b) and text.lines().size == 10
}
