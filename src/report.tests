import ./readings { stable, unstable }
import ./reconcile { Totals, reconciliation_of }

fn settled(rejected: Reading) -> Rejection { Rejection { reading: rejected, is_settled: true } }

test "a report has the species, and every weighing that was unassigned or rejected" {
  reconciliation = reconciliation_of(
    lines: [
      SpeciesLine {
        species: "COD",
        totals: Totals { estimated: 1075, landed: 1001, weighing_count: 2 },
        is_flagged: false,
        has_uncounted: false,
      },
      SpeciesLine {
        species: "HAD",
        totals: Totals { estimated: 924, landed: 1000, weighing_count: 1 },
        is_flagged: true,
        has_uncounted: false,
      },
    ],
    unassigned: [stable("LIN", "gutted", 20_000, line: 3)],
    rejected: [
      settled(unstable("LIN", "gutted", 7, line: 4)),
      settled(stable("LIN", "gutted", -7, line: 5)),
      settled(unstable("LIN", "gutted", -7, line: 10)),
    ],
  )

  expect render("L-1", 7.5, 0, reconciliation) == """
    Landing L-1, tolerance 7.5%

    Species  Weighings  Logbook kg  Landed kg  Gap kg  Allowed kg  Result
    COD              2       1.075      1.001   0.074       0.075  ok
    HAD              1       0.924      1.000  -0.076       0.075  FLAGGED

    Unassigned weighings
    Line  Species  Form    Product kg  Reason
       3  LIN      gutted      20.000  no factor

    Rejected weighings
    Line  Species  Form    Product kg  Reason
       4  LIN      gutted       0.007  unstable
       5  LIN      gutted      -0.007  negative
      10  LIN      gutted      -0.007  unstable and negative

    1 of 2 species flagged, 1 weighing unassigned, 3 rejected.

    """
}

test "empty tables are left out" {
  expect render("L-1", 10, 0, reconciliation_of())
    == "Landing L-1, tolerance 10%\n\n0 of 0 species flagged, 0 weighings unassigned, 0 rejected.\n"
}

test "a code can't send commands to the officer's terminal" {
  hidden = unstable("\u{1b}[2J", "gutted", 1)
  expect not render("\u{1b}[8m", 10, 0, reconciliation_of(rejected: [settled(hidden)])).has(0x1b)
}

test "large counts are all written the same way" {
  many = List.filled(1000, stable("LIN", "gutted", 1)).filter_map(one => Weighing.of(one))
  rejected = List.filled(1000, Rejection {
    reading: unstable("LIN", "gutted", 1, line: 3),
    is_settled: false,
  })

  expect summary(reconciliation_of([], many, rejected))
    == "0 of 0 species flagged, 1000 weighings unassigned, 1000 rejected, 1000 not weighed again.\n"
}

type CodeSize = Int where 1 <= it <= 10_000
type CodeSizes = List<(CodeSize, CodeSize)> where it.size <= 5

// Every table gets 100 ordinary rows, and one more for each species and form that's drawn.
test "a report grows only in step with what it lists" (drawn: CodeSizes) {
  sizes = List.filled(100, (CodeSize(3), CodeSize(6))) + drawn
  weighings: List<Weighing> =
    sizes.map(((species, form)) => { Weighing(stable("S".repeat(species), "f".repeat(form), 1)) })

  lines = weighings.map(weighing => {
    SpeciesLine {
      species: weighing.species,
      totals: Totals {},
      is_flagged: false,
      has_uncounted: true,
    }
  })

  rejected = weighings.map(weighing => Rejection {
    reading: Reading { ..weighing, is_stable: false },
    is_settled: false,
  })

  report = render("L-1", 10, 0, reconciliation_of(lines, weighings, rejected))

  code_bytes = sizes.sum(((species, form)) => 3 * species + 2 * form)
  expect code_bytes <= report.size <= code_bytes + 3 * sizes.size * 200
}
