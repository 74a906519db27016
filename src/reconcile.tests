import ./readings { stable, unstable }

// Other modules' tests can't build one for themselves.
pub fn reconciliation_of(
  lines: [SpeciesLine] = [],
  unassigned: [Weighing] = [],
  rejected: [Rejection] = [],
) -> Reconciliation {
  Reconciliation {
    lines,
    unassigned,
    rejected,
    uncounted: uncounted.by_species(unassigned, rejected),
  }
}

fn published() -> Factors {
  factors.parse("species,form,factor\nCOD,gutted,1.17\nCOD,headed,1.7\nHAD,gutted,1.5\n")
}

fn line(
  species: Text,
  estimated: Grams,
  landed: Grams,
  count: Size,
  is_flagged: Bool,
) -> SpeciesLine {
  SpeciesLine {
    species,
    totals: Totals { estimated, landed, weighing_count: count },
    is_flagged,
    has_uncounted: false,
  }
}

test "every form and every haul of a species goes on one line" {
  estimates = [Estimate { species: "COD", live: 2000 }, Estimate { species: "COD", live: 1500 }]
  weighings = ["whole", "gutted", "headed"].map(form => Weighing(stable("COD", form, 1000)))
  expect reconcile(estimates, weighings, [], published(), 10)
    == reconciliation_of(lines: [line("COD", 3500, 3870, 3, false)])
}

test "a species that's only in the logbook, or only on the dock, is flagged" {
  estimates = [Estimate { species: "HAD", live: 500 }]
  expect reconcile(estimates, [stable("BSS", "whole", 70)], [], published(), 10).lines
    == [line("BSS", 0, 70, 1, true), line("HAD", 500, 0, 0, true)]
}

test "a species gets a line for a weight of zero, but not for a published factor alone" {
  estimates = [Estimate { species: "POK", live: 0 }]
  expect reconcile(estimates, [stable("COD", "gutted", 0)], [], published(), 10).lines
    == [line("COD", 0, 0, 1, false), line("POK", 0, 0, 0, false)]
}

test "a weighing with no factor is unassigned" {
  weighings: List<Weighing> = [stable("HAD", "headed", 10), stable("LIN", "gutted", 20)]
  expect reconcile([], weighings, [], published(), 10) == reconciliation_of(unassigned: weighings)
}

test "each weighing is rounded before it's added" {
  one_gram = stable("HAD", "gutted", 1)
  expect reconcile([], [one_gram, one_gram], [], published(), 10).lines
    == [line("HAD", 0, 4, 2, true)]
}

test "a total that's too large is refused" {
  most = Estimate { species: "COD", live: Int.max_value() }
  expect reconcile([most, most], [], [], published(), 10) fails TooHeavy { species: "COD" }

  heaviest = stable("COD", "whole", Int.max_value())
  expect reconcile([], [heaviest, heaviest], [], published(), 10) fails TooHeavy { species: "COD" }
  expect reconcile(
    [],
    [stable("COD", "gutted", Int.max_value())],
    [],
    published(),
    10,
  ) fails TooHeavy { species: "COD" }
}

test "a rejected weighing is in no total and gets no line, and an unassigned one can settle it" {
  tuna = unstable("BFT", "whole", 300, line: 1)
  ling = unstable("LIN", "gutted", 300, line: 1)
  again = stable("LIN", "gutted", 20)
  expect reconcile([], [again], [tuna, ling], published(), 10) == Reconciliation {
    lines: [],
    unassigned: [again],
    rejected: [
      Rejection { reading: tuna, is_settled: false },
      Rejection { reading: ling, is_settled: true },
    ],
    uncounted: Map.of_pairs([("LIN", 20), ("BFT", 300)]),
  }
}

test "a line is only marked for its own species' uncounted weighings" {
  estimates = ["COD", "HAD", "POK"].map(species => Estimate { species, live: 5 })
  weighings: List<Weighing> = [stable("COD", "filleted", 0), stable("POK", "whole", 5)]
  rejected = ["HAD", "POK"].map(species => unstable(species, "whole", 9, line: 1))
  expect reconcile(estimates, weighings, rejected, published(), 100).lines == [
    SpeciesLine { ..line("COD", 5, 0, 0, true), has_uncounted: true },
    SpeciesLine { ..line("HAD", 5, 0, 0, true), has_uncounted: true },
    line("POK", 5, 5, 1, false),
  ]
}
