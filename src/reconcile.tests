fn published() -> Factors {
  factors.parse("species,form,factor\nCOD,gutted,1.17\nCOD,headed,1.7\nHAD,gutted,1.5\n")
}

fn weighing(species: Text, form: Text, grams: Grams) -> Weighing {
  Reading { line: 2, species, form, grams, shown_grams: grams, is_stable: true }
}

fn line(
  species: Text,
  estimated: Grams,
  landed: Grams,
  count: Size,
  is_flagged: Bool,
) -> SpeciesLine {
  SpeciesLine {
    species,
    totals: Totals { estimated, landed, weighing_count: count },
    is_flagged,
    is_incomplete: false,
  }
}

test "every form and every haul of a species goes on one line" {
  estimates = [Estimate { species: "COD", live: 2000 }, Estimate { species: "COD", live: 1500 }]
  weighings = ["whole", "gutted", "headed"].map(form => weighing("COD", form, 1000))
  expect reconcile(estimates, weighings, [], published(), 10)
    == Reconciliation { lines: [line("COD", 3500, 3870, 3, false)], unassigned: [], rejected: [] }
}

test "a species that's only in the logbook, or only on the dock, is flagged" {
  estimates = [Estimate { species: "HAD", live: 500 }]
  expect reconcile(estimates, [weighing("BSS", "whole", 70)], [], published(), 10).lines
    == [line("BSS", 0, 70, 1, true), line("HAD", 500, 0, 0, true)]
}

test "a species gets a line for a weight of zero, but not for a published factor alone" {
  estimates = [Estimate { species: "POK", live: 0 }]
  expect reconcile(estimates, [weighing("COD", "gutted", 0)], [], published(), 10).lines
    == [line("COD", 0, 0, 1, false), line("POK", 0, 0, 0, false)]
}

test "a weighing with no factor is unassigned" {
  weighings = [weighing("HAD", "headed", 10), weighing("LIN", "gutted", 20)]
  expect reconcile([], weighings, [], published(), 10)
    == Reconciliation { lines: [], unassigned: copy weighings[..], rejected: [] }
}

test "each weighing is rounded before it's added" {
  one_gram = weighing("HAD", "gutted", 1)
  expect reconcile([], [one_gram, one_gram], [], published(), 10).lines
    == [line("HAD", 0, 4, 2, true)]
}

test "a total that's too large is refused" {
  most = Estimate { species: "COD", live: Int.max_value() }
  expect reconcile([most, most], [], [], published(), 10) fails TooHeavy { species: "COD" }

  heaviest = weighing("COD", "whole", Int.max_value())
  expect reconcile([], [heaviest, heaviest], [], published(), 10) fails TooHeavy { species: "COD" }
  expect reconcile(
    [],
    [weighing("COD", "gutted", Int.max_value())],
    [],
    published(),
    10,
  ) fails TooHeavy { species: "COD" }
}

test "a rejected weighing is in no total and gets no line, and an unassigned one can settle it" {
  tuna = Reading {
    line: 1,
    species: "BFT",
    form: "whole",
    grams: 300,
    shown_grams: 300,
    is_stable: false,
  }

  ling = Reading { ..tuna, species: "LIN", form: "gutted" }
  again = weighing("LIN", "gutted", 20)
  expect reconcile([], [again], [tuna, ling], published(), 10) == Reconciliation {
    lines: [],
    unassigned: [again],
    rejected: [
      Rejection { reading: tuna, is_settled: false },
      Rejection { reading: ling, is_settled: true },
    ],
  }
}

test "only its own unassigned or unsettled weighings make a line incomplete" {
  estimates = ["COD", "HAD", "POK"].map(species => Estimate { species, live: 5 })
  weighings = [weighing("COD", "filleted", 0), weighing("POK", "whole", 5)]
  haddock = Reading {
    line: 1,
    species: "HAD",
    form: "whole",
    grams: 9,
    shown_grams: 9,
    is_stable: false,
  }

  rejected = [haddock, Reading { ..haddock, species: "POK" }]
  expect reconcile(estimates, weighings, rejected, published(), 100).lines == [
    SpeciesLine { ..line("COD", 5, 0, 0, true), is_incomplete: true },
    SpeciesLine { ..line("HAD", 5, 0, 0, true), is_incomplete: true },
    line("POK", 5, 5, 1, false),
  ]
}
