import ./readings { stable, unstable }
import ./reconcile { Totals, reconciliation_of }
import ./rejections { Rejection }
import ./session { Reading, Weighing }
import ./weights { Grams }

fn flagged(species: Text, estimated: Grams, landed: Grams) -> SpeciesLine {
  totals = Totals { estimated, landed }
  SpeciesLine { species, totals, is_flagged: true, has_uncounted: false }
}

fn within_tolerance(species: Text, estimated: Grams, landed: Grams) -> SpeciesLine {
  SpeciesLine { ..flagged(species, estimated, landed), is_flagged: false }
}

fn headed(species: Text, grams: Grams) -> Weighing { stable(species, "headed", grams) }

fn rejection(species: Text, grams: Int, is_settled: Bool) -> Rejection {
  Rejection { reading: unstable(species, "whole", grams), is_settled }
}

fn doubt_of(lines: List<SpeciesLine>, unassigned: List<Weighing>) -> i128 {
  by_species(reconciliation_of(lines, unassigned))
}

test "what's unassigned or not weighed again is in doubt, whether or not its species has a line" {
  reconciliation = reconciliation_of(
    lines: [within_tolerance("COD", 105, 100)],
    unassigned: [headed("COD", 1), headed("LIN", 20)],
    rejected: [
      rejection("BFT", 300, false),
      rejection("COD", 4000, true),
      rejection("COD", -5, true),
    ],
  )

  expect uncounted_grams(reconciliation) == 321
  expect by_species(reconciliation) == 321
}

test "a weighing that's no heavier than its box is in doubt by all that the scale showed" {
  (product_grams, in_doubt) = each((1, 1), (0, 40), (-39, 1))
  reading = Reading { ..unstable("BFT", "whole", product_grams + 40), product_grams }
  rejected = [Rejection { reading, is_settled: false }]
  expect by_species(reconciliation_of(rejected: rejected)) == in_doubt
}

test "only the larger of a positive gap and its own species' uncounted weight counts" {
  cod = flagged("COD", 400, 100)
  expect doubt_of([cod], [headed("COD", 200)]) == 300
  expect doubt_of([cod], [headed("COD", 200), headed("COD", 150)]) == 350
  expect doubt_of([cod], [headed("HAD", 200)]) == 500
}

test "a negative gap is added to the uncounted weight, and cancels no other gap" {
  cod = flagged("COD", 50, 100)
  expect doubt_of([cod], [headed("COD", 200)]) == 250
  expect doubt_of([cod, flagged("HAD", 100, 50)], []) == 100
}

test "the weight in doubt may be more than any one total can" {
  most = Int.max_value()
  expect doubt_of([flagged("COD", 0, most)], [headed("COD", most), headed("COD", most)])
    == i128(most) * 3
}

test "the worst species is a flagged one, and the first on a tie" {
  lines = [
    within_tolerance("BSS", 1090, 1000),
    flagged("COD", 10, 0),
    flagged("HAD", 50, 100),
    flagged("POK", 150, 100),
  ]
  expect worst_species(lines) == lines[2]
  expect worst_species(lines[..1]) is none
}
