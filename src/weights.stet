// The two sums that the spec defines: a product's live weight, and whether an estimate is too far
// from the landed weight. Both use integers only.

pub type Grams = Int where it >= 0
pub type Kilograms = Decimal(3)  // Its units are grams.

// The weight of one empty box.
pub type Tare = Kilograms where it >= 0, "can't be negative"

// Factors and tolerances are exact, and are held as a whole number of millionths.
pub type Millionths = Decimal(6)
const million = 1_000_000

// Live weight divided by product weight. Gutting or heading can't make a fish heavier.
pub type Factor = Millionths where it >= 1, "must be at least 1"

// A percentage of the landed weight.
pub type Tolerance = Millionths where it >= 0, "can't be negative"

// The live weight, however large.
pub spec fn exact_live_weight(product: Int, factor: Factor) -> Int {
  exact = product * factor.units
  exact / 1_000_000 + if exact % 1_000_000 >= 500_000 { 1 } else { 0 }
}

// Returns none if the live weight is too large for an Int.
pub fn live_weight(product: Grams, factor: Factor) -> Grams? {
  claim never panics
  claim (result is none) == (exact_live_weight(product, factor) > Int.max_value())
  claim if result is some(live) { live == exact_live_weight(product, factor) }

  // It's the nearest gram, and the higher one in a tie.
  claim if result is some(live) {
    -500_000 < live * 1_000_000 - product * factor.units <= 500_000
  }

  // Converting never makes a catch look smaller, and leaves whole fish as they are.
  claim if result is some(live) { live >= product }
  claim if factor == 1 { result == product }

  rounded = (i128(product) * i128(factor.units) + million / 2) / million
  Grams.of(try Int.of(rounded))
}

// gap / landed > tolerance / 100, multiplied out.
pub spec fn exceeds_tolerance(estimated: Int, landed: Int, tolerance: Tolerance) -> Bool {
  max(estimated - landed, landed - estimated) * 100 * 1_000_000 > tolerance.units * landed
}

// The largest gap, in whole grams, that isn't flagged.
pub fn allowed_gap(landed: Grams, tolerance: Tolerance) -> i128 {
  claim never panics
  claim result >= 0

  // It's the tolerance's share of the landed weight, rounded down.
  claim 0 <= landed * tolerance.units - result * 100_000_000 < 100_000_000

  // An officer who sets a gap beside it comes to the same verdict as the spec's rule.
  claim every estimated: Grams {
    exceeds_tolerance(estimated, landed, tolerance)
      == (estimated - landed > result or landed - estimated > result)
  }

  i128(landed) * i128(tolerance.units) / (100 * million)
}

pub fn is_flagged(estimated: Grams, landed: Grams, tolerance: Tolerance) -> Bool {
  claim never panics
  claim result == exceeds_tolerance(estimated, landed, tolerance)

  // An exact logbook is never flagged.
  claim if estimated == landed { not result }

  // Fish that were declared and never came ashore are flagged, and so is undeclared catch.
  claim if estimated > 0 and landed == 0 { result }
  claim if estimated == 0 and landed > 0 and tolerance < 100 { result }

  (estimated - landed).abs() > allowed_gap(landed, tolerance)
}
