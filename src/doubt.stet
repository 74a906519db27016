// How much of a landing's weight an officer can't be sure of. A sum over species may not fit in an
// Int, even though each species' own totals do.
import ./reconcile { Reconciliation, SpeciesLine }
import ./rejections { Rejection }

// A weight that crossed the dock and is in no total.
data LeftOut { species: Text, grams: i128 }

fn left_out(reconciliation: Reconciliation) -> List<LeftOut> {
  claim every species: Text {
    weight_of(species, result) == uncounted_for(species, reconciliation)
  }

  var weights = List<LeftOut>()
  for weighing in reconciliation.unassigned {
    weights.push(LeftOut { species: weighing.species, grams: weighing.product_grams })
  }

  for rejection in reconciliation.rejected {
    if rejection.is_settled { continue }

    // What's no heavier than a box may have been weighed without one.
    reading = rejection.reading
    grams = if reading.product_grams > 0 {
      reading.product_grams
    } else {
      i128(reading.shown_grams)
    }

    weights.push(LeftOut { species: reading.species, grams })
  }

  weights
}

spec fn weight_of(species: Text, weights: [LeftOut]) -> Int {
  weights.sum(weight => if weight.species == species { weight.grams } else { 0 })
}

spec fn unsettled_weight(rejection: Rejection) -> Int {
  if rejection.is_settled {
    0
  } else if rejection.reading.product_grams <= 0 {
    rejection.reading.shown_grams
  } else {
    rejection.reading.product_grams
  }
}

spec fn uncounted_for(species: Text, reconciliation: Reconciliation) -> Int {
  reconciliation.unassigned.sum(each => if each.species == species {
    each.product_grams
  } else {
    0
  })
    + reconciliation.rejected.sum(each => {
      if each.reading.species == species { unsettled_weight(each) } else { 0 }
    })
}

// The weight of the weighings that are unassigned or not weighed again.
pub fn uncounted(reconciliation: Reconciliation) -> i128 {
  claim result
    == reconciliation.unassigned.sum(weighing => weighing.product_grams)
      + reconciliation.rejected.sum(rejection => unsettled_weight(rejection))

  left_out(reconciliation).sum(weight => weight.grams)
}

// Adds up each species' weight in doubt. One that has no line just has its uncounted weight.
pub fn by_species(reconciliation: Reconciliation) -> i128 {
  claim result
    == uncounted(reconciliation) + reconciliation.lines.sum(line => {
      own = uncounted_for(line.species, reconciliation)
      species_doubt(line, own) - own
    })

  // Uncounted fish never make a landing look safer, even where they may explain a gap.
  claim result >= uncounted(reconciliation)

  own = uncounted_by_species(reconciliation)
  uncounted(reconciliation)
    + reconciliation.lines.sum(line => beyond_uncounted(line, own.get(line.species) else 0))
}

fn uncounted_by_species(reconciliation: Reconciliation) -> Map<Text, i128> {
  claim every species: Text {
    (result.get(species) else 0) == uncounted_for(species, reconciliation)
  }

  weights = left_out(reconciliation)
  var totals = Map<Text, i128>()
  for at, weight in weights {
    invariant every species: Text {
      (totals.get(species) else 0) == weight_of(species, weights[..at])
    }

    totals.get_or_insert(weight.species, 0) += weight.grams
  }

  totals
}

// A positive gap is fish that were declared and not landed, which may be the uncounted ones.
spec fn species_doubt(line: SpeciesLine, own_uncounted: Int) -> Int {
  gap = line.totals.estimated - line.totals.landed
  if not line.is_flagged {
    own_uncounted
  } else if gap > 0 {
    max(own_uncounted, gap)
  } else {
    own_uncounted - gap
  }
}

// What a line's gap adds to its species' uncounted weight.
fn beyond_uncounted(line: SpeciesLine, own_uncounted: i128) -> i128 {
  if not line.is_flagged { return 0 }
  gap = i128(line.totals.gap())
  if gap > 0 { max(gap - own_uncounted, 0) } else { -gap }
}

spec fn gap_size(line: SpeciesLine) -> Int {
  max(line.totals.estimated - line.totals.landed, line.totals.landed - line.totals.estimated)
}

pub fn worst_species(lines: [SpeciesLine]) -> SpeciesLine? {
  claim (result is none) == every line in lines { not line.is_flagged }

  // It's the flagged line with the largest size of gap, and the first of them on a tie.
  claim if result is some(worst) {
    worst.is_flagged and any at in 0..lines.size {
      lines[at] == worst and every i, line in lines {
        not line.is_flagged
          or gap_size(line) < gap_size(worst)
          or (gap_size(line) == gap_size(worst) and i >= at)
      }
    }
  }

  lines.filter(line => line.is_flagged).max_by(line => line.totals.gap().abs())
}
