// How much of a landing's weight an officer can't be sure of. A sum over species may not fit in an
// Int, even though each species' own totals do.
import ./reconcile { Reconciliation, SpeciesLine }
import ./session { Reading }

// The weighings that crossed the dock and are in no total.
fn left_out(reconciliation: Reconciliation) -> List<Reading> {
  claim every species: Text {
    weight_of(species, result) == uncounted_for(species, reconciliation)
  }

  var readings = List<Reading>()
  for weighing in reconciliation.unassigned { readings.push(weighing) }
  for rejection in reconciliation.rejected {
    if not rejection.is_settled { readings.push(rejection.reading) }
  }

  readings
}

spec fn weight_of(species: Text, readings: [Reading]) -> Int {
  readings.sum(reading => if reading.species == species { reading.grams } else { 0 })
}

spec fn uncounted_for(species: Text, reconciliation: Reconciliation) -> Int {
  reconciliation.unassigned.sum(each => if each.species == species { each.grams } else { 0 })
    + reconciliation.rejected.sum(each => {
      if each.reading.species == species and not each.is_settled { each.reading.grams } else { 0 }
    })
}

// The product weight of the weighings that are unassigned or not weighed again.
pub fn uncounted(reconciliation: Reconciliation) -> i128 {
  claim result
    == reconciliation.unassigned.sum(weighing => weighing.grams)
      + reconciliation.rejected.sum(each => if each.is_settled { 0 } else { each.reading.grams })

  left_out(reconciliation).sum(reading => reading.grams)
}

// Adds up each species' weight in doubt. One that has no line just has its uncounted weight.
pub fn by_species(reconciliation: Reconciliation) -> i128 {
  claim result
    == uncounted(reconciliation) + reconciliation.lines.sum(line => {
      own = uncounted_for(line.species, reconciliation)
      species_doubt(line, own) - own
    })

  // Uncounted fish never make a landing look safer, even where they may explain a gap.
  claim result >= uncounted(reconciliation)

  own = uncounted_by_species(reconciliation)
  uncounted(reconciliation)
    + reconciliation.lines.sum(line => beyond_uncounted(line, own.get(line.species) else 0))
}

fn uncounted_by_species(reconciliation: Reconciliation) -> Map<Text, i128> {
  claim every species: Text {
    (result.get(species) else 0) == uncounted_for(species, reconciliation)
  }

  readings = left_out(reconciliation)
  var totals = Map<Text, i128>()
  for at, reading in readings {
    invariant every species: Text {
      (totals.get(species) else 0) == weight_of(species, readings[..at])
    }

    totals.get_or_insert(reading.species, 0) += reading.grams
  }

  totals
}

// A positive gap is fish that were declared and not landed, which may be the uncounted ones.
spec fn species_doubt(line: SpeciesLine, own_uncounted: Int) -> Int {
  gap = line.totals.estimated - line.totals.landed
  if not line.is_flagged {
    own_uncounted
  } else if gap > 0 {
    max(own_uncounted, gap)
  } else {
    own_uncounted - gap
  }
}

// What a line's gap adds to its species' uncounted weight.
fn beyond_uncounted(line: SpeciesLine, own_uncounted: i128) -> i128 {
  if not line.is_flagged { return 0 }
  gap = i128(line.totals.gap())
  if gap > 0 { max(gap - own_uncounted, 0) } else { -gap }
}

spec fn gap_size(line: SpeciesLine) -> Int {
  max(line.totals.estimated - line.totals.landed, line.totals.landed - line.totals.estimated)
}

pub fn worst_species(lines: [SpeciesLine]) -> SpeciesLine? {
  claim (result is none) == every line in lines { not line.is_flagged }

  // It's the flagged line with the largest size of gap, and the first of them on a tie.
  claim if result is some(worst) {
    worst.is_flagged and any at in 0..lines.size {
      lines[at] == worst and every i, line in lines {
        not line.is_flagged
          or gap_size(line) < gap_size(worst)
          or (gap_size(line) == gap_size(worst) and i >= at)
      }
    }
  }

  lines.filter(line => line.is_flagged).max_by(line => line.totals.gap().abs())
}
