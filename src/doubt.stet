// How much of a landing's weight an officer can't be sure of. A sum over species may not fit in an
// Int, even though each species' own totals do.
import ./reconcile { Reconciliation, SpeciesLine }
import ./uncounted

// The weight of all the uncounted weighings.
pub fn uncounted_grams(reconciliation: Reconciliation) -> i128 {
  claim result == uncounted.total_weight(reconciliation.unassigned, reconciliation.rejected)

  reconciliation.uncounted.values().sum()
}

// Adds up each species' weight in doubt. One that has no line just has its uncounted weight.
pub fn by_species(reconciliation: Reconciliation) -> i128 {
  claim result
    == uncounted_grams(reconciliation) + reconciliation.lines.sum(line => {
      own = uncounted.weight_for(line.species, reconciliation.unassigned, reconciliation.rejected)
      species_doubt(line, own) - own
    })

  // Uncounted fish never make a landing look safer, even where they may explain a gap.
  claim result >= uncounted_grams(reconciliation)

  uncounted_grams(reconciliation) + reconciliation.lines.sum(line => {
    beyond_uncounted(line, reconciliation.uncounted.get(line.species) else 0)
  })
}

// A positive gap is fish that were declared and not landed, which may be the uncounted ones.
spec fn species_doubt(line: SpeciesLine, own_uncounted: Int) -> Int {
  gap = line.totals.estimated - line.totals.landed
  if not line.is_flagged {
    own_uncounted
  } else if gap > 0 {
    max(own_uncounted, gap)
  } else {
    own_uncounted - gap
  }
}

// What a line's gap adds to its species' uncounted weight.
fn beyond_uncounted(line: SpeciesLine, own_uncounted: i128) -> i128 {
  if not line.is_flagged { return 0 }
  gap = i128(line.totals.gap())
  if gap > 0 { max(gap - own_uncounted, 0) } else { -gap }
}

spec fn gap_size(line: SpeciesLine) -> Int {
  max(line.totals.estimated - line.totals.landed, line.totals.landed - line.totals.estimated)
}

pub fn worst_species(lines: [SpeciesLine]) -> SpeciesLine? {
  claim (result is none) == every line in lines { not line.is_flagged }

  // It's the flagged line with the largest size of gap, and the first of them on a tie.
  claim if result is some(worst) {
    worst.is_flagged and any at in 0..lines.size {
      lines[at] == worst and every i, line in lines {
        not line.is_flagged
          or gap_size(line) < gap_size(worst)
          or (gap_size(line) == gap_size(worst) and i >= at)
      }
    }
  }

  lines.filter(line => line.is_flagged).max_by(line => line.totals.gap().abs())
}
