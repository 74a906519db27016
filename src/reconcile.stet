// Sets the logbook beside what crossed the dock, species by species.
import ./factors { Factors }
import ./logbook { Estimate }
import ./rejections { Rejection }
import ./session { Reading, Weighing }
import ./uncounted
import ./weights { Grams, Tolerance, exact_live_weight, exceeds_tolerance }

// Both weights are live weights.
pub data Totals { estimated: Grams = 0, landed: Grams = 0, weighing_count: Size = 0 }

// It's negative if more was landed than declared.
pub fn Totals.gap(self) -> Int { @estimated - @landed }

// The totals leave out any uncounted weighing of the species.
pub data SpeciesLine { species: Text, totals: Totals, is_flagged: Bool, has_uncounted: Bool }

// The lines are in order of species, and the other two lists in order of arrival.
pub type Reconciliation {
  pub readonly lines: List<SpeciesLine>,
  pub readonly unassigned: List<Weighing>,
  pub readonly rejected: List<Rejection>,
  pub readonly uncounted: Map<Text, i128>,  // in grams, by species
}
  claim uncounted.is_tally_of(@uncounted, @unassigned, @rejected)

// An uncounted weighing needs an officer too, since it could hide any amount of catch.
pub fn Reconciliation.needs_attention(self) -> Bool {
  @lines.any(line => line.is_flagged) or not @uncounted.is_empty()
}

// A species' total doesn't fit in an Int.
pub data TooHeavy { species: Text }

pub fn TooHeavy.message(self) -> Text { "the total weight of {@species} is too large" }

spec fn has_factor(weighing: Weighing, factors: Factors) -> Bool {
  factors.find(weighing.species, weighing.form) is not none
}

spec fn declared_for(species: Text, estimates: [Estimate]) -> Int {
  estimates.sum(estimate => if estimate.species == species { estimate.live } else { 0 })
}

pub spec fn landed_for(species: Text, weighings: [Weighing], factors: Factors) -> Int {
  weighings.sum(weighing => {
    if weighing.species == species and factors.find(species, weighing.form) is some(factor) {
      exact_live_weight(weighing.product_grams, factor)
    } else {
      0
    }
  })
}

spec fn count_for(species: Text, weighings: [Weighing], factors: Factors) -> Int {
  weighings.count(weighing => weighing.species == species and has_factor(weighing, factors))
}

// The species is in the logbook, or some of it was weighed in a form that has a factor.
spec fn is_declared_or_landed(
  species: Text,
  estimates: [Estimate],
  weighings: [Weighing],
  factors: Factors,
) -> Bool {
  estimates.any(estimate => estimate.species == species)
    or count_for(species, weighings, factors) > 0
}

pub fn reconcile(
  estimates: [Estimate],
  weighings: [Weighing],
  rejected: [Reading],
  factors: Factors,
  tolerance: Tolerance,
) -> Reconciliation {
  // A weighing is unassigned if it has no factor. Otherwise its species has a line.
  claim if succeeds {
    result.unassigned == weighings.filter(weighing => not has_factor(weighing, factors))
  }

  claim if succeeds {
    every weighing in weighings {
      if has_factor(weighing, factors) {
        result.lines.any(line => line.species == weighing.species)
      }
    }
  }

  // Every species in the logbook has a line, and no species has two.
  claim if succeeds {
    every estimate in estimates { result.lines.any(line => line.species == estimate.species) }
  }

  claim if succeeds {
    every i in 0..result.lines.size {
      every j in 0..i { result.lines[j].species != result.lines[i].species }
    }
  }

  // There are no other lines, and they're in order of species.
  claim if succeeds {
    every line in result.lines {
      is_declared_or_landed(line.species, estimates, weighings, factors)
    }
  }

  claim if succeeds { result.lines.map(line => line.species).is_sorted() }

  // A line has all of its own species and nothing else, and is flagged by those totals.
  claim if succeeds {
    every line in result.lines {
      line.totals.estimated == declared_for(line.species, estimates)
        and line.totals.landed == landed_for(line.species, weighings, factors)
        and line.totals.weighing_count == count_for(line.species, weighings, factors)
        and line.is_flagged
          == exceeds_tolerance(line.totals.estimated, line.totals.landed, tolerance)
    }
  }

  // No weighing is lost or counted twice.
  claim if succeeds {
    result.lines.sum(line => line.totals.weighing_count) + result.unassigned.size == weighings.size
  }

  // A rejected weighing is only listed. Any accepted one can settle it, even if that's unassigned.
  claim if succeeds { rejections.are_marked(result.rejected, rejected, weighings) }

  // A line says whether its species has a weighing that's unassigned or not weighed again.
  claim if succeeds {
    every line in result.lines {
      line.has_uncounted == uncounted.has_any_for(line.species, result.unassigned, result.rejected)
    }
  }

  // Any other line was judged on every accepted weighing of its species.
  claim if succeeds {
    every line in result.lines {
      line.has_uncounted
        or line.totals.weighing_count
          == weighings.count(weighing => weighing.species == line.species)
    }
  }

  // A landing is only refused if one species' total really is too large.
  claim if fails TooHeavy { species } {
    max(declared_for(species, estimates), landed_for(species, weighings, factors)) > Int.max_value()
  }

  var by_species = total_estimates(estimates)
  unassigned = add_weighings(edit by_species, weighings, factors)
  marked = rejections.mark(rejected, weighings)
  uncounted_grams = uncounted.by_species(unassigned, marked)
  lines = species_lines(by_species, uncounted_grams, tolerance)
  Reconciliation { lines, unassigned, rejected: marked, uncounted: uncounted_grams }
}

// What a species has so far, which is nothing if it has no entry.
spec fn totals_for(species: Text, by_species: Map<Text, Totals>) -> Totals {
  by_species.get(species) else Totals {}
}

spec fn counted(by_species: Map<Text, Totals>) -> Int {
  by_species.values().sum(totals => totals.weighing_count)
}

fn total_estimates(estimates: [Estimate]) -> Map<Text, Totals> {
  claim if fails TooHeavy { species } { declared_for(species, estimates) > Int.max_value() }
  claim if succeeds {
    counted(result) == 0 and every estimate in estimates { result.has(estimate.species) }
  }

  claim if succeeds {
    every species: Text {
      totals = totals_for(species, result)
      totals.estimated == declared_for(species, estimates)
        and totals.landed == 0
        and totals.weighing_count == 0
    }
  }

  claim if succeeds {
    every species, _ in result { estimates.any(estimate => estimate.species == species) }
  }

  var by_species = Map<Text, Totals>()
  for at, estimate in estimates {
    invariant counted(by_species) == 0
    invariant every earlier in estimates[..at] { by_species.has(earlier.species) }
    invariant every species: Text {
      so_far = totals_for(species, by_species)
      so_far.estimated == declared_for(species, estimates[..at])
        and so_far.landed == 0
        and so_far.weighing_count == 0
    }

    edit totals = by_species.get_or_insert(estimate.species, Totals {})
    totals.estimated = totals.estimated.checked_add(estimate.live)
      else fail TooHeavy { species: estimate.species }
  }

  by_species
}

// `after` is `before` with these weighings added to it.
spec fn has_added(
  before: Map<Text, Totals>,
  after: Map<Text, Totals>,
  weighings: [Weighing],
  factors: Factors,
) -> Bool {
  every species: Text {
    was = totals_for(species, before)
    now = totals_for(species, after)
    after.has(species) == (before.has(species) or count_for(species, weighings, factors) > 0)
      and now.estimated == was.estimated
      and now.landed == was.landed + landed_for(species, weighings, factors)
      and now.weighing_count == was.weighing_count + count_for(species, weighings, factors)
  }
}

// Returns the weighings that have no factor, and so weren't added.
fn add_weighings(
  edit by_species: Map<Text, Totals>,
  weighings: [Weighing],
  factors: Factors,
) -> List<Weighing> {
  claim if fails TooHeavy { species } {
    totals_for(species, old by_species).landed + landed_for(species, weighings, factors)
      > Int.max_value()
  }

  claim if succeeds {
    result == weighings.filter(weighing => not has_factor(weighing, factors))
      and has_added(old by_species, by_species, weighings, factors)
      and counted(by_species) + result.size == counted(old by_species) + weighings.size
      and every weighing in weighings {
        if has_factor(weighing, factors) { by_species.has(weighing.species) }
      }
  }

  var unassigned = List<Weighing>()
  for at, weighing in weighings {
    invariant has_added(old by_species, by_species, weighings[..at], factors)
    invariant counted(by_species) + unassigned.size == counted(old by_species) + at

    factor = factors.find(weighing.species, weighing.form) else {
      unassigned.push(weighing)
      continue
    }

    live = weights.live_weight(Int(weighing.product_grams), factor)
      else fail TooHeavy { species: weighing.species }
    edit totals = by_species.get_or_insert(weighing.species, Totals {})
    totals.landed = totals.landed.checked_add(live) else fail TooHeavy { species: weighing.species }
    totals.weighing_count += 1
  }

  unassigned
}

fn species_lines(
  by_species: Map<Text, Totals>,
  uncounted_grams: Map<Text, i128>,
  tolerance: Tolerance,
) -> List<SpeciesLine> {
  claim every species, _ in by_species { result.any(line => line.species == species) }
  claim every i in 0..result.size {
    every j in 0..i { result[j].species != result[i].species }
  }

  claim result.map(line => line.species).is_sorted()
  claim every line in result {
    by_species.get(line.species) == line.totals
      and line.is_flagged == exceeds_tolerance(line.totals.estimated, line.totals.landed, tolerance)
      and line.has_uncounted == uncounted_grams.has(line.species)
  }

  claim result.sum(line => line.totals.weighing_count) == counted(by_species)

  lines = by_species.map((species, totals) => SpeciesLine {
    species,
    totals,
    is_flagged: weights.is_flagged(totals.estimated, totals.landed, tolerance),
    has_uncounted: uncounted_grams.has(species),
  })

  lines.sorted_by(line => line.species[..])
}
