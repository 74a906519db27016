// Proves a rule that spans two modules: session.stet takes the tare off, and reconcile.stet adds up
// what's left. Nothing here is built into the program.
import ./codes
import ./factors { Factors }
import ./reconcile { landed_for }
import ./scale { ScaleReading }
import ./session { Weighed, Weighing }
import ./weights { Tare, exact_live_weight }

// However heavy the box is, no species lands more than it would from the same session with no tare.
pub proof fn a_tare_never_adds_to_a_landed_weight(
  shown: [ScaleReading],
  tare: Tare,
  tared: Weighed,
  untared: Weighed,
  species: Text,
  factors: Factors,
) {
  require session.is_taken_from(shown, tared, tare), session.is_taken_from(shown, untared, 0)

  claim landed_for(species, tared.accepted, factors)
    <= landed_for(species, untared.accepted, factors)

  // Both totals are sums over the same readings, and no reading's share is larger with the tare.
  landed_from_scale(shown, tared, tare, species, factors)
  landed_from_scale(shown, untared, 0, species, factors)
  sum_le(
    shown,
    reading => share_of(species, reading, factors, tare),
    reading => share_of(species, reading, factors, 0),
  )
}

// What one of the scale's readings adds to a species' landed weight.
spec fn share_of(species: Text, shown: ScaleReading, factors: Factors, tare: Tare) -> Int {
  if session.is_good(shown, tare)
      and codes.species(shown.species) == species
      and factors.find(species, codes.form(shown.form)) is some(factor) {
    exact_live_weight(shown.shown_grams - tare.units, factor)
  } else {
    0
  }
}

proof fn landed_from_scale(
  shown: [ScaleReading],
  weighed: Weighed,
  tare: Tare,
  species: Text,
  factors: Factors,
) {
  require session.is_taken_from(shown, weighed, tare)

  claim landed_for(species, weighed.accepted, factors)
    == shown.sum(reading => share_of(species, reading, factors, tare))

  landed_from_good(
    shown.filter(reading => session.is_good(reading, tare)),
    weighed.accepted,
    tare,
    species,
    factors,
  )
}

proof fn landed_from_good(
  good: [ScaleReading],
  accepted: [Weighing],
  tare: Tare,
  species: Text,
  factors: Factors,
) {
  require session.are_kept_as(good, accepted, tare)

  claim landed_for(species, accepted, factors)
    == good.sum(reading => share_of(species, reading, factors, tare))

  if good.size > 0 {
    landed_from_good(good[..good.size - 1], accepted[..good.size - 1], tare, species, factors)
  }
}
