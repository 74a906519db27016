// A weighing is uncounted if it's unassigned or not weighed again. Its fish crossed the dock, and
// are in no total.
import ./rejections { Rejection }
import ./session { Reading, Weighing }

// Each species that has an uncounted weighing, even one of zero grams, with the weight of them all.
pub fn by_species(unassigned: [Weighing], rejected: [Rejection]) -> Map<Text, i128> {
  claim is_tally_of(result, unassigned, rejected)

  var tally = Map<Text, i128>()
  for at, weighing in unassigned {
    invariant is_tally_of(tally, unassigned[..at], [])

    tally.get_or_insert(weighing.species, 0) += weighing.product_grams
  }

  for at, rejection in rejected {
    invariant is_tally_of(tally, unassigned, rejected[..at])

    if rejection.is_settled { continue }
    tally.get_or_insert(rejection.reading.species, 0) += rejected_grams(rejection.reading)
  }

  tally
}

// What's no heavier than a box may have been weighed without one, so all that was shown counts.
fn rejected_grams(reading: Reading) -> i128 {
  if reading.product_grams > 0 { reading.product_grams } else { i128(reading.shown_grams) }
}

pub spec fn is_tally_of(
  tally: Map<Text, i128>,
  unassigned: [Weighing],
  rejected: [Rejection],
) -> Bool {
  (every species: Text {
    tally.has(species) == has_any_for(species, unassigned, rejected)
      and (tally.get(species) else 0) == weight_for(species, unassigned, rejected)
  })
    and tally.values().sum() == total_weight(unassigned, rejected)
    and tally.is_empty()
      == (unassigned.size == 0 and every rejection in rejected { rejection.is_settled })
}

pub spec fn has_any_for(species: Text, unassigned: [Weighing], rejected: [Rejection]) -> Bool {
  (any weighing in unassigned { weighing.species == species }) or any rejection in rejected {
    rejection.reading.species == species and not rejection.is_settled
  }
}

pub spec fn weight_for(species: Text, unassigned: [Weighing], rejected: [Rejection]) -> Int {
  unassigned.sum(weighing => if weighing.species == species { weighing.product_grams } else { 0 })
    + rejected.sum(rejection => {
      if rejection.reading.species == species { unsettled_weight(rejection) } else { 0 }
    })
}

pub spec fn total_weight(unassigned: [Weighing], rejected: [Rejection]) -> Int {
  unassigned.sum(weighing => weighing.product_grams)
    + rejected.sum(rejection => unsettled_weight(rejection))
}

spec fn unsettled_weight(rejection: Rejection) -> Int {
  if rejection.is_settled {
    0
  } else if rejection.reading.product_grams <= 0 {
    rejection.reading.shown_grams
  } else {
    rejection.reading.product_grams
  }
}
