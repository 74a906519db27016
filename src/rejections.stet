// Finds out which rejected weighings were weighed again.
import ./session { Reading, Weighing }

// One that isn't settled is "not weighed again": its fish crossed the dock, and is in no total.
pub data Rejection { reading: Reading, is_settled: Bool }

// A rejected weighing leaves nothing to weigh if the scale showed no weight, or if it's unstable
// and a later line has an accepted weight for the same product. Nobody knew to repeat a stable one.
pub spec fn is_settled(rejected: Reading, accepted: [Weighing]) -> Bool {
  rejected.shown_grams <= 0
    or (not rejected.is_stable and any weighing in accepted {
      weighing.line > rejected.line
        and weighing.species == rejected.species
        and weighing.form == rejected.form
        and weighing.product_grams > 0
    })
}

// Each rejected weighing is there once, in order, and is marked by that rule.
pub spec fn are_marked(rejections: [Rejection], rejected: [Reading], accepted: [Weighing]) -> Bool {
  rejections.size == rejected.size and every i in 0..rejected.size {
    rejections[i].reading == rejected[i]
      and rejections[i].is_settled == is_settled(rejected[i], accepted)
  }
}

pub fn mark(rejected: [Reading], accepted: [Weighing]) -> List<Rejection> {
  claim are_marked(result, rejected, accepted)

  last_lines = last_line_by_product(accepted)
  rejected.map(reading => Rejection {
    reading,
    is_settled: reading.shown_grams <= 0
      or (not reading.is_stable
        and last_lines.get((reading.species, reading.form)) is some(last)
        and last > reading.line),
  })
}

// The last line on which each species and form had an accepted weight of more than zero.
fn last_line_by_product(accepted: [Weighing]) -> Map<(Text, Text), Int> {
  claim every weighing in accepted {
    if weighing.product_grams > 0 {
      result.get((weighing.species, weighing.form)) is some(last) and last >= weighing.line
    }
  }

  claim every product, last in result {
    any weighing in accepted {
      weighing.product_grams > 0
        and (weighing.species, weighing.form) == product
        and weighing.line == last
    }
  }

  var last_lines = Map<(Text, Text), Int>()
  for weighing in accepted {
    if weighing.product_grams == 0 { continue }
    edit last = last_lines.get_or_insert((weighing.species, weighing.form), weighing.line)
    last = max(last, weighing.line)
  }

  last_lines
}
