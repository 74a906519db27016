// What the boat says that it caught.
import ./codes
import ./sheet { invalid_line }
import ./weights { Grams }

// A species may have several of these, such as one for each haul.
pub data Estimate { species: Text, live: Grams }

type Kilograms = Decimal(3)  // Its units are grams.

// The last line says that the units are grams, since the code shares the type Kilograms.
spec fn is_read_as(row: sheet.Row, estimate: Estimate) -> Bool {
  row.cells is [species, live_kg]
    and estimate.species == codes.species(species)
    and Kilograms.read(live_kg) is some(weight)
    and estimate.live == weight.units
    and weight.text() == fixed_point_text(estimate.live, 3)
}

pub fn parse(text: Str) -> List<Estimate> {
  // Each row is one estimate, of exactly the weight that's written there.
  claim if succeeds {
    last sheet.rows(source, columns) returned rows
      and source == text
      and columns == ["species", "live_kg"]
      and result.size == rows.size
      and every i in 0..rows.size { is_read_as(rows[i], result[i]) }
  }

  sheet.rows(text, ["species", "live_kg"]).map(row => {
    species = codes.species(row.cells[0])
    if species.is_empty() { fail invalid_line(row.line, "an estimate needs a species") }
    live = parse_kilograms(row.cells[1])
      else fail invalid_line(row.line, "live_kg must be 0 or more, with at most 3 decimals")
    Estimate { species, live }
  })
}

fn parse_kilograms(cell: Str) -> Grams? { Grams.of((try Kilograms.read(cell)).units) }
