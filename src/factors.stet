// The published conversion factors, by species and product form.
import ./codes
import ./sheet { invalid_line }
import ./weights { Factor, Millionths }

pub data Factors { published: Map<(Text, Text), Factor> }

pub fn Factors.find(self, species: Text, form: Text) -> Factor? {
  // Whole fish need no conversion, and nothing else is ever given a factor that wasn't published.
  claim result == if form == "whole" { 1 } else { @published.get((species, form)) }

  if form == "whole" { return 1 }
  @published.get((species, form))
}

spec fn product_of(row: sheet.Row) -> (Text, Text)? {
  [species, form, _] = row.cells else return none
  (codes.species(species), codes.form(form))
}

spec fn is_found(row: sheet.Row, factors: Factors) -> Bool {
  row.cells is [species, form, written]
    and factors.find(codes.species(species), codes.form(form)) is some(factor)
    and Millionths.read(written) == factor
}

pub fn parse(text: Str) -> Factors {
  // Every row's factor is the one that's found for its product, and there are no others.
  claim if succeeds {
    last sheet.rows(source, columns) returned rows
      and source == text
      and columns == ["species", "form", "factor"]
      and (every row in rows { is_found(row, result) })
      and every product, _ in result.published { rows.any(row => product_of(row) == product) }
  }

  var published = Map<(Text, Text), Factor>()
  for row in sheet.rows(text, ["species", "form", "factor"]) {
    species = codes.species(row.cells[0])
    form = codes.form(row.cells[1])
    if species.is_empty() or form.is_empty() {
      fail invalid_line(row.line, "a factor needs a species and a form")
    }

    factor = parse_factor(row.cells[2])
      else fail invalid_line(row.line, "the factor must be at least 1, with at most 6 decimals")
    if form == "whole" and factor != 1 {
      fail invalid_line(row.line, "the factor for whole fish must be 1")
    }

    if published.get_or_insert((species, form), factor) != factor {
      fail invalid_line(row.line, "{species} {form} already has a different factor")
    }
  }

  Factors { published }
}

fn parse_factor(cell: Str) -> Factor? { Factor.of(try Millionths.read(cell)) }
