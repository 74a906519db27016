// The published conversion factors, by species and product form.
import ./codes
import ./sheet { invalid_line }
import ./weights { Factor, Millionths }

pub data Factors { published: Map<(Text, Text), Factor> }

pub fn Factors.find(self, species: Text, form: Text) -> Factor? {
  // Whole fish need no conversion, and nothing else is ever given a factor that wasn't published.
  claim result == if form == "whole" { 1 } else { @published.get((species, form)) }

  if form == "whole" { return 1 }
  @published.get((species, form))
}

pub fn parse(text: Str) -> Factors {
  var published = Map<(Text, Text), Factor>()
  for row in sheet.rows(text, ["species", "form", "factor"]) {
    species = codes.species(row.cells[0])
    form = codes.form(row.cells[1])
    if species.is_empty() or form.is_empty() {
      fail invalid_line(row.line, "a factor needs a species and a form")
    }

    factor = parse_factor(row.cells[2])
      else fail invalid_line(row.line, "the factor must be at least 1, with at most 6 decimals")
    if form == "whole" and factor != 1 {
      fail invalid_line(row.line, "the factor for whole fish must be 1")
    }

    if published.get_or_insert((species, form), factor) != factor {
      fail invalid_line(row.line, "{species} {form} already has a different factor")
    }
  }

  Factors { published }
}

fn parse_factor(cell: Str) -> Factor? { Factor.of(try Millionths.read(cell)) }
