// What the boat says that it caught. A logbook is either one trip's, and then all its rows count,
// or has a landing column that says whose each row is.
import ./codes
import ./sheet { invalid_line }
import ./weights { Grams, Kilograms }

// A species may have several of these, such as one for each haul.
pub data Estimate { species: Text, live: Grams }

// Returns this landing's estimates. Every row has to be valid, whichever landing it's for.
pub fn parse(text: Str, landing: Str) -> List<Estimate> {
  claim sheet.headings.calls.size == 1
  claim before sheet.headings(source) { source == text }
  claim before parse_for_landing(source, name) { source == text and name == landing }
  claim before parse_one_trip(source) { source == text }

  // The headings say how it's read, or that it's refused.
  claim after sheet.headings(_) returned headings {
    if headings.any(heading => heading.lower_ascii() == "landing") {
      if succeeds { parse_for_landing returned result } else { parse_for_landing failed _ }
    } else if headings.any(heading => heading.lower_ascii().contains("landing")) {
      fails
    } else {
      if succeeds { parse_one_trip returned result } else { parse_one_trip failed _ }
    }
  }

  claim if succeeds { sheet.headings returned _ }

  headings = sheet.headings(text)
  if has_landing_column(headings) { return parse_for_landing(text, landing) }

  // If the landings are under another heading, other trips' rows would count.
  if headings.first_where(heading => heading.lower_ascii().contains("landing")) is some(other) {
    fail sheet.Invalid {
      message: "the first row has no column named landing, but has one named {other}",
    }
  }

  parse_one_trip(text)
}

fn has_landing_column(headings: [Text]) -> Bool {
  headings.any(heading => heading.lower_ascii() == "landing")
}

fn parse_one_trip(text: Str) -> List<Estimate> {
  claim before sheet.rows(source, columns) { source == text and columns == ["species", "live_kg"] }

  // Each row is one estimate, of exactly the weight that's written there.
  claim if succeeds { last sheet.rows returned rows and are_read_as(rows, result) }

  // Once it's split into rows, it's accepted exactly if they're all valid.
  claim after sheet.rows(_, _) returned rows {
    succeeds == every row in rows { has_valid_estimate(row) }
  }

  var estimates = List<Estimate>()
  for row in sheet.rows(text, ["species", "live_kg"]) {
    [species, live_kg] = row.cells else panic("a row has a cell for each column")
    estimates.push(parse_estimate(row.line, species, live_kg))
  }

  estimates
}

fn parse_for_landing(text: Str, landing: Str) -> List<Estimate> {
  claim before sheet.rows(source, columns) {
    source == text and columns == ["species", "live_kg", "landing"]
  }

  // Each of this landing's rows is one estimate, of exactly the weight that's written there, and no
  // other row is.
  claim if succeeds {
    last sheet.rows returned rows and are_read_as(rows_for(landing, rows), result)
  }

  // Once it's split into rows, it's accepted exactly if they're all valid, and it isn't just a
  // logbook of other trips.
  claim after sheet.rows(_, _) returned rows {
    succeeds == ((every row in rows { is_valid_entry(row) }) and rows_for(landing, rows).size > 0)
  }

  var estimates = List<Estimate>()
  for row in sheet.rows(text, entry_columns) {
    entry = parse_entry(row)
    if entry.landing == landing { estimates.push(entry.estimate) }
  }

  if estimates.is_empty() {
    fail sheet.Invalid { message: "there's no row for the landing {landing}" }
  }

  estimates
}

// Returns the estimates of each landing that a row names.
pub fn parse_day(text: Str) -> Map<Text, List<Estimate>> {
  claim before sheet.rows(source, columns) {
    source == text and columns == ["species", "live_kg", "landing"]
  }

  // A landing gets just the estimates that `parse` gives it, and has no entry if that finds no row.
  claim if succeeds {
    last sheet.rows returned rows and every landing: Text {
      result.has(landing) == (rows_for(landing, rows).size > 0)
        and are_read_as(rows_for(landing, rows), result.get(landing) else [])
    }
  }

  // Once it's split into rows, it's accepted exactly if they're all valid, even if there are none.
  claim after sheet.rows(_, _) returned rows {
    succeeds == every row in rows { is_valid_entry(row) }
  }

  var by_landing = Map<Text, List<Estimate>>()
  for row in sheet.rows(text, entry_columns) {
    entry = parse_entry(row)
    by_landing.get_or_insert(entry.landing, []).push(entry.estimate)
  }

  by_landing
}

// One row of a logbook that has a landing column.
data Entry { landing: Str, estimate: Estimate }

const entry_columns: [Str] = ["species", "live_kg", "landing"]

fn parse_entry(row: sheet.Row) -> Entry {
  [species, live_kg, landing] = row.cells else panic("a row has a cell for each column")
  estimate = parse_estimate(row.line, species, live_kg)
  if landing.is_empty() { fail invalid_line(row.line, "an estimate needs a landing") }
  Entry { landing, estimate }
}

fn parse_estimate(line: Int, written_species: Str, live_kg: Str) -> Estimate {
  species = codes.species(written_species)
  if species.is_empty() { fail invalid_line(line, "an estimate needs a species") }
  live = parse_kilograms(live_kg)
    else fail invalid_line(line, "live_kg must be 0 or more, with at most 3 decimals")
  Estimate { species, live }
}

fn parse_kilograms(cell: Str) -> Grams? { Grams.of((try Kilograms.read(cell)).units) }

spec fn has_valid_estimate(row: sheet.Row) -> Bool {
  row.cells is [species, live_kg, ..]
    and codes.species(species) != ""
    and Kilograms.read(live_kg) is some(weight)
    and weight >= 0
}

spec fn is_valid_entry(row: sheet.Row) -> Bool {
  has_valid_estimate(row) and row.cells is [_, _, landing] and landing != ""
}

spec fn rows_for(landing: Str, rows: [sheet.Row]) -> [sheet.Row] {
  rows.filter(row => row.cells is [_, _, named] and named == landing)
}

spec fn are_read_as(rows: [sheet.Row], estimates: [Estimate]) -> Bool {
  estimates.size == rows.size and every i in 0..rows.size { is_read_as(rows[i], estimates[i]) }
}

spec fn is_read_as(row: sheet.Row, estimate: Estimate) -> Bool {
  row.cells is [species, live_kg, ..]
    and estimate.species == codes.species(species)
    and Kilograms.read(live_kg) is some(weight)
    and estimate.live == weight.units
    and is_in_grams(estimate.live, weight)
}

// Written with three decimals, `grams` is that weight in kilograms. The code uses Kilograms too, so
// without this a wrong number of decimals in that type would go unnoticed.
spec fn is_in_grams(grams: Int, weight: Kilograms) -> Bool {
  weight.text() == fixed_point_text(grams, 3)
}

// Wherever a row for another landing is put, `parse` makes its estimates from the same rows.
pub proof fn another_landings_row_changes_nothing(
  landing: Str,
  above: [sheet.Row],
  other: sheet.Row,
  below: [sheet.Row],
) {
  require other.cells is [_, _, named] and named != landing

  claim rows_for(landing, above + [other] + below) == rows_for(landing, above + below)
}
