// What the boat says that it caught.
import ./codes
import ./sheet { invalid_line }
import ./weights { Grams, Kilograms }

// A species may have several of these, such as one for each haul.
pub data Estimate { species: Text, live: Grams }

// The last line says that the units are grams, since the code shares the type Kilograms.
spec fn is_read_as(row: sheet.Row, estimate: Estimate) -> Bool {
  row.cells is [species, live_kg, ..]
    and estimate.species == codes.species(species)
    and Kilograms.read(live_kg) is some(weight)
    and estimate.live == weight.units
    and weight.text() == fixed_point_text(estimate.live, 3)
}

// A row has a third cell if the logbook has a landing column.
spec fn rows_for(landing: Str, rows: [sheet.Row]) -> [sheet.Row] {
  rows.filter(row => if row.cells is [_, _, named] { named == landing } else { true })
}

spec fn are_read_as(rows: [sheet.Row], estimates: [Estimate]) -> Bool {
  estimates.size == rows.size and every i in 0..rows.size { is_read_as(rows[i], estimates[i]) }
}

spec fn is_valid(row: sheet.Row) -> Bool {
  row.cells is [species, live_kg, ..]
    and codes.species(species) != ""
    and Kilograms.read(live_kg) is some(weight)
    and weight >= 0
    and if row.cells is [_, _, named] { named != "" } else { true }
}

// Wherever a row for another landing is put, `parse` makes its estimates from the same rows.
pub proof fn another_landings_row_changes_nothing(
  landing: Str,
  above: [sheet.Row],
  other: sheet.Row,
  below: [sheet.Row],
) {
  require other.cells is [_, _, named] and named != landing

  claim rows_for(landing, above + [other] + below) == rows_for(landing, above + below)
}

// Returns this landing's estimates. Every row has to be valid, whichever landing it's for.
pub fn parse(text: Str, landing: Str) -> List<Estimate> {
  claim before has_landing_column(source) { source == text }
  claim before sheet.rows(source, columns) {
    source == text
      and last has_landing_column returned names_landings
      and if names_landings {
        columns == ["species", "live_kg", "landing"]
      } else {
        columns == ["species", "live_kg"]
      }
  }

  // Each of this landing's rows is one estimate, of exactly the weight that's written there, and no
  // other row is.
  claim if succeeds {
    last sheet.rows returned rows and are_read_as(rows_for(landing, rows), result)
  }

  // Once it's split into rows, it's accepted exactly if they're all valid, and it isn't just a
  // logbook of other trips.
  claim after sheet.rows(_, columns) returned rows {
    succeeds
      == ((every row in rows { is_valid(row) })
        and (columns.size == 2 or rows_for(landing, rows).size > 0))
  }

  names_landings = has_landing_column(text)
  var columns: List<Str> = ["species", "live_kg"]
  if names_landings { columns.push("landing") }

  rows = sheet.rows(text, columns)
  var estimates = List<Estimate>()
  for row in rows {
    estimate = parse_estimate(row)
    if names_landings and parse_landing(row) != landing { continue }
    estimates.push(estimate)
  }

  if names_landings and estimates.is_empty() {
    fail sheet.Invalid { message: "there's no row for the landing {landing}" }
  }

  estimates
}

// With no such column, every row counts. So this fails if one seems to have another name.
fn has_landing_column(text: Str) -> Bool {
  claim before sheet.headings(source) { source == text }
  claim after sheet.headings(_) returned headings {
    if headings.any(heading => heading.lower_ascii() == "landing") {
      succeeds and result
    } else if headings.any(heading => heading.lower_ascii().contains("landing")) {
      fails
    } else {
      succeeds and not result
    }
  }

  claim sheet.headings.calls.size == 1

  headings = sheet.headings(text)
  if headings.any(heading => heading.lower_ascii() == "landing") { return true }
  other =
    headings.first_where(heading => heading.lower_ascii().contains("landing")) else return false
  fail sheet.Invalid {
    message: "the first row has no column named landing, but has one named {other}",
  }
}

// Returns the estimates of each landing that a row names.
pub fn parse_day(text: Str) -> Map<Text, List<Estimate>> {
  claim before sheet.rows(source, columns) {
    source == text and columns == ["species", "live_kg", "landing"]
  }

  // A landing gets just the estimates that `parse` gives it, and has no entry if that finds no row.
  claim if succeeds {
    last sheet.rows returned rows and every landing: Text {
      result.has(landing) == (rows_for(landing, rows).size > 0)
        and are_read_as(rows_for(landing, rows), result.get(landing) else [])
    }
  }

  // Once it's split into rows, it's accepted exactly if they're all valid, even if there are none.
  claim after sheet.rows(_, _) returned rows {
    succeeds == every row in rows { is_valid(row) }
  }

  var by_landing = Map<Text, List<Estimate>>()
  for row in sheet.rows(text, ["species", "live_kg", "landing"]) {
    estimate = parse_estimate(row)
    by_landing.get_or_insert(parse_landing(row), []).push(estimate)
  }

  by_landing
}

fn parse_landing(row: sheet.Row) -> Str {
  if row.cells[2].is_empty() { fail invalid_line(row.line, "an estimate needs a landing") }
  row.cells[2]
}

fn parse_estimate(row: sheet.Row) -> Estimate {
  species = codes.species(row.cells[0])
  if species.is_empty() { fail invalid_line(row.line, "an estimate needs a species") }
  live = parse_kilograms(row.cells[1])
    else fail invalid_line(row.line, "live_kg must be 0 or more, with at most 3 decimals")
  Estimate { species, live }
}

fn parse_kilograms(cell: Str) -> Grams? { Grams.of((try Kilograms.read(cell)).units) }
