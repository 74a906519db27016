test "each row is an estimate in grams" {
  expect parse("haul,species,live_kg\n1,COD,1200\n1,had,0.001\n2,COD,80.5\n2,POK,0\n", "L-1") == [
    Estimate { species: "COD", live: 1_200_000 },
    Estimate { species: "HAD", live: 1 },
    Estimate { species: "COD", live: 80_500 },
    Estimate { species: "POK", live: 0 },
  ]
}

test "a boat may declare nothing" { expect parse("species,live_kg\n", "L-1").is_empty() }

test "an estimate that isn't a weight is refused" {
  expect parse(
    "species,live_kg\nCOD,{each("", "lots", "-1", "0.0005", "1e16")}",
    "L-1",
  ) fails sheet.Invalid { message: "line 2: live_kg must be 0 or more, with at most 3 decimals" }
  expect parse("species,live_kg\n,5", "L-1") fails sheet.Invalid {
    message: "line 2: an estimate needs a species",
  }
}

test "only the rows that name this landing exactly are its estimates" {
  text =
    "landing,species,live_kg\nL-1,COD,1\nl-1,COD,2\nL-10,COD,3\n,,\n\u{a0}L-1 ,HAD,0\nL-,COD,4\n"
  expect parse(text, "L-1")
    == [Estimate { species: "COD", live: 1000 }, Estimate { species: "HAD", live: 0 }]
}

test "an invalid row is refused, whichever landing it's for" {
  (row, reason) = each(
    (",COD,5", "an estimate needs a landing"),
    (" \u{a0},COD,5", "an estimate needs a landing"),
    ("L-2,,5", "an estimate needs a species"),
    ("L-2,COD,-5", "live_kg must be 0 or more, with at most 3 decimals"),
  )
  text = "landing,species,live_kg\nL-1,COD,60\n{row}\n"
  expect parse(text, each("L-1", "L-2", "")) fails sheet.Invalid(error)
    and error.message == "line 3: {reason}"
  expect parse_day(text) fails sheet.Invalid(refusal) and refusal.message == "line 3: {reason}"
}

test "a logbook with a landing column needs a row for this landing, even if it has no others" {
  expect parse(
    "landing,species,live_kg\n{each("", ",,\n", "L-2,COD,5\n")}",
    "L-1",
  ) fails sheet.Invalid { message: "there's no row for the landing L-1" }
}

test "other columns are ignored, even if a comma in a number spills into one" {
  expect parse("species,live_kg,note\nCOD,1,500\n", "L-1")
    == [Estimate { species: "COD", live: 1000 }]
}

test "a day's logbook gives each landing its own estimates" {
  text = "landing,species,live_kg\nL-1,COD,1\nl-1,COD,2\n,,\n L-1 ,had,0\n"
  expect parse_day(text) == Map.of_pairs([
    ("L-1", parse(text, "L-1")),
    ("l-1", [Estimate { species: "COD", live: 2000 }]),
  ])
}

test "a day's logbook needs a landing column, and may have no rows" {
  expect parse_day("landing,species,live_kg\n").is_empty()
  expect parse_day("species,live_kg\n{each("", "COD,1\n")}") fails sheet.Invalid {
    message: "the first row has no column named landing",
  }
}

test "the landing column, which may be left out, is found like any other" {
  with_column =
    each("landing", "a,LANDING\n", "\u{feff}landing,a\r\n1,2\r\n", "a,\" landing\u{a0}\"\n")
  expect has_landing_column(sheet.headings(with_column))

  without = each("", "a,trip\n", "a\nlanding\n")
  expect not has_landing_column(sheet.headings(without))
  expect parse(without, "L-1") fails sheet.Invalid {
    message: "the first row has no column named species",
  }

  expect parse("landing,species,live_kg,Landing\n", "L-1") fails sheet.Invalid {
    message: "line 1: two columns have the same name",
  }
}

test "the first heading that mentions a landing is given as it's written" {
  heading = each("Landing ID", "LANDINGS", "next_landing", "landing\u{200b}")
  text = "species, {heading} ,live_kg,landing_port\nCOD,L-1,1,Wick\n"
  expect parse(text, "L-1") fails sheet.Invalid(error)
    and error.message == "the first row has no column named landing, but has one named {heading}"
  expect parse_day(text) fails sheet.Invalid {
    message: "the first row has no column named landing",
  }
}

test "such a heading is ignored beside a real landing column" {
  text = "landing_port,Landing,species,live_kg\nWick,L-1,COD,1\nWick,L-2,COD,2\n"
  expect parse(text, "L-1") == [Estimate { species: "COD", live: 1000 }]
  expect parse_day(text).keys() == ["L-1", "L-2"]
}

test "another trip's row never counts under a heading with the word landing in it" (
  before: Text,
  capitals: [Bool; 7],
  after: Text,
) {
  var heading = before
  for at, letter in "landing".bytes {
    heading.push_char(Char(if capitals[at] { letter - 32 } else { letter }))
  }

  cell = "\"{(heading + after).replace("\"", "\"\"")}\""

  text = "species,{cell},live_kg\nCOD,L-1,1\nCOD,L-2,2\n"
  estimates = parse(text, "L-1") catch _ { return }
  expect estimates == [Estimate { species: "COD", live: 1000 }]
}

// What a person might type in a spare column, with no thought for CSV's quoting.
table Note | typed: Str {
  nothing  | ""
  word     | "Wick"
  ditto    | "\""
  quoted   | "\"Wick\""
  opened   | "\"Wick"
  closed   | "Wick\""
}

table LineEnd     | typed: Str {
  lf              | "\n"
  crlf            | "\r\n"
  cr              | "\r"
  with_blank_line | "\n\n"
  with_blank_row  | "\n,,,\n"
}

type Lines = List<(Note, LineEnd)> where it.size <= 4

test "every line of an accepted logbook is its headings, a blank row or one estimate" (
  heading: Note,
  lines: Lines,
) {
  var text = "landing,species,live_kg,{heading.typed}"
  for at, (note, end) in lines { text.add("{end.typed}L-1,COD,{at},{note.typed}") }

  expected = List.filled_by(lines.size, at => Estimate { species: "COD", live: at * 1000 })
  by_landing = parse_day(text) catch _ { return }
  expect (by_landing.get("L-1") else []) == expected
  if not lines.is_empty() { expect parse(text, "L-1") == expected }
}
