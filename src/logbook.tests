test "each row is an estimate in grams" {
  expect parse("haul,species,live_kg\n1,COD,1200\n1,had,0.001\n2,COD,80.5\n2,POK,0\n") == [
    Estimate { species: "COD", live: 1_200_000 },
    Estimate { species: "HAD", live: 1 },
    Estimate { species: "COD", live: 80_500 },
    Estimate { species: "POK", live: 0 },
  ]
}

test "a boat may declare nothing" { expect parse("species,live_kg\n").is_empty() }

test "an estimate that isn't a weight is refused" {
  expect parse(
    "species,live_kg\nCOD,{each("", "lots", "-1", "0.0005", "1e16")}"
  ) fails sheet.Invalid { message: "line 2: live_kg must be 0 or more, with at most 3 decimals" }
  expect parse("species,live_kg\n,5") fails sheet.Invalid {
    message: "line 2: an estimate needs a species",
  }
}
