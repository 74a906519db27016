fn parse_rows(rows: Str) -> Factors { parse("species,form,factor\n{rows}") }

test "a factor belongs to one species and one form" {
  factors = parse_rows("COD,gutted,1.17\ncod,Headed,1.7\nHAD,whole,1.00\nCOD,gutted,1.170\n")
  expect factors.find("COD", "gutted") == 1.17
  expect factors.find("COD", "headed") == 1.7
  expect factors.find("HAD", "gutted") is none
  expect factors.find("COD", "filleted") is none
}

test "whole fish need no published factor" { expect parse_rows("").find("MAC", "whole") == 1 }

test "a factor that can't be used exactly is refused" {
  expect parse_rows(
    "COD,gutted,{each("", "high", "0.85", "-1.17", "1.1700001", "1e30")}"
  ) fails sheet.Invalid {
    message: "line 2: the factor must be at least 1, with at most 6 decimals",
  }
}

test "a table that's ambiguous is refused" {
  expect parse_rows("COD,gutted,1.17\ncod,gutted,1.18") fails sheet.Invalid {
    message: "line 3: COD gutted already has a different factor",
  }

  expect parse_rows("COD,whole,1.1") fails sheet.Invalid {
    message: "line 2: the factor for whole fish must be 1",
  }

  expect parse_rows(each(",gutted,1.17", "COD,,1.17")) fails sheet.Invalid {
    message: "line 2: a factor needs a species and a form",
  }
}
