test "columns are found by name, however a spreadsheet saved them" {
  expect rows("\u{feff}B,note, a\r\n2,\"x, y\", 1\r\n,,\r\n\r\n4,,3\r\n", ["a", "b"])
    == [Row { line: 2, cells: ["1", "2"] }, Row { line: 5, cells: ["3", "4"] }]
}

test "a file without the columns is refused, even if it has no rows" {
  expect rows(each("", "b\n", "1,2\n"), ["a", "b"]) fails Invalid {
    message: "the first row has no column named a",
  }
}

test "a number with a comma in it isn't cut short" {
  expect rows("a,b\nCOD,1,500\n", ["a", "b"]) fails Invalid { .. }
}
