test "columns are found by name, however a spreadsheet saved them" {
  expect rows("\u{feff}B,note, a\r\n2,\"x, y\", 1\r\n,,\r\n\r\n4,,3\r\n", ["a", "b"])
    == [Row { line: 2, cells: ["1", "2"] }, Row { line: 5, cells: ["3", "4"] }]
}

test "a file without the columns is refused, even if it has no rows" {
  expect rows(each("", "b\n", "1,2\n"), ["a", "b"]) fails Invalid {
    message: "the first row has no column named a",
  }
}

test "a number with a comma in it isn't cut short" {
  expect rows("a,b\nCOD,1,500\n", ["a", "b"]) fails Invalid { .. }
}

test "a row that isn't blank needs a cell for each heading, even a blank one" {
  expect rows(",\na,b, \n{each("1", "1,2", "1,2,,", ",,,4")}\n", ["a", "b"]) fails Invalid {
    message: "line 3: a row has a different number of cells than the header",
  }
}

test "a column that's named twice is refused, however it's spelled" {
  expect rows("a,b,{each("a", "A", " a")}\n1,2,3\n", ["a", "b"]) fails Invalid {
    message: "line 1: two columns have the same name",
  }
}

test "a quote that isn't closed doesn't swallow the rows after it" {
  expect rows("a,b,note\n1,2,\"x\n3,4,y\n", ["a", "b"]) fails Invalid {
    message: "line 2: a quote isn't closed",
  }
}

test "a line break in any cell or heading is refused, at the line where its row begins" {
  cell = each("\"x\ny\"", "\"x\r\ny\"", "\"x\ry\"", "\"a,\"\"b\"\"\nc\"", "\"1\n\"", "\"\n\"")
  (text, line) = each(
    ("a,b,{cell}\n", 1),
    ("\n\n{cell},a,b\n1,2,3\n", 3),
    ("a,b,note\n1,2,3\n\n{cell},2,3\n", 4),
    ("a,b,note\n1,2,{cell}", 2),
    ("a,b,note\n,,{cell}\n", 2),
    ("a,b,note\n1,{cell}\n", 2),
    ("{cell}\na,b\n", 1),
  )
  expect rows(text, ["a", "b"]) fails Invalid(error)
    and error.message == "line {line}: a cell has a line break in it"
}

// With so few values, rows are often the same, or partly blank.
table Cell | text: Str {
  blank    | ""
  zero     | "0"
  code     | "COD"
  hash     | "#"
  awkward  | "a,\"b\" c"
}

fn quoted(cell: Cell) -> Text { "\"{cell.text.replace("\"", "\"\"")}\"" }

test "every row that isn't blank is read once, in order" (written: List<(Cell, Cell, Cell)>) {
  var text = "b,note,a\n", expected = List<List<Text>>()
  for (b, note, a) in written {
    text.add("{quoted(b)},{quoted(note)},{quoted(a)}\n")
    if (b, note, a) != (:blank, :blank, :blank) { expected.push([a.text, b.text]) }
  }

  expect rows(text, ["a", "b"]).map(row => row.cells) == expected
}

test "any kind of space around a heading or a cell is ignored" {
  space = each("\t", "\u{a0}", "\u{202f}", "\u{3000}")
  expect rows("a{space},{space}b\n{space}1,2{space}\n", ["a", "b"])
    == [Row { line: 2, cells: ["1", "2"] }]
}

test "a space can't hide that a column is named twice" {
  expect rows("a,b,a\u{a0}\n1,2,3\n", ["a", "b"]) fails Invalid {
    message: "line 1: two columns have the same name",
  }
}

test "the headings are given as they're written, without the spaces around them" {
  expect headings(each("\u{feff}a,B\r\n1,2\r\n", "a,\" B\u{a0}\"\n")) == ["a", "B"]
  expect headings("") == []
}

table Blank  | written: Str {
  empty      | ""
  space      | " "
  spaces     | " \t\u{a0}"
  zero_width | "\u{200b}"
  in_quotes  | "\" \""
}

type Blanks = List<Blank> where it.size <= 6
type BlankRows = List<Blanks> where it.size <= 3

fn written_out(blank_rows: BlankRows) -> Text {
  blank_rows.map(row => row.map(cell => cell.written).join(",") + "\n").join("")
}

test "blank rows and headings change nothing but the line numbers" (
  above: BlankRows,
  spare: Blanks,
  gaps: List<BlankRows>,
  below: BlankRows,
) {
  spare_cells = spare.map(cell => ",{cell.written}").join("")
  var text = "{written_out(above)}a,b{spare_cells}\n", expected = List<Row>()
  for at, gap in gaps {
    text.add("{written_out(gap)}{at},x{spare_cells}\n")
    expected.push(Row { line: text.count("\n"), cells: ["{at}", "x"] })
  }

  text.add(written_out(below))
  expect headings(text).first_items(2) == ["a", "b"]
  expect rows(text, ["a", "b"]) == expected
}
