// Reads a CSV file that a person keeps, whose first row names the columns.
import csv
import unicode

pub data Invalid { message: Text }

pub fn invalid_line(line: Int, reason: Str) -> Invalid {
  Invalid { message: "line {line}: {reason}" }
}

// Has a cell for each column that was asked for, in that order.
pub data Row { line: Int, cells: List<Text> }

// Other columns are ignored. The header is checked even if no rows follow it, so that an empty or
// unrelated file isn't taken for an empty table.
pub fn rows(text: Str, columns: [Str]) -> List<Row> {
  claim if succeeds {
    every row in result { row.cells.size == columns.size }
  }

  read_rows(text, columns) catch csv.ParseError(e) { fail invalid_csv(e) }
}

// The headings as they're written, apart from the spaces around them.
pub fn headings(text: Str) -> List<Text> {
  reader = csv.named_reader(text, ',') catch e { fail invalid_csv(e) }
  refuse_line_breaks(reader.line, reader.names)
  reader.names.map(name => Text(unicode.trim(name)))
}

fn invalid_csv(error: csv.ParseError) -> Invalid {
  invalid_line(error.line, "{error.kind.message()}")
}

// CSV allows these between quotes, so two ditto marks would swallow the rows from one to the other.
fn refuse_line_breaks(line: Int, cells: [Text]) {
  if cells.any(cell => cell.has('\n') or cell.has('\r')) {
    fail invalid_line(line, "a cell has a line break in it")
  }
}

fn read_headings(text: Str) -> csv.Reader {
  var reader = csv.named_reader(text, ',')
  refuse_line_breaks(reader.line, reader.names)
  reader.rename_columns(name => unicode.trim(name).lower_ascii())
  reader
}

fn read_rows(text: Str, columns: [Str]) -> List<Row> {
  claim if succeeds {
    every row in result { row.cells.size == columns.size }
  }

  var reader = read_headings(text)
  positions = columns.map(column => {
    reader.names.find_where(name => name == column)
      else fail Invalid { message: "the first row has no column named {column}" }
  })

  var found = List<Row>()
  while reader.next() {
    refuse_line_breaks(reader.line, reader.row)

    // A spreadsheet writes a blank row as a row of empty cells.
    if reader.row.all(cell => cell.is_blank()) { continue }
    found.push(Row {
      line: reader.line,
      cells: positions.map(at => Text(unicode.trim(reader.row[at]))),
    })
  }

  found
}
