// Reads a CSV file that a person keeps, whose first row that isn't blank names the columns.
import csv
import unicode

pub data Invalid { message: Text }

pub fn invalid_line(line: Int, reason: Str) -> Invalid {
  Invalid { message: "line {line}: {reason}" }
}

// Has a cell for each column that was asked for, in that order.
pub data Row { line: Int, cells: List<Text> }

// Other columns are ignored. The header is checked even if no rows follow it, so that an empty or
// unrelated file isn't taken for an empty table.
pub fn rows(text: Str, columns: [Str]) -> List<Row> {
  claim if succeeds {
    every row in result { row.cells.size == columns.size }
  }

  var reader = csv.reader(text, ',')
  names = read_headings(edit reader)
  positions = columns.map(column => {
    names.find_where(name => name.lower_ascii() == column)
      else fail Invalid { message: "the first row has no column named {column}" }
  })

  var found = List<Row>()
  while next_row(edit reader) {
    if reader.row.size != names.size { fail invalid_csv(reader.line, :wrong_cell_count) }
    found.push(Row {
      line: reader.line,
      cells: positions.map(at => Text(unicode.trim(reader.row[at]))),
    })
  }

  found
}

// The headings as they're written, apart from the spaces around them.
pub fn headings(text: Str) -> List<Text> {
  var reader = csv.reader(text, ',')
  read_headings(edit reader)
}

fn read_headings(edit reader: csv.Reader) -> List<Text> {
  if not next_row(edit reader) { return [] }
  names = reader.row.map(cell => Text(unicode.trim(cell)))
  named = names.filter(name => not name.is_blank()).map(name => name.lower_ascii())
  if Set.of(named).size < named.size { fail invalid_csv(reader.line, :duplicate_column) }
  names
}

// Moves on to the next row that isn't blank, or returns false if there's none.
fn next_row(edit reader: csv.Reader) -> Bool {
  loop {
    has_row = reader.next() catch e { fail invalid_csv(e.line, e.kind) }
    if not has_row { return false }

    // CSV allows these between quotes, so two ditto marks would swallow the rows between them.
    if reader.row.any(cell => cell.has('\n') or cell.has('\r')) {
      fail invalid_line(reader.line, "a cell has a line break in it")
    }

    if reader.row.any(cell => not cell.is_blank()) { return true }
  }
}

fn invalid_csv(line: Int, kind: csv.ErrorKind) -> Invalid { invalid_line(line, "{kind.message()}") }
