// What both reports share: how a weight, the settings and a table are written.
import unicode
import ./weights { Tare, Tolerance }

// The cell is exactly this many grams, written in kilograms.
pub spec fn shows(cell: Str, grams: Int) -> Bool { cell == fixed_point_text(grams, 3) }

// Shows every gram, so that a gap never looks to be within what's allowed when it isn't.
pub fn kilograms(grams: i128) -> Text {
  claim shows(result, grams)

  size = if grams < 0 { -grams } else { grams }
  "{if grams < 0 { "-" } else { "" }}{size / 1000}.{Int(size % 1000).zero_pad(3)}"
}

// How either report's first line ends.
pub fn settings_text(tolerance: Tolerance, tare: Tare) -> Text {
  ending = if tare == 0 { "" } else { ", tare {kilograms(tare.units)} kg" }
  "tolerance {tolerance.text().without_trailing_zeros()}%{ending}"
}

// No figure is this long, and nor is any real code.
const max_aligned_bytes = 64

// The last cell may be any length. It's aligned left in every table, so nothing is padded to match.
fn is_aligned(row: [Text]) -> Bool {
  row.is_empty() or row[..row.size - 1].all(cell => cell.size <= max_aligned_bytes)
}

// One piece of text for each row, in order. An aligned row's is the next of `aligned_lines`, and
// any other's is the library's layout of that row alone.
spec fn laid_out(rows: [List<Text>], aligned_lines: [Str], alignments: [unicode.Align]) -> [u8] {
  row = rows.last() else return []
  above = rows[..rows.size - 1]
  laid_out(above, aligned_lines, alignments)
    + if is_aligned(row) {
      (aligned_lines.get(above.count(each => is_aligned(each))) else "").bytes + "\n"
    } else {
      unicode.format_table([row], alignments).bytes
    }
}

// A row with a very long cell is shown whole, but out of line with the others. Padding them all to
// match it would make the report grow with the square of its inputs.
pub fn lay_out(rows: [List<Text>], alignments: [unicode.Align]) -> Text {
  claim result.bytes == laid_out(
    rows,
    unicode.format_table(rows.filter(row => is_aligned(row)), alignments).lines(),
    alignments,
  )

  aligned = unicode.format_table(rows.filter(row => is_aligned(row)), alignments)
  aligned_lines = aligned.lines()
  var text = "", next = 0
  for at, row in rows {
    invariant next == rows[..at].count(each => is_aligned(each))
    invariant text.bytes == laid_out(rows[..at], aligned_lines, alignments)

    if is_aligned(row) {
      text.add("{aligned_lines[next]}\n")
      next += 1
    } else {
      text.add(unicode.format_table([row], alignments))
    }
  }

  text
}
