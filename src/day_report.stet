// The report that an officer chooses a day's inspections from.
import ./day { Day, Refusal }
import ./formatting { kilograms, lay_out, settings_text }
import ./landing_row { Row }
import ./weights { Tare, Tolerance }

pub fn render(tolerance: Tolerance, tare: Tare, ranked: Day) -> Text {
  // No landing or refused file is left out of the report along with its table.
  claim before landings_table(listed) { listed == ranked.rows }
  claim before refusals_table(listed) { listed == ranked.refusals }
  claim if ranked.rows.size > 0 {
    last landings_table returned table and result.contains(table)
  }

  claim if ranked.refusals.size > 0 {
    last refusals_table returned table and result.contains(table)
  }

  var sections: List<Text> = ["Day's landings, {settings_text(tolerance, tare)}\n"]
  if not ranked.rows.is_empty() { sections.push(landings_table(ranked.rows)) }
  if not ranked.refusals.is_empty() { sections.push(refusals_table(ranked.refusals)) }
  sections.push(summary(ranked))
  sections.join("\n")
}

fn landings_table(landings: [Row]) -> Text {
  // Below the headings, each landing has one row, in order.
  claim last lay_out(rows, _) returned table
    and result == table
    and rows.size == landings.size + 1
    and every i in 0..landings.size { rows[i + 1] == landing_cells(landings[i]) }

  var rows: List<List<Text>> = [
    [
      "Landing", "File", "Logbook kg", "Landed kg", "In doubt kg", "Worst species", "Gap kg",
      "Result",
    ],
  ]
  for landing in landings { rows.push(landing_cells(landing)) }

  lay_out(rows, [:left, :left, :right, :right, :right, :left, :right, :left])
}

fn landing_cells(row: Row) -> List<Text> {
  [
    row.landing,
    row.file?.utf8_lossy() else "-",
    weight_cell(row.declared),
    weight_cell(row.landed),
    weight_cell(row.in_doubt),
    row.worst?.species else "-",
    weight_cell(row.worst.map(line => i128(line.totals.gap()))),
    row.verdict.label,
  ]
}

fn weight_cell(weight: i128?) -> Text {
  if weight is some(grams) { kilograms(grams) } else { "-" }
}

fn refusals_table(refusals: [Refusal]) -> Text {
  // Below the headings, each file has one row, in order.
  claim last lay_out(rows, _) returned table
    and result.ends_with(table)
    and rows.size == refusals.size + 1
    and every i in 0..refusals.size { rows[i + 1] == refusal_cells(refusals[i]) }

  var rows: List<List<Text>> = [["File", "Landing", "Reason"]]
  for refusal in refusals { rows.push(refusal_cells(refusal)) }

  "Refused files\n" + lay_out(rows, [:left, :left, :left])
}

fn refusal_cells(refusal: Refusal) -> List<Text> {
  [refusal.file.utf8_lossy(), refusal.landing else "-", refusal.reason]
}

fn summary(ranked: Day) -> Text {
  not_ok = ranked.rows.count(row => row.verdict != :ok)
  refused = ranked.refusals.size
  noun = if refused == 1 { "file" } else { "files" }
  "{not_ok} of {ranked.rows.size} landings need attention, {refused} {noun} refused.\n"
}
