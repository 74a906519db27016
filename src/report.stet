// One landing's report.
import printf
import ./formatting { kilograms, lay_out, settings_text, shows }
import ./reconcile { Reconciliation, SpeciesLine }
import ./rejections { Rejection }
import ./session { Reading, Weighing }
import ./weights { Tare, Tolerance, exceeds_tolerance }

pub fn render(
  landing: Str,
  tolerance: Tolerance,
  tare: Tare,
  reconciliation: Reconciliation,
) -> Text {
  // The species table is of all the lines, at the tolerance that they were flagged by.
  claim before species_table(lines, used) { lines == reconciliation.lines and used == tolerance }

  // No species or listed weighing is left out of the report along with its table.
  claim before unassigned_table(listed) { listed == reconciliation.unassigned }
  claim before rejected_table(listed) { listed == reconciliation.rejected }
  claim if reconciliation.lines.size > 0 {
    last species_table returned table and result.contains(table)
  }

  claim if reconciliation.unassigned.size > 0 {
    last unassigned_table returned table and result.contains(table)
  }

  claim if reconciliation.rejected.size > 0 {
    last rejected_table returned table and result.contains(table)
  }

  var sections: List<Text> = [
    "Landing {printf.replace_control_chars(landing)}, {settings_text(tolerance, tare)}\n",
  ]
  if not reconciliation.lines.is_empty() {
    sections.push(species_table(reconciliation.lines, tolerance))
  }

  if not reconciliation.unassigned.is_empty() {
    sections.push(unassigned_table(reconciliation.unassigned))
  }

  if not reconciliation.rejected.is_empty() {
    sections.push(rejected_table(reconciliation.rejected))
  }

  sections.push(summary(reconciliation))

  // The species table, if there is one, is the second section.
  prove sections[..2].join("\n").contains(sections[1])
  sections.join("\n")
}

fn species_table(lines: [SpeciesLine], tolerance: Tolerance) -> Text {
  // Below the headings, each line has one row, in order.
  claim last lay_out(rows, _) returned table
    and result == table
    and rows.size == lines.size + 1
    and every i in 0..lines.size { rows[i + 1] == species_row(lines[i], tolerance) }

  var rows: List<List<Text>> = [
    ["Species", "Weighings", "Logbook kg", "Landed kg", "Gap kg", "Allowed kg", "Result"],
  ]
  for line in lines { rows.push(species_row(line, tolerance)) }

  lay_out(rows, [:left, :right, :right, :right, :right, :right, :left])
}

fn species_row(line: SpeciesLine, tolerance: Tolerance) -> List<Text> {
  spec gap = line.totals.estimated - line.totals.landed
  spec allowed = line.totals.landed * tolerance.units / 100_000_000

  claim result.size == 7
    and result[0] == line.species
    and result[1] == signed_decimal(line.totals.weighing_count)
    and shows(result[2], line.totals.estimated)
    and shows(result[3], line.totals.landed)
    and shows(result[4], gap)
    and shows(result[5], allowed)

  claim (result[6] == "FLAGGED") == line.is_flagged
    and (result[6] == "INCOMPLETE") == (not line.is_flagged and line.has_uncounted)
    and (result[6] == "ok") == (not line.is_flagged and not line.has_uncounted)

  // For a line that `reconcile` made, the verdict agrees with the two figures that are beside it.
  claim if line.is_flagged
      == exceeds_tolerance(line.totals.estimated, line.totals.landed, tolerance) {
    (result[6] == "FLAGGED") == (gap > allowed or -gap > allowed)
  }

  totals = line.totals
  [
    line.species,
    "{totals.weighing_count}",
    kilograms(totals.estimated),
    kilograms(totals.landed),
    kilograms(totals.gap()),
    kilograms(weights.allowed_gap(totals.landed, tolerance)),
    if line.is_flagged { "FLAGGED" } else if line.has_uncounted { "INCOMPLETE" } else { "ok" },
  ]
}

fn unassigned_table(unassigned: [Weighing]) -> Text {
  // Below the headings, each weighing has one row, in order.
  claim last lay_out(rows, _) returned table
    and result.ends_with(table)
    and rows.size == unassigned.size + 1
    and every i in 0..unassigned.size { rows[i + 1] == reading_row(unassigned[i], "no factor") }

  readings_table(
    "Unassigned weighings",
    unassigned.map(weighing => reading_row(weighing, "no factor")),
  )
}

fn rejected_table(rejected: [Rejection]) -> Text {
  // Below the headings, each weighing has one row, in order.
  claim last lay_out(rows, _) returned table
    and result.ends_with(table)
    and rows.size == rejected.size + 1
    and every i in 0..rejected.size {
      rows[i + 1] == reading_row(rejected[i].reading, rejection_reason(rejected[i]))
    }

  readings_table(
    "Rejected weighings",
    rejected.map(rejection => reading_row(rejection.reading, rejection_reason(rejection))),
  )
}

fn rejection_reason(rejection: Rejection) -> Text {
  claim if rejection.is_settled {
    result is "unstable" | "negative" | "unstable and negative"
  } else {
    result.ends_with(", not weighed again")
  }

  reading = rejection.reading
  fault = if reading.is_stable {
    "negative"
  } else if reading.product_grams < 0 {
    "unstable and negative"
  } else {
    "unstable"
  }

  if rejection.is_settled { fault } else { "{fault}, not weighed again" }
}

fn readings_table(title: Str, take rows: List<List<Text>>) -> Text {
  rows.insert(0, ["Line", "Species", "Form", "Product kg", "Reason"])
  "{title}\n" + lay_out(rows, [:right, :left, :left, :right, :left])
}

fn reading_row(reading: Reading, reason: Str) -> List<Text> {
  ["{reading.line}", reading.species, reading.form, kilograms(reading.product_grams), reason]
}

fn summary(reconciliation: Reconciliation) -> Text {
  flagged = reconciliation.lines.count(line => line.is_flagged)
  unassigned = reconciliation.unassigned.size
  noun = if unassigned == 1 { "weighing" } else { "weighings" }
  unsettled = reconciliation.rejected.count(rejection => not rejection.is_settled)
  ending = if unsettled == 0 { "" } else { ", {unsettled} not weighed again" }
  "{flagged} of {reconciliation.lines.size} species flagged, {unassigned} {noun} unassigned, {reconciliation.rejected.size} rejected{ending}.\n"
}
