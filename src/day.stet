// Ranks a day's landings for inspection.
import ./factors { Factors }
import ./landing_row { Outcome, Row }
import ./logbook { Estimate }
import ./session { Contents }
import ./weights { Tolerance }

pub data SessionFile { name: List<u8>, contents: Contents }

pub data Refusal { file: List<u8>, landing: Text?, reason: Text }

// The rows are in order of rank, and the refusals in order of file.
pub data Day { rows: List<Row>, refusals: List<Refusal> }

pub fn Day.needs_attention(self) -> Bool {
  claim result == not (@refusals.size == 0 and every row in @rows { row.verdict == :ok })

  @rows.any(row => row.verdict != :ok) or not @refusals.is_empty()
}

spec fn sessions_for(landing: Text?, files: [SessionFile]) -> Int {
  files.count(file => file.contents.landing() == landing)
}

spec fn may_precede(above: Row, below: Row) -> Bool {
  if (above.verdict == :refused) != (below.verdict == :refused) {
    above.verdict == :refused
  } else if (above.verdict == :ok) != (below.verdict == :ok) {
    below.verdict == :ok
  } else if (above.in_doubt else 0) != (below.in_doubt else 0) {
    (above.in_doubt else 0) > (below.in_doubt else 0)
  } else {
    above.landing.bytes <= below.landing.bytes
  }
}

pub fn rank(
  files: [SessionFile],
  declared: Map<Text, List<Estimate>>,
  factors: Factors,
  tolerance: Tolerance,
) -> Day {
  // Every landing that's named has exactly one row, and there are no others.
  claim every landing: Text {
    result.rows.count(row => row.landing == landing)
      == if declared.has(landing) or sessions_for(landing, files) > 0 { 1 } else { 0 }
  }

  // Every file is in exactly one of the two tables, once, and there are no others.
  claim every name: List<u8> {
    result.rows.count(row => row.file == name)
        + result.refusals.count(refusal => refusal.file == name)
      == files.count(file => file.name == name)
  }

  // Both tables show what became of the files, and no row is made from another landing's.
  spec outcomes = judge_files(files, declared, factors, tolerance)
  claim every row in result.rows { is_own_row(row, outcomes, declared) }
  claim is_permutation(result.refusals, outcomes.filter_map(file => refusal_of(file)))

  claim every i in 1..result.rows.size { may_precede(result.rows[i - 1], result.rows[i]) }
  claim every i in 1..result.refusals.size {
    result.refusals[i - 1].file <= result.refusals[i].file
  }

  judged = judge_files(files, declared, factors, tolerance)
  Day {
    rows: in_order(rows_by_landing(judged, declared).values()),
    refusals: list_refusals(judged),
  }
}

fn in_order(rows: [Row]) -> List<Row> {
  claim is_permutation(result, rows)
  claim every i in 1..result.size { may_precede(result[i - 1], result[i]) }

  rows.sorted_by(row => (tier(row), -(row.in_doubt else 0), row.landing[..]))
}

// Only the rows between the refused ones and those that are ok go by weight.
fn tier(row: Row) -> Int {
  match row.verdict {
    :refused => 0
    :not_weighed | :no_logbook | :flagged | :incomplete => 1
    :ok => 2
  }
}

data Judged { name: List<u8>, landing: Text?, outcome: Outcome }

fn estimates_for(landing: Text?, declared: Map<Text, List<Estimate>>) -> [Estimate] {
  if landing is some(name) { declared.get(name) else [] } else { [] }
}

spec fn judged_for(landing: Text?, judged: [Judged]) -> Int {
  judged.count(file => file.landing == landing)
}

// A file is only reconciled if it has a landing all to itself.
spec fn are_sole_or_refused(judged: [Judged]) -> Bool {
  every file in judged {
    file.outcome is :refused(_)
      or (file.landing is not none and judged_for(file.landing, judged) == 1)
  }
}

fn judge_files(
  files: [SessionFile],
  declared: Map<Text, List<Estimate>>,
  factors: Factors,
  tolerance: Tolerance,
) -> List<Judged> {
  // Each is judged by its own contents, its landing's estimates, and how many files its landing
  // has.
  claim result.size == files.size and every i, file in files {
    landing = file.contents.landing()
    result[i].name == file.name
      and result[i].landing == landing
      and result[i].outcome == landing_row.judge(
        file.contents,
        sessions_for(landing, files),
        estimates_for(landing, declared),
        factors,
        tolerance,
      )
  }

  claim every landing: Text? { judged_for(landing, result) == sessions_for(landing, files) }
  claim every name: List<u8> {
    result.count(file => file.name == name) == files.count(file => file.name == name)
  }

  claim are_sole_or_refused(result)

  session_counts = count_sessions(files)
  files.map(file => {
    landing = file.contents.landing()
    estimates = estimates_for(landing, declared)
    outcome =
      landing_row.judge(file.contents, session_counts[landing], estimates, factors, tolerance)
    Judged { name: file.name, landing, outcome }
  })
}

fn count_sessions(files: [SessionFile]) -> Map<Text?, Int> {
  claim every landing: Text? { (result.get(landing) else 0) == sessions_for(landing, files) }

  var counts = Map<Text?, Int>()
  for file in files { counts.increment(file.contents.landing()) }
  counts
}

fn refusal_of(file: Judged) -> Refusal? {
  :refused(reason) = file.outcome else return none
  Refusal { file: file.name, landing: file.landing, reason }
}

fn list_refusals(judged: [Judged]) -> List<Refusal> {
  claim is_permutation(result, judged.filter_map(file => refusal_of(file)))
  claim every i in 1..result.size { result[i - 1].file <= result[i].file }
  claim every name: List<u8> {
    result.count(refusal => refusal.file == name)
        + judged.count(file => file.name == name and file.outcome is :reconciled(_))
      == judged.count(file => file.name == name)
  }

  var refusals = List<Refusal>()
  for file in judged {
    if refusal_of(file) is some(refusal) { refusals.push(refusal) }
  }

  refusals.sorted_by(refusal => refusal.file[..])
}

// The row is what its landing's estimates give with one of its files, or without if it has none.
spec fn is_own_row(row: Row, judged: [Judged], declared: Map<Text, List<Estimate>>) -> Bool {
  estimates = estimates_for(row.landing, declared)
  if judged_for(row.landing, judged) == 0 {
    row == landing_row.without_file(row.landing, estimates)
  } else {
    any file in judged {
      file.landing == row.landing
        and row == landing_row.with_file(row.landing, estimates, file.name, file.outcome)
    }
  }
}

// Each landing has one row, and each file that was reconciled is on one.
spec fn accounts_for(
  rows: Map<Text, Row>,
  judged: [Judged],
  declared: Map<Text, List<Estimate>>,
) -> Bool {
  (every landing, row in rows { row.landing == landing })
    and (every landing: Text {
      rows.values().count(row => row.landing == landing) == if rows.has(landing) { 1 } else { 0 }
    })
    and (every landing: Text {
      rows.has(landing) == (declared.has(landing) or judged_for(landing, judged) > 0)
    })
    and every name: List<u8> {
      rows.values().count(row => row.file == name)
        == judged.count(file => file.name == name and file.outcome is :reconciled(_))
    }
}

fn rows_by_landing(judged: [Judged], declared: Map<Text, List<Estimate>>) -> Map<Text, Row> {
  proved require are_sole_or_refused(judged)

  claim accounts_for(result, judged, declared)
  claim every _, row in result { is_own_row(row, judged, declared) }

  // A landing isn't weighed until a file is found for it.
  var rows = Map<Text, Row>()
  for landing, estimates in declared {
    invariant every name: Text {
      rows.has(name) == (declared.has(name) and not _rest.has(name))
    }

    invariant every name: List<u8> { rows.values().count(row => row.file == name) == 0 }
    invariant every name, row in rows {
      row == landing_row.without_file(name, estimates_for(name, declared))
    }

    invariant every name: Text {
      rows.values().count(row => row.landing == name) == if rows.has(name) { 1 } else { 0 }
    }

    rows[landing] = landing_row.without_file(landing, estimates)
  }

  for at, file in judged {
    invariant accounts_for(rows, judged[..at], declared)
    invariant every _, row in rows { is_own_row(row, judged[..at], declared) }

    landing = file.landing else continue
    rows[landing] =
      landing_row.with_file(landing, estimates_for(landing, declared), file.name, file.outcome)
  }

  rows
}
