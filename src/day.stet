// Ranks a day's landings for inspection.
import ./factors { Factors }
import ./landing_row { Row }
import ./logbook { Estimate }
import ./session { Contents }
import ./weights { Tolerance }

pub data SessionFile { name: List<u8>, contents: Contents }

pub data Refusal { file: List<u8>, landing: Text?, reason: Text }

// The rows are in order of rank, and the refusals in order of file.
pub data Day { rows: List<Row>, refusals: List<Refusal> }

pub fn Day.needs_attention(self) -> Bool {
  @rows.any(row => row.verdict != :ok) or not @refusals.is_empty()
}

pub fn rank(
  files: [SessionFile],
  declared: Map<Text, List<Estimate>>,
  factors: Factors,
  tolerance: Tolerance,
) -> Day {
  // A landing isn't weighed until a file is found for it.
  var rows = Map<Text, Row>()
  for landing, estimates in declared {
    rows[landing] = landing_row.without_file(landing, estimates)
  }

  session_counts = count_sessions(files)
  var refusals = List<Refusal>()
  for file in files {
    landing = file.contents.landing()
    estimates = if landing is some(name) { declared.get(name) else [] } else { [] }
    outcome =
      landing_row.judge(file.contents, session_counts[landing], estimates, factors, tolerance)
    if outcome is :refused(reason) { refusals.push(Refusal { file: file.name, landing, reason }) }
    if landing is some(name) {
      rows[name] = landing_row.with_file(name, estimates, file.name, outcome)
    }
  }

  Day {
    rows: rows.values().sorted_by(row => (tier(row), -(row.in_doubt else 0), row.landing[..])),
    refusals: refusals.sorted_by(refusal => refusal.file[..]),
  }
}

// Only the rows between the refused ones and those that are ok go by weight.
fn tier(row: Row) -> Int {
  match row.verdict {
    :refused => 0
    :not_weighed | :no_logbook | :flagged | :incomplete => 1
    :ok => 2
  }
}

fn count_sessions(files: [SessionFile]) -> Map<Text?, Int> {
  var counts = Map<Text?, Int>()
  for file in files { counts.increment(file.contents.landing()) }
  counts
}
