// One landing's row in a day's report. Nothing here is given another landing's file or estimates.
import ./doubt
import ./factors { Factors }
import ./logbook { Estimate }
import ./reconcile { Reconciliation, SpeciesLine }
import ./session { Contents }
import ./weights { Tolerance }

pub table Verdict | label: Str {
  refused         | "REFUSED"
  not_weighed     | "NOT WEIGHED"
  no_logbook      | "NO LOGBOOK"
  flagged         | "FLAGGED"
  incomplete      | "INCOMPLETE"
  ok              | "ok"
}

// The weights are in grams, over all species. A field is none if there's nothing to show.
pub data Row {
  landing: Text,
  verdict: Verdict,
  declared: i128?,
  file: List<u8>? = none,
  landed: i128? = none,
  in_doubt: i128? = none,
  worst: SpeciesLine? = none,
}

// What became of one session file.
pub type Outcome = refused(reason: Text) | reconciled(Reconciliation)

// `session_count` is the number of files that name this one's landing, itself included.
pub fn judge(
  contents: Contents,
  session_count: Int,
  estimates: [Estimate],
  factors: Factors,
  tolerance: Tolerance,
) -> Outcome {
  match contents {
    :unopened(error) => :refused(error.message)
    _ if session_count > 1 => :refused("more than one session for this landing")
    :broken(_, error) => :refused(error.message)
    :complete(_, weighed) => {
      reconciliation = reconcile.reconcile(
        estimates, weighed.accepted, weighed.rejected, factors, tolerance,
      ) catch e {
        return :refused(e.message())
      }

      :reconciled(reconciliation)
    }
  }
}

pub fn without_file(landing: Text, estimates: [Estimate]) -> Row {
  declared = total_declared(estimates)
  Row { landing, verdict: :not_weighed, declared, in_doubt: declared }
}

pub fn with_file(landing: Text, estimates: [Estimate], file: [u8], outcome: Outcome) -> Row {
  declared = total_declared(estimates)
  :reconciled(reconciliation) = outcome else return Row { landing, verdict: :refused, declared }

  landed = reconciliation.lines.sum(line => i128(line.totals.landed))
  row = Row { landing, verdict: :ok, declared, file: copy file, landed, in_doubt: 0 }
  if estimates.is_empty() {
    Row { ..row, verdict: :no_logbook, in_doubt: landed + doubt.uncounted(reconciliation) }
  } else if doubt.worst_species(reconciliation.lines) is some(worst) {
    Row { ..row, verdict: :flagged, in_doubt: doubt.by_species(reconciliation), worst }
  } else if reconciliation.needs_attention() {
    Row { ..row, verdict: :incomplete, in_doubt: doubt.by_species(reconciliation) }
  } else {
    row
  }
}

// It's none if the landing has no logbook row, which isn't the same as declaring 0 kg.
fn total_declared(estimates: [Estimate]) -> i128? {
  if estimates.is_empty() { none } else { estimates.sum(estimate => i128(estimate.live)) }
}
