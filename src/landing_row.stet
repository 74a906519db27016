// One landing's row in a day's report. Nothing here is given another landing's file or estimates.
import ./doubt
import ./factors { Factors }
import ./logbook { Estimate }
import ./reconcile { Reconciliation, SpeciesLine }
import ./session { Contents }
import ./weights { Tolerance }

pub table Verdict | label: Str {
  refused         | "REFUSED"
  not_weighed     | "NOT WEIGHED"
  no_logbook      | "NO LOGBOOK"
  flagged         | "FLAGGED"
  incomplete      | "INCOMPLETE"
  ok              | "ok"
}

// The weights are in grams, over all species. A field is none if there's nothing to show.
pub data Row {
  landing: Text,
  verdict: Verdict,
  declared: i128?,
  file: List<u8>? = none,
  landed: i128? = none,
  in_doubt: i128? = none,
  worst: SpeciesLine? = none,
}

// What became of one session file.
pub type Outcome = refused(reason: Text) | reconciled(Reconciliation)

// `session_count` is the number of files that name this one's landing, itself included.
pub fn judge(
  contents: Contents,
  session_count: Int,
  estimates: [Estimate],
  factors: Factors,
  tolerance: Tolerance,
) -> Outcome {
  // A file is refused for the first reason that applies. Otherwise it's reconciled as it would be
  // alone, with all of its weighings and these estimates.
  claim match contents {
    :unopened(error) => result == :refused(error.message)
    _ if session_count > 1 => result == :refused("more than one session for this landing")
    :broken(_, error) => result == :refused(error.message)
    :complete(_, _) => match result {
      :refused(reason) => any reconcile.reconcile failed error { reason == error.message() }
      :reconciled(reconciliation) => reconcile.reconcile returned reconciliation
    }
  }

  claim before reconcile.reconcile(declared, accepted, rejected, published, allowed) {
    contents is :complete(_, weighed)
      and declared == estimates
      and accepted == weighed.accepted
      and rejected == weighed.rejected
      and identical(published, factors)
      and allowed == tolerance
  }

  match contents {
    :unopened(error) => :refused(error.message)
    _ if session_count > 1 => :refused("more than one session for this landing")
    :broken(_, error) => :refused(error.message)
    :complete(_, weighed) => {
      reconciliation = reconcile.reconcile(
        estimates, weighed.accepted, weighed.rejected, factors, tolerance,
      ) catch e {
        return :refused(e.message())
      }

      :reconciled(reconciliation)
    }
  }
}

// The row is this landing's, and shows all that it declared.
spec fn is_headed(row: Row, landing: Text, estimates: [Estimate]) -> Bool {
  row.landing == landing and match row.declared {
    some(grams) => estimates.size > 0 and grams == estimates.sum(estimate => estimate.live)
    none => estimates.size == 0
  }
}

// The first result that applies to a landing whose one file was reconciled.
spec fn verdict_on(reconciliation: Reconciliation, estimates: [Estimate]) -> Verdict {
  if estimates.size == 0 {
    :no_logbook
  } else if any line in reconciliation.lines { line.is_flagged } {
    :flagged
  } else if reconciliation.unassigned.size > 0
      or any rejection in reconciliation.rejected { not rejection.is_settled } {
    :incomplete
  } else {
    :ok
  }
}

pub fn without_file(landing: Text, estimates: [Estimate]) -> Row {
  claim is_headed(result, landing, estimates)
    and result.verdict == :not_weighed
    and result.in_doubt == result.declared
    and result.file is none
    and result.landed is none
    and result.worst is none

  declared = total_declared(estimates)
  Row { landing, verdict: :not_weighed, declared, in_doubt: declared }
}

pub fn with_file(landing: Text, estimates: [Estimate], file: [u8], outcome: Outcome) -> Row {
  claim is_headed(result, landing, estimates)
  claim if outcome is :refused(_) {
    result == Row { landing, verdict: :refused, declared: result.declared }
  }

  claim if outcome is :reconciled(reconciliation) {
    ashore = reconciliation.lines.sum(line => line.totals.landed)
    result.verdict == verdict_on(reconciliation, estimates)
      and (result.file is some(name) and name == file)
      and (result.landed is some(grams) and grams == ashore)
      and result.worst
        == (if result.verdict == :flagged {
          doubt.worst_species(reconciliation.lines)
        } else {
          none
        })
      and result.in_doubt is some(weight)
      and weight == match result.verdict {
        :no_logbook => ashore + doubt.uncounted_grams(reconciliation)
        :ok => 0
        else => doubt.by_species(reconciliation)
      }
  }

  // It's ok exactly when a run for it alone would accept its inputs, and find nothing in them.
  claim (result.verdict == :ok)
    == (estimates.size > 0 and outcome is :reconciled(alone) and not alone.needs_attention())

  declared = total_declared(estimates)
  :reconciled(reconciliation) = outcome else return Row { landing, verdict: :refused, declared }

  landed = reconciliation.lines.sum(line => i128(line.totals.landed))
  row = Row { landing, verdict: :ok, declared, file: copy file, landed, in_doubt: 0 }
  if estimates.is_empty() {
    Row { ..row, verdict: :no_logbook, in_doubt: landed + doubt.uncounted_grams(reconciliation) }
  } else if doubt.worst_species(reconciliation.lines) is some(worst) {
    Row { ..row, verdict: :flagged, in_doubt: doubt.by_species(reconciliation), worst }
  } else if reconciliation.needs_attention() {
    Row { ..row, verdict: :incomplete, in_doubt: doubt.by_species(reconciliation) }
  } else {
    row
  }
}

// It's none if the landing has no logbook row, which isn't the same as declaring 0 kg.
fn total_declared(estimates: [Estimate]) -> i128? {
  if estimates.is_empty() { none } else { estimates.sum(estimate => i128(estimate.live)) }
}
