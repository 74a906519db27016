// Reconciles one landing, from its files to its printed report.
import grants
import io
import ./command_line { Options }
import ./factors
import ./failures { Failure }
import ./job_io { print_report, read_sheet, read_text, was_read_from }
import ./logbook
import ./reconcile { Reconciliation }
import ./rejections
import ./report
import ./session { Weighed }

spec fn is_all_clear(reconciliation: Reconciliation, weighed: Weighed) -> Bool {
  reconciliation.unassigned.size == 0
    and (every line in reconciliation.lines { not line.is_flagged })
    and every reading in weighed.rejected { rejections.is_settled(reading, weighed.accepted) }
}

spec fn has_line(species: Text, reconciliation: Reconciliation) -> Bool {
  reconciliation.lines.any(line => line.species == species)
}

// Prints the report, and returns whether the landing needs attention.
pub fn run_landing(options: Options, name: Text, scale: Path) -> Bool {
  // Nothing is printed until the scale has given the whole session.
  claim before io.write_stdout(_) { session.weigh_landing returned _ }
  claim never uses Console except [io.write_stdout]

  // Each input is the one that the command line names. A claim can't see which file a grant is for,
  // so that's only tested for the scale.
  claim before logbook.parse(text, landing) {
    was_read_from(options.logbook, text) and landing == name
  }

  claim before factors.parse(text) { was_read_from(options.factors, text) }
  claim before session.weigh_landing(_, landing, tare) {
    landing == name and tare == options.tare and session.weigh_landing never called
  }

  // What's reconciled is all that was read, and nothing else.
  claim before reconcile.reconcile(estimates, weighings, rejected, published, tolerance) {
    last logbook.parse returned declared
      and estimates == declared
      and last factors.parse returned parsed
      and identical(published, parsed)
      and last session.weigh_landing returned weighed
      and weighings == weighed.accepted
      and rejected == weighed.rejected
      and tolerance == options.tolerance
  }

  // The report is of that result, and it's printed once, whole.
  claim before report.render(landing, tolerance, tare, reconciliation) {
    landing == name
      and tolerance == options.tolerance
      and tare == options.tare
      and last reconcile.reconcile returned reconciled
      and reconciliation == reconciled
  }

  claim before io.write_stdout(bytes) { last report.render returned text and bytes == text.bytes }
  claim if succeeds {
    last report.render returned text and io.printed() == text.bytes
  }

  // A landing passes exactly if nothing is flagged, unassigned or still to be weighed again.
  claim if succeeds {
    last reconcile.reconcile returned reconciled
      and last session.weigh_landing returned weighed
      and result == not is_all_clear(reconciled, weighed)
  }

  // It never passes without a verdict on every species that the scale showed any weight of,
  // however heavy the box is.
  claim if succeeds and not result {
    last reconcile.reconcile returned reconciled
      and last session.weigh_landing returned weighed
      and (every weighing in weighed.accepted { has_line(weighing.species, reconciled) })
      and every reading in weighed.rejected {
        if reading.shown_grams > 0 { has_line(reading.species, reconciled) }
      }
  }

  // It gives up exactly when one of its steps fails.
  claim fails
    == (read_text failed _
      or logbook.parse failed _
      or factors.parse failed _
      or session.weigh_landing failed _
      or reconcile.reconcile failed _
      or io.write_stdout failed _)

  // These come first, so that a mistake in one is found before the unloading and not after it.
  estimates = read_sheet(options.logbook, text => logbook.parse(text, name))
  published = read_sheet(options.factors, text => factors.parse(text))

  weighed = session.weigh_landing(grants.readable(scale), name, options.tare) catch e {
    fail failures.in_file("{scale}", e.message)
  }

  reconciliation = reconcile.reconcile(
    estimates, weighed.accepted, weighed.rejected, published, options.tolerance,
  ) catch e {
    fail Failure { message: e.message() }
  }

  text = report.render(name, options.tolerance, options.tare, reconciliation)
  print_report(text)
  reconciliation.needs_attention()
}
