// reconcile LANDING --logbook FILE --factors FILE --scale FILE --tolerance PERCENT
import cli
import grants
import io
import system
import ./factors
import ./logbook
import ./reconcile { Reconciliation }
import ./report
import ./session
import ./sheet
import ./weights { Tolerance }

// Compares a logbook's estimates with what crossed the dockside scale.
data Options {
  landing: Text,         // the landing's name, as the scale gives it
  logbook: cli.File,     // CSV with the columns species and live_kg
  factors: cli.File,     // CSV with the columns species, form and factor
  scale: cli.File,       // the scale's output for this landing
  tolerance: Tolerance,  // the allowed gap, as a percentage of the landed weight
}

Options is cli.Cli {
  landing as "LANDING",
  logbook as "--logbook FILE",
  factors as "--factors FILE",
  scale as "--scale FILE",
  tolerance as "--tolerance PERCENT"
}

type Failure { message: Text }

fn read_sheet<T: Owned>(file: cli.File, parse: fn(Str) -> T fails sheet.Invalid) -> T {
  text = io.read_text(file.path()) catch e { fail Failure { message: "{e.unquoted()}" } }
  parse(text) catch e { fail Failure { message: "{file.text()}: {e.message}" } }
}

// An unassigned weighing needs an officer too, since it could hide any amount of catch.
fn needs_attention(reconciliation: Reconciliation) -> Bool {
  reconciliation.lines.any(line => line.is_flagged) or not reconciliation.unassigned.is_empty()
}

// Prints the report, and returns whether the landing needs attention.
fn run(options: Options) -> Bool {
  // Nothing is printed until the scale has given the whole session.
  claim before io.write_stdout(_) { session.weigh_landing returned _ }
  claim never uses Console except [io.write_stdout]

  // These come first, so that a mistake in one is found before the unloading and not after it.
  estimates = read_sheet(options.logbook, text => logbook.parse(text))
  published = read_sheet(options.factors, text => factors.parse(text))

  weighed = session.weigh_landing(grants.readable(options.scale.path()), options.landing) catch e {
    fail Failure { message: "{options.scale.text()}: {e.message}" }
  }

  reconciliation = reconcile.reconcile(
    estimates, weighed.accepted, published, options.tolerance,
  ) catch e {
    fail Failure { message: "the total weight of {e.species} is too large" }
  }

  text = report.render(options.landing, options.tolerance, reconciliation, weighed.rejected)
  io.write_stdout(text) catch e { fail Failure { message: "the report is incomplete: {e}" } }
  needs_attention(reconciliation)
}

fn main() -> u8 {
  options = cli.read<Options>("reconcile") catch e { return cli.report(e) }
  is_suspect = run(options) catch failure {
    return io.report(2, "reconcile: {system.unquoted_line(failure.message)}")
  }

  if is_suspect { 1 } else { 0 }
}
