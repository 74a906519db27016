// reconcile LANDING --logbook FILE --factors FILE --scale FILE --tolerance PERCENT [--tare KG]
// reconcile --day FOLDER --logbook FILE --factors FILE --tolerance PERCENT [--tare KG]
import cli
import grants
import io
import system
import ./day { SessionFile }
import ./day_report
import ./factors
import ./failures { Failure, misuse }
import ./job_io { print_report, read_sheet, read_text, was_read_from }
import ./logbook
import ./reconcile { Reconciliation }
import ./rejections
import ./report
import ./session { Weighed }
import ./weights { Tare, Tolerance }

// Compares a logbook's estimates with what crossed the dockside scale.
data Options {
  landing: Text?,        // the landing's name, as the scale gives it
  logbook: cli.File,     // CSV with the columns species and live_kg, and optionally landing
  factors: cli.File,     // CSV with the columns species, form and factor
  scale: cli.File?,      // the scale's output for this landing (required with LANDING)
  day: cli.File?,        // rank all the sessions in a folder, in place of LANDING and --scale
  tolerance: Tolerance,  // the allowed gap, as a percentage of the landed weight
  tare: Tare = 0,        // one empty box's weight, if the scale doesn't take it off by itself
}

Options is cli.Cli {
  landing as "LANDING",
  logbook as "--logbook FILE",
  factors as "--factors FILE",
  scale as "--scale FILE",
  day as "--day FOLDER",
  tolerance as "--tolerance PERCENT",
  tare as "--tare KG"
}

spec fn is_all_clear(reconciliation: Reconciliation, weighed: Weighed) -> Bool {
  reconciliation.unassigned.size == 0
    and (every line in reconciliation.lines { not line.is_flagged })
    and every reading in weighed.rejected { rejections.is_settled(reading, weighed.accepted) }
}

spec fn has_line(species: Text, reconciliation: Reconciliation) -> Bool {
  reconciliation.lines.any(line => line.species == species)
}

// Prints the report, and returns whether the landing needs attention.
fn run_landing(options: Options, name: Text, scale: Path) -> Bool {
  // Nothing is printed until the scale has given the whole session.
  claim before io.write_stdout(_) { session.weigh_landing returned _ }
  claim never uses Console except [io.write_stdout]

  // Each input is the one that the command line names. A claim can't see which file a grant is for,
  // so that's only tested for the scale.
  claim before logbook.parse(text, landing) {
    was_read_from(options.logbook, text) and landing == name
  }

  claim before factors.parse(text) { was_read_from(options.factors, text) }
  claim before session.weigh_landing(_, landing, tare) {
    landing == name and tare == options.tare and session.weigh_landing never called
  }

  // What's reconciled is all that was read, and nothing else.
  claim before reconcile.reconcile(estimates, weighings, rejected, published, tolerance) {
    last logbook.parse returned declared
      and estimates == declared
      and last factors.parse returned parsed
      and identical(published, parsed)
      and last session.weigh_landing returned weighed
      and weighings == weighed.accepted
      and rejected == weighed.rejected
      and tolerance == options.tolerance
  }

  // The report is of that result, and it's printed once, whole.
  claim before report.render(landing, tolerance, tare, reconciliation) {
    landing == name
      and tolerance == options.tolerance
      and tare == options.tare
      and last reconcile.reconcile returned reconciled
      and reconciliation == reconciled
  }

  claim before io.write_stdout(bytes) { last report.render returned text and bytes == text.bytes }
  claim if succeeds {
    last report.render returned text and io.printed() == text.bytes
  }

  // A landing passes exactly if nothing is flagged, unassigned or still to be weighed again.
  claim if succeeds {
    last reconcile.reconcile returned reconciled
      and last session.weigh_landing returned weighed
      and result == not is_all_clear(reconciled, weighed)
  }

  // It never passes without a verdict on every species that the scale showed any weight of,
  // however heavy the box is.
  claim if succeeds and not result {
    last reconcile.reconcile returned reconciled
      and last session.weigh_landing returned weighed
      and (every weighing in weighed.accepted { has_line(weighing.species, reconciled) })
      and every reading in weighed.rejected {
        if reading.shown_grams > 0 { has_line(reading.species, reconciled) }
      }
  }

  // It gives up exactly when one of its steps fails.
  claim fails
    == (read_text failed _
      or logbook.parse failed _
      or factors.parse failed _
      or session.weigh_landing failed _
      or reconcile.reconcile failed _
      or io.write_stdout failed _)

  // These come first, so that a mistake in one is found before the unloading and not after it.
  estimates = read_sheet(options.logbook, text => logbook.parse(text, name))
  published = read_sheet(options.factors, text => factors.parse(text))

  weighed = session.weigh_landing(grants.readable(scale), name, options.tare) catch e {
    fail failures.in_file("{scale}", e.message)
  }

  reconciliation = reconcile.reconcile(
    estimates, weighed.accepted, weighed.rejected, published, options.tolerance,
  ) catch e {
    fail Failure { message: e.message() }
  }

  text = report.render(name, options.tolerance, options.tare, reconciliation)
  print_report(text)
  reconciliation.needs_attention()
}

// Prints the day's report, and returns whether anything in it needs attention.
fn run_day(options: Options, folder: Path) -> Bool {
  claim never uses Console except [io.write_stdout]

  // Each input is the one that the command line names.
  claim before logbook.parse_day(text) { was_read_from(options.logbook, text) }
  claim before factors.parse(text) { was_read_from(options.factors, text) }
  claim before read_sessions(_, names, tare) {
    last io.list_names(path) returned listed
      and path == folder
      and names == listed
      and tare == options.tare
  }

  // What's ranked is all that was read, and nothing else.
  claim before day.rank(files, declared, published, tolerance) {
    last read_sessions returned sessions
      and files == sessions
      and last logbook.parse_day returned estimates
      and identical(declared, estimates)
      and last factors.parse returned parsed
      and identical(published, parsed)
      and tolerance == options.tolerance
  }

  // The report and the verdict are of that result, and the report is printed once, whole.
  claim before day_report.render(tolerance, tare, shown) {
    tolerance == options.tolerance
      and tare == options.tare
      and last day.rank returned ranked
      and shown == ranked
  }

  claim before io.write_stdout(bytes) {
    last day_report.render returned text and bytes == text.bytes
  }

  claim if succeeds {
    last day_report.render returned text
      and io.printed() == text.bytes
      and last day.rank returned ranked
      and result == ranked.needs_attention()
  }

  // No session stops the day.
  claim fails
    == (read_text failed _
      or logbook.parse_day failed _
      or factors.parse failed _
      or io.list_names failed _
      or io.write_stdout failed _)

  declared = read_sheet(options.logbook, text => logbook.parse_day(text))
  published = read_sheet(options.factors, text => factors.parse(text))
  names = io.list_names(folder) catch e { fail failures.unreadable(e) }

  files = read_sessions(grants.readable(folder), names, options.tare)
  ranked = day.rank(files, declared, published, options.tolerance)
  print_report(day_report.render(options.tolerance, options.tare, ranked))
  ranked.needs_attention()
}

fn read_sessions(folder: grants.Readable, names: [Text], tare: Tare) -> List<SessionFile> {
  // Every entry that isn't hidden is one file, with what was read under its own name.
  spec visible = names.filter(name => not name.starts_with("."))
  claim result.size == visible.size
    and every i in 0..visible.size { result[i].name == system.raw_name_bytes(visible[i]) }
  claim every file in result {
    any session.weigh_entry(_, name, used) returned contents {
      name == file.name and used == tare and contents == file.contents
    }
  }

  var files = List<SessionFile>()
  for listed in names.filter(name => not name.starts_with(".")) {
    name = system.raw_name_bytes(listed)
    files.push(SessionFile { name, contents: session.weigh_entry(folder, name, tare) })
  }

  files
}

spec fn go_together(options: Options) -> Bool {
  if options.day is some(folder) {
    options.landing is none and options.scale is none and is_utf8(folder.text())
  } else {
    options.landing is not none and options.scale is not none
  }
}

// Which options go together is checked here. With a `where` on Options, stet would lose track of
// them, and let the scale's library read every file on the command line.
fn run(options: Options) -> Bool {
  // It runs for what the options name, and never leaves one of them unused.
  claim before run_day(given, folder) {
    identical(given, options)
      and options.day?.path() == folder
      and options.landing is none
      and options.scale is none
  }

  claim before run_landing(given, name, scale) {
    identical(given, options)
      and options.landing == name
      and options.scale?.path() == scale
      and options.day is none
  }

  // It only refuses options that don't go together. Otherwise its outcome is that of the one run.
  claim run_day.calls.size + run_landing.calls.size == if go_together(options) { 1 } else { 0 }
  claim never uses Console except [run_day, run_landing]
  claim if succeeds {
    run_day returned result or run_landing returned result
  } else {
    not go_together(options) or run_day failed _ or run_landing failed _
  }

  if options.day is some(folder) {
    if options.landing is not none or options.scale is not none {
      fail misuse("--day can't be given with a landing's name or --scale")
    }

    // The library is given its folder as text, and would find none of the files in any other.
    if not is_utf8(folder.text()) { fail misuse("the name after --day has to be UTF-8") }
    return run_day(options, folder.path())
  }

  scale = options.scale else fail misuse("--scale is needed")
  name = options.landing else fail misuse("too few arguments for LANDING: expected 1")
  run_landing(options, name, scale.path())
}

fn is_utf8(argument: Str) -> Bool { system.raw_name_bytes(argument) == argument.bytes }

fn main() -> u8 {
  // A valid command line is run once, as it was given, and nothing is added to its report.
  claim cli.read<Options> called
  claim before run(options) {
    run never called and last cli.read<Options> returned given and identical(options, given)
  }

  claim never uses Console except [run, cli.read, cli.report]

  // Only --help ends the program early, so nothing else can get round the claim on the exit code.
  claim never uses Exit except [cli.read]

  // The exit code is then that run's outcome.
  claim after cli.read<Options> returned _ {
    (result == 0 and run returned false)
      or (result == 1 and run returned true)
      or (result == 2 and run failed _)
  }

  options = cli.read<Options>("reconcile", reject_repeats: true) catch e { return cli.report(e) }
  is_suspect = run(options) catch failure {
    return io.report(2, "reconcile: {system.unquoted_line(failure.message)}")
  }

  if is_suspect { 1 } else { 0 }
}
