// reconcile LANDING --logbook FILE --factors FILE --scale FILE --tolerance PERCENT [--tare KG]
// reconcile --day FOLDER --logbook FILE --factors FILE --tolerance PERCENT [--tare KG]
import cli
import io
import system
import ./command_line { Options }
import ./day_job { run_day }
import ./failures { misuse }
import ./landing_job { run_landing }

fn main() -> u8 {
  // A valid command line is run once, as it was given, and nothing is added to its report.
  claim cli.read<Options> called
  claim before run(options) {
    run never called and last cli.read<Options> returned given and identical(options, given)
  }

  claim never uses Console except [run, cli.read, cli.report]

  // Only --help ends the program early, so nothing else can get round the claim on the exit code.
  claim never uses Exit except [cli.read]

  // The exit code is then that run's outcome.
  claim after cli.read<Options> returned _ {
    (result == 0 and run returned false)
      or (result == 1 and run returned true)
      or (result == 2 and run failed _)
  }

  options = cli.read<Options>("reconcile", reject_repeats: true) catch e { return cli.report(e) }
  is_suspect = run(options) catch failure {
    return io.report(2, "reconcile: {system.unquoted_line(failure.message)}")
  }

  if is_suspect { 1 } else { 0 }
}

spec fn go_together(options: Options) -> Bool {
  if options.day is some(folder) {
    options.landing is none and options.scale is none and is_utf8(folder.text())
  } else {
    options.landing is not none and options.scale is not none
  }
}

// Which options go together is checked here. With a `where` on Options, stet would lose track of
// them, and let the scale's library read every file on the command line.
fn run(options: Options) -> Bool {
  // It runs for what the options name, and never leaves one of them unused.
  claim before run_day(given, folder) {
    identical(given, options)
      and options.day?.path() == folder
      and options.landing is none
      and options.scale is none
  }

  claim before run_landing(given, name, scale) {
    identical(given, options)
      and options.landing == name
      and options.scale?.path() == scale
      and options.day is none
  }

  // It only refuses options that don't go together. Otherwise its outcome is that of the one run.
  claim run_day.calls.size + run_landing.calls.size == if go_together(options) { 1 } else { 0 }
  claim never uses Console except [run_day, run_landing]
  claim if succeeds {
    run_day returned result or run_landing returned result
  } else {
    not go_together(options) or run_day failed _ or run_landing failed _
  }

  if options.day is some(folder) {
    if options.landing is not none or options.scale is not none {
      fail misuse("--day can't be given with a landing's name or --scale")
    }

    // The library is given its folder as text, and would find none of the files in any other.
    if not is_utf8(folder.text()) { fail misuse("the name after --day has to be UTF-8") }
    return run_day(options, folder.path())
  }

  scale = options.scale else fail misuse("--scale is needed")
  name = options.landing else fail misuse("too few arguments for LANDING: expected 1")
  run_landing(options, name, scale.path())
}

fn is_utf8(argument: Str) -> Bool { system.raw_name_bytes(argument) == argument.bytes }
