// Tests of the command line, and the one way in which any test runs the command. That's the real
// main and the real scale library. The logbook and the factors are on a simulated disk, and the
// library reads its sessions from testdata/.
import server/scenarios { CommandResult, run_command, write_file }

// The program lists a day's folder on the simulated disk, so that needs the same entries.
const day_files: [(Str, [u8])] = embed "../testdata/days/"

// Runs the command with `arguments`, and with options for the rest. A logbook of none is a missing
// file, and a tolerance of none is a missing option.
pub fn command(
  arguments: Str,
  logbook_text: Str?,
  factors_text: Str = "species,form,factor\nCOD,gutted,1.17\nHAD,gutted,1.17\n",
  tolerance: Str? = "10",
) -> CommandResult {
  var line = "{arguments} --logbook logbook.csv --factors factors.csv"
  if tolerance is some(percent) { line.add(" --tolerance {percent}") }

  var outcome: CommandResult? = none
  scenarios.run(main, autostart: false, () => {
    if logbook_text is some(text) { write_file("logbook.csv", text) }
    write_file("factors.csv", factors_text)
    for (name, bytes) in day_files { write_file("testdata/days/{name}", bytes) }
    outcome = run_command(line)
  })

  outcome else panic("the command wasn't run")
}

pub fn for_landing(session_file: Str, name: Str = "L-1") -> Text {
  "{name} --scale testdata/sessions/{session_file}"
}

pub fn for_day(folder: Str) -> Text { "--day testdata/days/{folder}" }

pub fn refusal(message: Str) -> CommandResult {
  CommandResult { exit_code: 2, stderr: "reconcile: {message}\n" }
}

const valid_logbook = "landing,species,live_kg\nL-1,COD,100\n"

test "a tolerance that can't be used exactly is refused, and none is built in" with scenarios {
  settled = for_landing("settled.txt")
  expect command(settled, valid_logbook, tolerance: "-1")
    == refusal("--tolerance: can't be negative (see --help)")
  expect command(settled, valid_logbook, tolerance: "7.0000001")
    == refusal("--tolerance has to be a number with at most 6 decimal places (see --help)")
  expect command(settled, valid_logbook, tolerance: none)
    == refusal("--tolerance is needed (see --help)")
}

test "an option that's given twice is refused, so that neither value is dropped" with scenarios {
  (option, value) = each(
    ("--scale", "testdata/sessions/empty.txt"),
    ("--logbook", "other.csv"),
    ("--factors", "other.csv"),
    ("--tolerance", "1000"),
  )
  expect command("{for_landing("mixed.txt")} {option} {value}", valid_logbook)
    == refusal("{option} was given twice (see --help)")
}

test "a tare that isn't one weight to the gram is refused" with scenarios {
  not_a_weight = "--tare has to be a number with at most 3 decimal places"
  (tare, message) = each(
    ("2.5005", not_a_weight),
    ("2,5", not_a_weight),
    ("3kg", not_a_weight),
    ("-1", "--tare: can't be negative"),
    ("-0.001", "--tare: can't be negative"),
    ("3 --tare 3", "--tare was given twice"),
    ("0 --tare 3", "--tare was given twice"),
  )
  what = each(for_landing("whole_cod.txt"), for_day("all_ok"))
  expect command("{what} --tare {tare}", valid_logbook) == refusal("{message} (see --help)")
}

test "a run is for a day, or for one landing with its session" with scenarios {
  both = "--day can't be given with a landing's name or --scale"
  (arguments, message) = each(
    ("L-1 --day testdata/days/ranked", both),
    ("--day testdata/days/ranked --scale testdata/sessions/mixed.txt", both),
    ("L-1 --day testdata/days/ranked --scale testdata/sessions/mixed.txt", both),
    ("--day testdata/days/ranked --day testdata/days/ties", "--day was given twice"),
    ("", "--scale is needed"),
    ("L-1", "--scale is needed"),
    ("--scale testdata/sessions/mixed.txt", "too few arguments for LANDING: expected 1"),
  )
  expect command(arguments, valid_logbook) == refusal("{message} (see --help)")
}
