// These tests run the real main and the real scale library. The logbook and the factors are on a
// simulated disk, and the library reads its sessions from testdata/.
import server/scenarios { CommandResult, run_command, write_file }

// The program lists a day's folder on the simulated disk, so that needs the same entries.
const day_files: [(Str, [u8])] = embed "../testdata/days/"

// Runs the command with `arguments`, and with options for the rest. A logbook of none is a missing
// file, and a tolerance of none is a missing option.
fn command(
  arguments: Str,
  logbook_text: Str?,
  factors_text: Str = "species,form,factor\nCOD,gutted,1.17\nHAD,gutted,1.17\n",
  tolerance: Str? = "10",
) -> CommandResult {
  var line = "{arguments} --logbook logbook.csv --factors factors.csv"
  if tolerance is some(percent) { line.add(" --tolerance {percent}") }

  var outcome: CommandResult? = none
  scenarios.run(main, autostart: false, () => {
    if logbook_text is some(text) { write_file("logbook.csv", text) }
    write_file("factors.csv", factors_text)
    for (name, bytes) in day_files { write_file("testdata/days/{name}", bytes) }
    outcome = run_command(line)
  })

  outcome else panic("the command wasn't run")
}

fn for_landing(session_file: Str, name: Str = "L-1") -> Text {
  "{name} --scale testdata/sessions/{session_file}"
}

fn for_day(folder: Str) -> Text { "--day testdata/days/{folder}" }

fn refusal(message: Str) -> CommandResult {
  CommandResult { exit_code: 2, stderr: "reconcile: {message}\n" }
}

// It's within 10% of what settled.txt and mixed.txt land.
const honest_logbook = "species,live_kg\nCOD,1.2\n"

test "a landing within the tolerance exits with 0, even with rejected weighings" with scenarios {
  outcome = command(for_landing("settled.txt"), honest_logbook)
  expect outcome.exit_code == 0 and outcome.stderr == ""
  expect outcome.stdout.ends_with("0 of 2 species flagged, 0 weighings unassigned, 3 rejected.\n")
}

test "a flagged species or an unassigned weighing exits with 1" with scenarios {
  flagged = command(for_landing("settled.txt"), "species,live_kg\nCOD,1\n")
  expect flagged.exit_code == 1
  expect flagged.stdout.ends_with("1 of 2 species flagged, 0 weighings unassigned, 3 rejected.\n")

  unassigned = command(for_landing("settled.txt"), "species,live_kg\n", "species,form,factor\n")
  expect unassigned.exit_code == 1
  expect unassigned.stdout.ends_with("0 of 1 species flagged, 1 weighing unassigned, 3 rejected.\n")
}

test "a weighing isn't settled by one that came before it" with scenarios {
  outcome = command(for_landing("mixed.txt"), honest_logbook)
  expect outcome.exit_code == 1
  expect outcome.stdout.ends_with(
    "0 of 2 species flagged, 0 weighings unassigned, 3 rejected, 1 not weighed again.\n"
  )
}

test "bad input exits with 2, names its file, and gives no report" with scenarios {
  settled = for_landing("settled.txt")
  expect command(settled, none) == refusal("logbook.csv: no such file or folder")
  expect command(settled, honest_logbook, factors_text: honest_logbook)
    == refusal("factors.csv: the first row has no column named form")
  expect command(for_landing("unclosed.txt"), honest_logbook) == refusal(
    "testdata/sessions/unclosed.txt: the session wasn't closed, so weighings may be missing"
  )
  expect command(settled, "species,live_kg\nCOD,9000000000000000\nCOD,9000000000000000\n")
    == refusal("the total weight of COD is too large")
}

test "a tolerance that can't be used exactly is refused, and none is built in" with scenarios {
  settled = for_landing("settled.txt")
  expect command(settled, honest_logbook, tolerance: "-1")
    == refusal("--tolerance: can't be negative (see --help)")
  expect command(settled, honest_logbook, tolerance: "7.0000001")
    == refusal("--tolerance has to be a number with at most 6 decimal places (see --help)")
  expect command(settled, honest_logbook, tolerance: none)
    == refusal("--tolerance is needed (see --help)")
}

test "an option that's given twice is refused, so that neither value is dropped" with scenarios {
  (option, value) = each(
    ("--scale", "testdata/sessions/empty.txt"),
    ("--logbook", "other.csv"),
    ("--factors", "other.csv"),
    ("--tolerance", "1000"),
  )
  expect command("{for_landing("mixed.txt")} {option} {value}", honest_logbook)
    == refusal("{option} was given twice (see --help)")
}

test "a tare that isn't one weight to the gram is refused" with scenarios {
  not_a_weight = "--tare has to be a number with at most 3 decimal places"
  (tare, message) = each(
    ("2.5005", not_a_weight),
    ("2,5", not_a_weight),
    ("3kg", not_a_weight),
    ("-1", "--tare: can't be negative"),
    ("-0.001", "--tare: can't be negative"),
    ("3 --tare 3", "--tare was given twice"),
    ("0 --tare 3", "--tare was given twice"),
  )
  what = each(for_landing("whole_cod.txt"), for_day("all_ok"))
  logbook_text = "landing,species,live_kg\nL-1,COD,100\n"
  expect command("{what} --tare {tare}", logbook_text) == refusal("{message} (see --help)")
}

test "hauls and forms add up, however the files are spelled and saved" with scenarios {
  stdout = """
    Landing L-1, tolerance 10%

    Species  Weighings  Logbook kg  Landed kg  Gap kg  Allowed kg  Result
    COD              3      57.500     57.657  -0.157       5.765  ok
    HAD              2       0.003      0.004  -0.001       0.000  FLAGGED

    Unassigned weighings
    Line  Species  Form    Product kg  Reason
       8  LIN      gutted       0.500  no factor

    1 of 2 species flagged, 1 weighing unassigned, 0 rejected.

    """
  expect command(
    for_landing("windows_lines.txt"),
    "\u{feff}Live_kg,Haul,Species\r\n30,1,cod\r\n27.5,2, COD \r\n0.003,2,Had\r\n",
    factors_text: "factor,species,form\r\n1.13,cod,Gutted\r\n1.7,COD,headed\r\n1.5,HAD,gutted\r\n",
  ) == CommandResult { exit_code: 1, stdout }
}

test "a tolerance of 100% passes undeclared fish, but not fish that never came ashore"
    with scenarios {
  stdout = """
    Landing L-1, tolerance 100%

    Species  Weighings  Logbook kg  Landed kg   Gap kg  Allowed kg  Result
    BFT              1       0.000     30.000  -30.000      30.000  ok
    COD              1     200.000    100.000  100.000     100.000  ok
    HAD              0       5.000      0.000    5.000       0.000  FLAGGED

    1 of 3 species flagged, 0 weighings unassigned, 0 rejected.

    """
  logbook_text = "species,live_kg\nCOD,200\nHAD,5\n"
  expect command(for_landing("undeclared_tuna.txt"), logbook_text, tolerance: "100")
    == CommandResult { exit_code: 1, stdout }
}

test "a product may have the same factor twice, but not two different ones" with scenarios {
  expect command(
    for_landing("gutted_cod.txt"),
    "species,live_kg\nCOD,117\n",
    factors_text: "species,form,factor\nCOD,gutted,1.17\nCOD,gutted,1.170\ncod,Gutted,1.18\n",
  ) == refusal("factors.csv: line 4: COD gutted already has a different factor")
}

test "a session is refused if it goes on after CLOSE, or its name differs in case" with scenarios {
  (session_file, reason) = each(
    ("tuna_after_close.txt", "line 5: there's more after the session was closed"),
    ("lower_case_name.txt", "line 1: this session is for l-1, not L-1"),
  )
  expect command(for_landing(session_file), "species,live_kg\nCOD,100\n")
    == refusal("testdata/sessions/{session_file}: {reason}")
}

test "fish that was only weighed while unstable doesn't pass" with scenarios {
  stdout = """
    Landing L-1, tolerance 10%

    Species  Weighings  Logbook kg  Landed kg  Gap kg  Allowed kg  Result
    COD              1     100.000    100.000   0.000      10.000  ok

    Rejected weighings
    Line  Species  Form   Product kg  Reason
       3  BFT      whole     300.000  unstable, not weighed again

    0 of 1 species flagged, 0 weighings unassigned, 1 rejected, 1 not weighed again.

    """
  expect command(for_landing("unstable_tuna.txt"), "species,live_kg\nCOD,100\n")
    == CommandResult { exit_code: 1, stdout }
}

test "a rejected weighing passes if it's weighed again, or showed no weight" with scenarios {
  stdout = """
    Landing L-1, tolerance 10%

    Species  Weighings  Logbook kg  Landed kg  Gap kg  Allowed kg  Result
    COD              1     117.000    117.000   0.000      11.700  ok
    HAD              1      50.000     50.000   0.000       5.000  ok

    Rejected weighings
    Line  Species  Form    Product kg  Reason
       2  COD      gutted      98.000  unstable
       3  COD      gutted     101.500  unstable
       6  COD      gutted      -0.350  negative
       7  HAD      whole        0.000  unstable
       8  HAD      whole       -0.020  unstable and negative

    0 of 2 species flagged, 0 weighings unassigned, 5 rejected.

    """
  expect command(for_landing("weighed_again.txt"), "species,live_kg\nCOD,117\nHAD,50\n")
    == CommandResult { exit_code: 0, stdout }
}

test "another trip's rows don't count" with scenarios {
  stdout = """
    Landing L-1, tolerance 10%

    Species  Weighings  Logbook kg  Landed kg   Gap kg  Allowed kg  Result
    COD              1      60.000    100.000  -40.000      10.000  FLAGGED

    1 of 1 species flagged, 0 weighings unassigned, 0 rejected.

    """
  logbook_text = each(
    "landing,species,live_kg\nL-1,COD,60\nL-2,COD,40\n",
    "species,Landing,live_kg\nCOD,L-1,35\nCOD,L-2,40\nHAD,l-1,500\nCOD, L-1 ,25\n",
  )
  expect command(for_landing("whole_cod.txt"), logbook_text)
    == CommandResult { exit_code: 1, stdout }
}

test "a logbook whose landings are under another heading is refused" with scenarios {
  logbook_text = "landing_id,species,live_kg\nL-1,COD,50\nL-2,COD,50\n"
  expect command(for_landing("whole_cod.txt"), logbook_text) == refusal(
    "logbook.csv: the first row has no column named landing, but has one named landing_id"
  )
}

test "every row counts if the landings are under a heading such as trip" with scenarios {
  stdout = """
    Landing L-1, tolerance 10%

    Species  Weighings  Logbook kg  Landed kg  Gap kg  Allowed kg  Result
    COD              1     150.000    100.000  50.000      10.000  FLAGGED

    1 of 1 species flagged, 0 weighings unassigned, 0 rejected.

    """
  expect command(for_landing("whole_cod.txt"), "trip,species,live_kg\nL-1,COD,100\nL-2,COD,50\n")
    == CommandResult { exit_code: 1, stdout }
}

test "a logbook that only has other trips is refused" with scenarios {
  expect command(
    for_landing("third_landing.txt", "L-3"),
    "landing,species,live_kg\nL-1,COD,60\nL-2,COD,40\n",
  ) == refusal("logbook.csv: there's no row for the landing L-3")
}

test "a row that doesn't say which landing it's for is refused" with scenarios {
  expect command(for_landing("whole_cod.txt"), "landing,species,live_kg\nL-1,COD,60\n,COD,40\n")
    == refusal("logbook.csv: line 3: an estimate needs a landing")
}

test "blank rows and blank headings are ignored in either file" with scenarios {
  stdout = """
    Landing L-1, tolerance 10%

    Species  Weighings  Logbook kg  Landed kg  Gap kg  Allowed kg  Result
    COD              1     117.000    117.000   0.000      11.700  ok

    0 of 1 species flagged, 0 weighings unassigned, 0 rejected.

    """
  expect command(
    for_landing("gutted_cod.txt"),
    ",,\nlanding_port,landing,species,live_kg, , \n   \nWick,L-1,COD,117,,\n,\nWick,L-2,COD,50,,\n",
    factors_text: " \nspecies,form,factor\nCOD,gutted,1.17\n,,,,\n",
  ) == CommandResult { exit_code: 0, stdout }
}

test "a blank row still counts in line numbers" with scenarios {
  expect command(for_landing("whole_cod.txt"), ",,\nlanding,species,live_kg\n   \nL-1,COD,lots\n")
    == refusal("logbook.csv: line 4: live_kg must be 0 or more, with at most 3 decimals")
}

test "a species with an unassigned weighing is incomplete, unless it's flagged" with scenarios {
  stdout = """
    Landing L-1, tolerance 10%

    Species  Weighings  Logbook kg  Landed kg  Gap kg  Allowed kg  Result
    COD              1     100.000    100.000   0.000      10.000  INCOMPLETE
    HAD              1      60.000     50.000  10.000       5.000  FLAGGED
    POK              1      30.000     30.000   0.000       3.000  ok

    Unassigned weighings
    Line  Species  Form    Product kg  Reason
       3  COD      headed     300.000  no factor
       5  HAD      headed       7.000  no factor

    1 of 3 species flagged, 2 weighings unassigned, 0 rejected.

    """
  expect command(for_landing("headed.txt"), "species,live_kg\nCOD,100\nHAD,60\nPOK,30\n")
    == CommandResult { exit_code: 1, stdout }
}

test "a species with a weighing that's not weighed again is incomplete" with scenarios {
  stdout = """
    Landing L-1, tolerance 10%

    Species  Weighings  Logbook kg  Landed kg  Gap kg  Allowed kg  Result
    COD              3     137.000    137.000   0.000      13.700  INCOMPLETE

    Unassigned weighings
    Line  Species  Form    Product kg  Reason
       8  LIN      gutted       9.100  no factor

    Rejected weighings
    Line  Species  Form    Product kg  Reason
       3  COD      gutted      40.000  unstable, not weighed again
       5  COD      gutted      41.000  unstable, not weighed again
       7  LIN      gutted       9.000  unstable

    0 of 1 species flagged, 1 weighing unassigned, 3 rejected, 2 not weighed again.

    """
  expect command(for_landing("partly_weighed_again.txt"), "species,live_kg\nCOD,137\n")
    == CommandResult { exit_code: 1, stdout }
}

test "a flagged species with a very long code is in the report" with scenarios {
  stdout = """
    Landing L-1, tolerance 10%

    Species  Weighings  Logbook kg  Landed kg  Gap kg  Allowed kg  Result
    COD              1     100.000    100.000   0.000      10.000  ok
    XXXXXXXXXXXXXXXXXXXXXXXXXXXXXXXXXXXXXXXXXXXXXXXXXXXXXXXXXXXXXXXXX  0  5.000  0.000  5.000  0.000  FLAGGED
    ZZZ              1       2.000      2.000   0.000       0.200  ok

    1 of 3 species flagged, 0 weighings unassigned, 0 rejected.

    """
  expect command(
    for_landing("two_species.txt"),
    "species,live_kg\nZZZ,2\nXXXXXXXXXXXXXXXXXXXXXXXXXXXXXXXXXXXXXXXXXXXXXXXXXXXXXXXXXXXXXXXXX,5\nCOD,100\n",
  ) == CommandResult { exit_code: 1, stdout }
}

test "the tare comes off once for each weighing" with scenarios {
  stdout = """
    Landing L-1, tolerance 10%, tare 3.000 kg

    Species  Weighings  Logbook kg  Landed kg  Gap kg  Allowed kg  Result
    COD              4     100.000    100.000   0.000      10.000  ok

    0 of 1 species flagged, 0 weighings unassigned, 0 rejected.

    """
  expect command("{for_landing("four_boxes.txt")} --tare 3", "species,live_kg\nCOD,100\n")
    == CommandResult { exit_code: 0, stdout }
}

test "the tare comes off before the factor is applied and the result is rounded" with scenarios {
  stdout = """
    Landing L-1, tolerance 10%, tare 2.500 kg

    Species  Weighings  Logbook kg  Landed kg  Gap kg  Allowed kg  Result
    COD              2      64.480     58.618   5.862       5.861  FLAGGED
    HAD              2      55.000     50.000   5.000       5.000  ok

    1 of 2 species flagged, 0 weighings unassigned, 0 rejected.

    """
  expect command(
    "{for_landing("gutted_boxes.txt")} --tare 2.5",
    "species,live_kg\nCOD,64.48\nHAD,55\n",
  ) == CommandResult { exit_code: 1, stdout }
}

test "an unassigned or rejected weighing shows its product weight" with scenarios {
  stdout = """
    Landing L-1, tolerance 10%, tare 2.500 kg

    Species  Weighings  Logbook kg  Landed kg  Gap kg  Allowed kg  Result
    COD              1      35.000     35.100  -0.100       3.510  ok

    Unassigned weighings
    Line  Species  Form    Product kg  Reason
       4  LIN      gutted      12.000  no factor

    Rejected weighings
    Line  Species  Form    Product kg  Reason
       2  COD      gutted      29.400  unstable
       5  POK      whole       40.000  unstable, not weighed again

    0 of 1 species flagged, 1 weighing unassigned, 2 rejected, 1 not weighed again.

    """
  expect command("{for_landing("listed_boxes.txt")} --tare 2.5", "species,live_kg\nCOD,35\n")
    == CommandResult { exit_code: 1, stdout }
}

test "a tare of zero is the same as none" with scenarios {
  stdout = """
    Landing L-1, tolerance 10%

    Species  Weighings  Logbook kg  Landed kg   Gap kg  Allowed kg  Result
    COD              4     100.000    112.000  -12.000      11.200  FLAGGED

    1 of 1 species flagged, 0 weighings unassigned, 0 rejected.

    """
  tare = each("", "--tare 0", "--tare 0.000")
  expect command("{for_landing("four_boxes.txt")} {tare}", "species,live_kg\nCOD,100\n")
    == CommandResult { exit_code: 1, stdout }
}

test "a weighing that's lighter than its box is rejected, and takes nothing off a total"
    with scenarios {
  stdout = """
    Landing L-1, tolerance 10%, tare 3.000 kg

    Species  Weighings  Logbook kg  Landed kg  Gap kg  Allowed kg  Result
    COD              1     100.000    100.000   0.000      10.000  INCOMPLETE

    Rejected weighings
    Line  Species  Form    Product kg  Reason
       3  COD      whole       -0.001  negative, not weighed again
       4  HAD      whole        0.000  unstable, not weighed again
       5  HAD      whole       -2.500  unstable and negative, not weighed again
       6  POK      gutted      -3.000  negative

    0 of 1 species flagged, 0 weighings unassigned, 4 rejected, 3 not weighed again.

    """
  expect command("{for_landing("light_boxes.txt")} --tare 3", "species,live_kg\nCOD,100\n")
    == CommandResult { exit_code: 1, stdout }
}

test "fish that's lighter than the tare doesn't pass" with scenarios {
  stdout = """
    Landing L-1, tolerance 10%, tare 40.000 kg

    Species  Weighings  Logbook kg  Landed kg  Gap kg  Allowed kg  Result
    COD              1     100.000    100.000   0.000      10.000  ok

    Rejected weighings
    Line  Species  Form   Product kg  Reason
       3  BFT      whole      -2.000  negative, not weighed again
       4  BFT      whole      -5.000  negative, not weighed again
       5  BFT      whole      -1.000  negative, not weighed again

    0 of 1 species flagged, 0 weighings unassigned, 3 rejected, 3 not weighed again.

    """
  expect command(
    "{for_landing("unboxed_tuna.txt")} --tare 40",
    "landing,species,live_kg\nL-1,COD,100\n",
  ) == CommandResult { exit_code: 1, stdout }
}

test "a weighing that's no heavier than the tare is only settled if it's unstable" with scenarios {
  stdout = """
    Landing L-1, tolerance 10%, tare 2.500 kg

    Species  Weighings  Logbook kg  Landed kg  Gap kg  Allowed kg  Result
    COD              1      25.000     25.000   0.000       2.500  INCOMPLETE
    HAD              1      25.000     25.000   0.000       2.500  ok
    POK              1      25.000     25.000   0.000       2.500  ok

    Rejected weighings
    Line  Species  Form   Product kg  Reason
       2  COD      whole      -0.001  negative, not weighed again
       4  HAD      whole      -1.300  unstable and negative
       7  POK      whole      -2.500  negative
       8  POK      whole      -2.850  unstable and negative
       9  LIN      whole       0.000  unstable, not weighed again
      10  LBE      whole      -2.499  unstable and negative, not weighed again

    0 of 3 species flagged, 0 weighings unassigned, 6 rejected, 3 not weighed again.

    """
  expect command(
    "{for_landing("around_the_tare.txt")} --tare 2.5",
    "landing,species,live_kg\nL-1,COD,25\nL-1,HAD,25\nL-1,POK,25\n",
  ) == CommandResult { exit_code: 1, stdout }
}

test "a stable weighing of exactly the tare is an empty box" with scenarios {
  stdout = """
    Landing L-1, tolerance 10%, tare 40.000 kg

    Species  Weighings  Logbook kg  Landed kg  Gap kg  Allowed kg  Result
    BFT              1       0.000      0.000   0.000       0.000  ok
    COD              1     100.000    100.000   0.000      10.000  ok

    0 of 2 species flagged, 0 weighings unassigned, 0 rejected.

    """
  arguments = "{for_landing("tuna_as_heavy_as_a_box.txt")} --tare 40"
  expect command(arguments, "species,live_kg\nCOD,100\n") == CommandResult { exit_code: 0, stdout }
}

test "an empty box doesn't settle a full one" with scenarios {
  stdout = """
    Landing L-1, tolerance 10%, tare 3.000 kg

    Species  Weighings  Logbook kg  Landed kg  Gap kg  Allowed kg  Result
    COD              1       0.000      0.000   0.000       0.000  INCOMPLETE

    Rejected weighings
    Line  Species  Form   Product kg  Reason
       2  COD      whole      25.000  unstable, not weighed again
       4  COD      whole      -1.000  negative, not weighed again

    0 of 1 species flagged, 0 weighings unassigned, 2 rejected, 2 not weighed again.

    """
  expect command("{for_landing("empty_box.txt")} --tare 3", "species,live_kg\nCOD,0\n")
    == CommandResult { exit_code: 1, stdout }
}

test "a day's landings are ranked by their weight in doubt" with scenarios {
  logbook_text = "landing,species,live_kg\nL-1,COD,110\nL-2,COD,600\nL-2,POK,500\nL-3,HAD,250\nL-5,COD,100\nL-6,COD,80\n"
  stdout = """
    Day's landings, tolerance 10%

    Landing  File      Logbook kg  Landed kg  In doubt kg  Worst species    Gap kg  Result
    L-6      -             80.000          -            -  -                     -  REFUSED
    L-2      0700.txt    1100.000   1200.000      700.000  COD            -400.000  FLAGGED
    L-4      0800.txt           -    351.000      360.000  -                     -  NO LOGBOOK
    L-3      -            250.000          -      250.000  -                     -  NOT WEIGHED
    L-5      0900.txt     100.000    100.000       40.000  -                     -  INCOMPLETE
    L-1      0600.txt     110.000    117.000        0.000  -                     -  ok

    Refused files
    File      Landing  Reason
    1000.txt  L-6      the session wasn't closed, so weighings may be missing

    5 of 6 landings need attention, 1 file refused.

    """
  expect command(for_day("ranked"), logbook_text) == CommandResult { exit_code: 1, stdout }
}

test "a day whose landings are all ok exits with 0" with scenarios {
  logbook_text = "landing,species,live_kg\nL-2,COD,60\nL-10,HAD,110\nL-2,cod,30\nL-3,COD,0\n"
  stdout = """
    Day's landings, tolerance 10%

    Landing  File   Logbook kg  Landed kg  In doubt kg  Worst species  Gap kg  Result
    L-10     b.txt     110.000    100.000        0.000  -                   -  ok
    L-2      a.txt      90.000    100.000        0.000  -                   -  ok
    L-3      c.txt       0.000      0.000        0.000  -                   -  ok

    0 of 3 landings need attention, 0 files refused.

    """
  expect command(for_day("all_ok"), logbook_text) == CommandResult { exit_code: 0, stdout }
}

test "a gap and the uncounted weight only overlap if the gap is positive" with scenarios {
  logbook_text =
    "landing,species,live_kg\nL-1,COD,400\nL-2,COD,50\nL-3,COD,1050\nL-3,HAD,10\nL-4,COD,150\n"
  stdout = """
    Day's landings, tolerance 10%

    Landing  File   Logbook kg  Landed kg  In doubt kg  Worst species   Gap kg  Result
    L-1      1.txt     400.000    100.000      300.000  COD            300.000  FLAGGED
    L-2      2.txt      50.000    100.000      250.000  COD            -50.000  FLAGGED
    L-4      4.txt     150.000    100.000      121.000  COD             50.000  FLAGGED
    L-3      3.txt    1060.000   1020.000       10.000  HAD            -10.000  FLAGGED

    4 of 4 landings need attention, 0 files refused.

    """
  expect command(for_day("uncounted"), logbook_text) == CommandResult { exit_code: 1, stdout }
}

test "ties go by name, and a landing that isn't ok comes before one that is" with scenarios {
  logbook_text = "landing,species,live_kg\nL-9,POK,50\nL-9,COD,150\nL-10,HAD,100\nL-0,COD,10\nL-7,COD,0\nl-0,COD,100\n"
  stdout = """
    Day's landings, tolerance 7.5%

    Landing  File   Logbook kg  Landed kg  In doubt kg  Worst species  Gap kg  Result
    L-10     -         100.000          -      100.000  -                   -  NOT WEIGHED
    L-9      a.txt     200.000    200.000      100.000  COD            50.000  FLAGGED
    l-0      -         100.000          -      100.000  -                   -  NOT WEIGHED
    L-7      -           0.000          -        0.000  -                   -  NOT WEIGHED
    L-8      c.txt           -      0.000        0.000  -                   -  NO LOGBOOK
    L-0      b.txt      10.000     10.000        0.000  -                   -  ok

    5 of 6 landings need attention, 0 files refused.

    """
  expect command(for_day("ties"), logbook_text, tolerance: "7.5")
    == CommandResult { exit_code: 1, stdout }
}

test "a refused file doesn't stop the day" with scenarios {
  logbook_text = "landing,species,live_kg\nL-1,COD,100\nL-2,COD,100\nL-3,COD,100\n"
  stdout = """
    Day's landings, tolerance 10%

    Landing  File      Logbook kg  Landed kg  In doubt kg  Worst species  Gap kg  Result
    L-1      -            100.000          -            -  -                   -  REFUSED
    L-4      -                  -          -            -  -                   -  REFUSED
    L-3      -            100.000          -      100.000  -                   -  NOT WEIGHED
    L-2      good.txt     100.000    100.000        0.000  -                   -  ok

    Refused files
    File          Landing  Reason
    first.txt     L-1      more than one session for this landing
    headless.txt  -        line 1: expected OPEN and the landing's name
    kilos.txt     L-4      line 2: expected CLOSE, or a weighing such as ST COD gutted 412350 g
    old           -        not a plain file
    second.txt    L-1      more than one session for this landing

    3 of 4 landings need attention, 5 files refused.

    """
  expect command(for_day("refused"), logbook_text) == CommandResult { exit_code: 1, stdout }
}

test "a file is refused for one species' total or a second session, but not for its sum"
    with scenarios {
  logbook_text = "landing,species,live_kg\nL-1,COD,100\nL-3,COD,100\nL-4,COD,100\n"
  stdout = """
    Day's landings, tolerance 10%

    Landing  File   Logbook kg             Landed kg           In doubt kg  Worst species  Gap kg  Result
    L-1      -         100.000                     -                     -  -                   -  REFUSED
    L-3      -         100.000                     -                     -  -                   -  REFUSED
    L-2      b.txt           -  9223372036854775.808  9223372036854775.808  -                   -  NO LOGBOOK
    L-4      -         100.000                     -               100.000  -                   -  NOT WEIGHED

    Refused files
    File   Landing  Reason
    a.txt  L-1      the total weight of COD is too large
    c.txt  L-3      line 4: there's more after the session was closed

    4 of 4 landings need attention, 2 files refused.

    """
  expect command(for_day("too_heavy"), logbook_text) == CommandResult { exit_code: 1, stdout }
}

test "the tare applies to every landing of a day, and to its weight in doubt" with scenarios {
  logbook_text = "landing,species,live_kg\nL-1,COD,100\nL-2,HAD,70\nL-3,COD,50\nL-5,POK,36\n"
  stdout = """
    Day's landings, tolerance 10%, tare 2.500 kg

    Landing  File      Logbook kg  Landed kg  In doubt kg  Worst species   Gap kg  Result
    L-4      0900.txt           -     35.100       39.100  -                    -  NO LOGBOOK
    L-5      -             36.000          -       36.000  -                    -  NOT WEIGHED
    L-3      0800.txt      50.000     50.000       35.000  -                    -  INCOMPLETE
    L-2      0700.txt      70.000    100.000       30.000  HAD            -30.000  FLAGGED
    L-1      0600.txt     100.000    102.000        0.000  -                    -  ok

    4 of 5 landings need attention, 0 files refused.

    """
  expect command("{for_day("boxes")} --tare 2.5", logbook_text)
    == CommandResult { exit_code: 1, stdout }
}

test "all that the scale showed is in doubt if it's no more than the tare" with scenarios {
  logbook_text = "landing,species,live_kg\nL-1,COD,100\nL-2,COD,150\nL-3,COD,100\nL-4,COD,100\n"
  stdout = """
    Day's landings, tolerance 10%, tare 40.000 kg

    Landing  File   Logbook kg  Landed kg  In doubt kg  Worst species  Gap kg  Result
    L-1      a.txt     100.000    100.000      112.000  -                   -  INCOMPLETE
    L-2      b.txt     150.000    100.000       50.000  COD            50.000  FLAGGED
    L-4      d.txt     100.000    100.000       45.000  -                   -  INCOMPLETE
    L-5      e.txt           -     10.000       30.000  -                   -  NO LOGBOOK
    L-3      c.txt     100.000    100.000        0.000  -                   -  ok

    4 of 5 landings need attention, 0 files refused.

    """
  expect command("{for_day("light")} --tare 40", logbook_text)
    == CommandResult { exit_code: 1, stdout }
}

test "ditto marks don't swallow a row of the logbook or of the factors" with scenarios {
  what = each(for_day("all_ok"), for_landing("whole_cod.txt"))
  expect command(what, "landing,species,live_kg,port\nL-1,COD,100,\"\nL-2,COD,900,\"\n")
    == refusal("logbook.csv: line 2: a cell has a line break in it")
  expect command(
    for_landing("whole_cod.txt"),
    "landing,species,live_kg\nL-1,COD,100\n",
    factors_text: "species,form,factor,source\nCOD,gutted,1.17,\"\nCOD,headed,1.7,\"\n",
  ) == refusal("factors.csv: line 2: a cell has a line break in it")
}

test "a day's logbook may have no rows" with scenarios {
  logbook_text = "landing,species,live_kg\n"
  stdout = """
    Day's landings, tolerance 10%

    Refused files
    File       Landing  Reason
    empty.txt  -        the scale opened no session

    0 of 0 landings need attention, 1 file refused.

    """
  expect command(for_day("empty_file"), logbook_text) == CommandResult { exit_code: 1, stdout }
}

test "a day needs a logbook with a landing column, and a folder" with scenarios {
  (folder, logbook_text, message) = each(
    (
      "testdata/days/ranked",
      "species,live_kg\nCOD,100\n",
      "logbook.csv: the first row has no column named landing",
    ),
    ("missing", "landing,species,live_kg\n", "missing: no such file or folder"),
  )
  expect command("--day {folder}", logbook_text) == refusal(message)
}

test "a run is for a day, or for one landing with its session" with scenarios {
  both = "--day can't be given with a landing's name or --scale"
  (arguments, message) = each(
    ("L-1 --day testdata/days/ranked", both),
    ("--day testdata/days/ranked --scale testdata/sessions/mixed.txt", both),
    ("L-1 --day testdata/days/ranked --scale testdata/sessions/mixed.txt", both),
    ("--day testdata/days/ranked --day testdata/days/ties", "--day was given twice"),
    ("", "--scale is needed"),
    ("L-1", "--scale is needed"),
    ("--scale testdata/sessions/mixed.txt", "too few arguments for LANDING: expected 1"),
  )
  expect command(arguments, "landing,species,live_kg\nL-1,COD,100\n")
    == refusal("{message} (see --help)")
}
