import server/scenarios { CommandResult }
import ./main { command, for_day, refusal }

test "a day's landings are ranked by their weight in doubt" with scenarios {
  logbook_text = "landing,species,live_kg\nL-1,COD,110\nL-2,COD,600\nL-2,POK,500\nL-3,HAD,250\nL-5,COD,100\nL-6,COD,80\n"
  stdout = """
    Day's landings, tolerance 10%

    Landing  File      Logbook kg  Landed kg  In doubt kg  Worst species    Gap kg  Result
    L-6      -             80.000          -            -  -                     -  REFUSED
    L-2      0700.txt    1100.000   1200.000      700.000  COD            -400.000  FLAGGED
    L-4      0800.txt           -    351.000      360.000  -                     -  NO LOGBOOK
    L-3      -            250.000          -      250.000  -                     -  NOT WEIGHED
    L-5      0900.txt     100.000    100.000       40.000  -                     -  INCOMPLETE
    L-1      0600.txt     110.000    117.000        0.000  -                     -  ok

    Refused files
    File      Landing  Reason
    1000.txt  L-6      the session wasn't closed, so weighings may be missing

    5 of 6 landings need attention, 1 file refused.

    """
  expect command(for_day("ranked"), logbook_text) == CommandResult { exit_code: 1, stdout }
}

test "a day whose landings are all ok exits with 0" with scenarios {
  logbook_text = "landing,species,live_kg\nL-2,COD,60\nL-10,HAD,110\nL-2,cod,30\nL-3,COD,0\n"
  stdout = """
    Day's landings, tolerance 10%

    Landing  File   Logbook kg  Landed kg  In doubt kg  Worst species  Gap kg  Result
    L-10     b.txt     110.000    100.000        0.000  -                   -  ok
    L-2      a.txt      90.000    100.000        0.000  -                   -  ok
    L-3      c.txt       0.000      0.000        0.000  -                   -  ok

    0 of 3 landings need attention, 0 files refused.

    """
  expect command(for_day("all_ok"), logbook_text) == CommandResult { exit_code: 0, stdout }
}

test "a gap and the uncounted weight only overlap if the gap is positive" with scenarios {
  logbook_text =
    "landing,species,live_kg\nL-1,COD,400\nL-2,COD,50\nL-3,COD,1050\nL-3,HAD,10\nL-4,COD,150\n"
  stdout = """
    Day's landings, tolerance 10%

    Landing  File   Logbook kg  Landed kg  In doubt kg  Worst species   Gap kg  Result
    L-1      1.txt     400.000    100.000      300.000  COD            300.000  FLAGGED
    L-2      2.txt      50.000    100.000      250.000  COD            -50.000  FLAGGED
    L-4      4.txt     150.000    100.000      121.000  COD             50.000  FLAGGED
    L-3      3.txt    1060.000   1020.000       10.000  HAD            -10.000  FLAGGED

    4 of 4 landings need attention, 0 files refused.

    """
  expect command(for_day("uncounted"), logbook_text) == CommandResult { exit_code: 1, stdout }
}

test "ties go by name, and a landing that isn't ok comes before one that is" with scenarios {
  logbook_text = "landing,species,live_kg\nL-9,POK,50\nL-9,COD,150\nL-10,HAD,100\nL-0,COD,10\nL-7,COD,0\nl-0,COD,100\n"
  stdout = """
    Day's landings, tolerance 7.5%

    Landing  File   Logbook kg  Landed kg  In doubt kg  Worst species  Gap kg  Result
    L-10     -         100.000          -      100.000  -                   -  NOT WEIGHED
    L-9      a.txt     200.000    200.000      100.000  COD            50.000  FLAGGED
    l-0      -         100.000          -      100.000  -                   -  NOT WEIGHED
    L-7      -           0.000          -        0.000  -                   -  NOT WEIGHED
    L-8      c.txt           -      0.000        0.000  -                   -  NO LOGBOOK
    L-0      b.txt      10.000     10.000        0.000  -                   -  ok

    5 of 6 landings need attention, 0 files refused.

    """
  expect command(for_day("ties"), logbook_text, tolerance: "7.5")
    == CommandResult { exit_code: 1, stdout }
}

test "a refused file doesn't stop the day" with scenarios {
  logbook_text = "landing,species,live_kg\nL-1,COD,100\nL-2,COD,100\nL-3,COD,100\n"
  stdout = """
    Day's landings, tolerance 10%

    Landing  File      Logbook kg  Landed kg  In doubt kg  Worst species  Gap kg  Result
    L-1      -            100.000          -            -  -                   -  REFUSED
    L-4      -                  -          -            -  -                   -  REFUSED
    L-3      -            100.000          -      100.000  -                   -  NOT WEIGHED
    L-2      good.txt     100.000    100.000        0.000  -                   -  ok

    Refused files
    File          Landing  Reason
    first.txt     L-1      more than one session for this landing
    headless.txt  -        line 1: expected OPEN and the landing's name
    kilos.txt     L-4      line 2: expected CLOSE, or a weighing such as ST COD gutted 412350 g
    old           -        not a plain file
    second.txt    L-1      more than one session for this landing

    3 of 4 landings need attention, 5 files refused.

    """
  expect command(for_day("refused"), logbook_text) == CommandResult { exit_code: 1, stdout }
}

test "a file is refused for one species' total or a second session, but not for its sum"
    with scenarios {
  logbook_text = "landing,species,live_kg\nL-1,COD,100\nL-3,COD,100\nL-4,COD,100\n"
  stdout = """
    Day's landings, tolerance 10%

    Landing  File   Logbook kg             Landed kg           In doubt kg  Worst species  Gap kg  Result
    L-1      -         100.000                     -                     -  -                   -  REFUSED
    L-3      -         100.000                     -                     -  -                   -  REFUSED
    L-2      b.txt           -  9223372036854775.808  9223372036854775.808  -                   -  NO LOGBOOK
    L-4      -         100.000                     -               100.000  -                   -  NOT WEIGHED

    Refused files
    File   Landing  Reason
    a.txt  L-1      the total weight of COD is too large
    c.txt  L-3      line 4: there's more after the session was closed

    4 of 4 landings need attention, 2 files refused.

    """
  expect command(for_day("too_heavy"), logbook_text) == CommandResult { exit_code: 1, stdout }
}

test "the tare applies to every landing of a day, and to its weight in doubt" with scenarios {
  logbook_text = "landing,species,live_kg\nL-1,COD,100\nL-2,HAD,70\nL-3,COD,50\nL-5,POK,36\n"
  stdout = """
    Day's landings, tolerance 10%, tare 2.500 kg

    Landing  File      Logbook kg  Landed kg  In doubt kg  Worst species   Gap kg  Result
    L-4      0900.txt           -     35.100       39.100  -                    -  NO LOGBOOK
    L-5      -             36.000          -       36.000  -                    -  NOT WEIGHED
    L-3      0800.txt      50.000     50.000       35.000  -                    -  INCOMPLETE
    L-2      0700.txt      70.000    100.000       30.000  HAD            -30.000  FLAGGED
    L-1      0600.txt     100.000    102.000        0.000  -                    -  ok

    4 of 5 landings need attention, 0 files refused.

    """
  expect command("{for_day("boxes")} --tare 2.5", logbook_text)
    == CommandResult { exit_code: 1, stdout }
}

test "all that the scale showed is in doubt if it's no more than the tare" with scenarios {
  logbook_text = "landing,species,live_kg\nL-1,COD,100\nL-2,COD,150\nL-3,COD,100\nL-4,COD,100\n"
  stdout = """
    Day's landings, tolerance 10%, tare 40.000 kg

    Landing  File   Logbook kg  Landed kg  In doubt kg  Worst species  Gap kg  Result
    L-1      a.txt     100.000    100.000      112.000  -                   -  INCOMPLETE
    L-2      b.txt     150.000    100.000       50.000  COD            50.000  FLAGGED
    L-4      d.txt     100.000    100.000       45.000  -                   -  INCOMPLETE
    L-5      e.txt           -     10.000       30.000  -                   -  NO LOGBOOK
    L-3      c.txt     100.000    100.000        0.000  -                   -  ok

    4 of 5 landings need attention, 0 files refused.

    """
  expect command("{for_day("light")} --tare 40", logbook_text)
    == CommandResult { exit_code: 1, stdout }
}

test "a day's logbook may have no rows" with scenarios {
  logbook_text = "landing,species,live_kg\n"
  stdout = """
    Day's landings, tolerance 10%

    Refused files
    File       Landing  Reason
    empty.txt  -        the scale opened no session

    0 of 0 landings need attention, 1 file refused.

    """
  expect command(for_day("empty_file"), logbook_text) == CommandResult { exit_code: 1, stdout }
}

test "a day needs a logbook with a landing column, and a folder" with scenarios {
  (folder, logbook_text, message) = each(
    (
      "testdata/days/ranked",
      "species,live_kg\nCOD,100\n",
      "logbook.csv: the first row has no column named landing",
    ),
    ("missing", "landing,species,live_kg\n", "missing: no such file or folder"),
  )
  expect command("--day {folder}", logbook_text) == refusal(message)
}
