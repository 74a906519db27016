import server/scenarios { CommandResult }
import ./main { command, for_landing, refusal }

// It's within 10% of what settled.txt and mixed.txt land.
const honest_logbook = "species,live_kg\nCOD,1.2\n"

test "a landing within the tolerance exits with 0, even with rejected weighings" with scenarios {
  outcome = command(for_landing("settled.txt"), honest_logbook)
  expect outcome.exit_code == 0 and outcome.stderr == ""
  expect outcome.stdout.ends_with("0 of 2 species flagged, 0 weighings unassigned, 3 rejected.\n")
}

test "a flagged species or an unassigned weighing exits with 1" with scenarios {
  flagged = command(for_landing("settled.txt"), "species,live_kg\nCOD,1\n")
  expect flagged.exit_code == 1
  expect flagged.stdout.ends_with("1 of 2 species flagged, 0 weighings unassigned, 3 rejected.\n")

  unassigned = command(for_landing("settled.txt"), "species,live_kg\n", "species,form,factor\n")
  expect unassigned.exit_code == 1
  expect unassigned.stdout.ends_with("0 of 1 species flagged, 1 weighing unassigned, 3 rejected.\n")
}

test "a weighing isn't settled by one that came before it" with scenarios {
  outcome = command(for_landing("mixed.txt"), honest_logbook)
  expect outcome.exit_code == 1
  expect outcome.stdout.ends_with(
    "0 of 2 species flagged, 0 weighings unassigned, 3 rejected, 1 not weighed again.\n"
  )
}

test "bad input exits with 2, names its file, and gives no report" with scenarios {
  settled = for_landing("settled.txt")
  expect command(settled, none) == refusal("logbook.csv: no such file or folder")
  expect command(settled, honest_logbook, factors_text: honest_logbook)
    == refusal("factors.csv: the first row has no column named form")
  expect command(for_landing("unclosed.txt"), honest_logbook) == refusal(
    "testdata/sessions/unclosed.txt: the session wasn't closed, so weighings may be missing"
  )
  expect command(settled, "species,live_kg\nCOD,9000000000000000\nCOD,9000000000000000\n")
    == refusal("the total weight of COD is too large")
}

test "hauls and forms add up, however the files are spelled and saved" with scenarios {
  stdout = """
    Landing L-1, tolerance 10%

    Species  Weighings  Logbook kg  Landed kg  Gap kg  Allowed kg  Result
    COD              3      57.500     57.657  -0.157       5.765  ok
    HAD              2       0.003      0.004  -0.001       0.000  FLAGGED

    Unassigned weighings
    Line  Species  Form    Product kg  Reason
       8  LIN      gutted       0.500  no factor

    1 of 2 species flagged, 1 weighing unassigned, 0 rejected.

    """
  expect command(
    for_landing("windows_lines.txt"),
    "\u{feff}Live_kg,Haul,Species\r\n30,1,cod\r\n27.5,2, COD \r\n0.003,2,Had\r\n",
    factors_text: "factor,species,form\r\n1.13,cod,Gutted\r\n1.7,COD,headed\r\n1.5,HAD,gutted\r\n",
  ) == CommandResult { exit_code: 1, stdout }
}

test "a tolerance of 100% passes undeclared fish, but not fish that never came ashore"
    with scenarios {
  stdout = """
    Landing L-1, tolerance 100%

    Species  Weighings  Logbook kg  Landed kg   Gap kg  Allowed kg  Result
    BFT              1       0.000     30.000  -30.000      30.000  ok
    COD              1     200.000    100.000  100.000     100.000  ok
    HAD              0       5.000      0.000    5.000       0.000  FLAGGED

    1 of 3 species flagged, 0 weighings unassigned, 0 rejected.

    """
  logbook_text = "species,live_kg\nCOD,200\nHAD,5\n"
  expect command(for_landing("undeclared_tuna.txt"), logbook_text, tolerance: "100")
    == CommandResult { exit_code: 1, stdout }
}

test "a product may have the same factor twice, but not two different ones" with scenarios {
  expect command(
    for_landing("gutted_cod.txt"),
    "species,live_kg\nCOD,117\n",
    factors_text: "species,form,factor\nCOD,gutted,1.17\nCOD,gutted,1.170\ncod,Gutted,1.18\n",
  ) == refusal("factors.csv: line 4: COD gutted already has a different factor")
}

test "a session is refused if it goes on after CLOSE, or its name differs in case" with scenarios {
  (session_file, reason) = each(
    ("tuna_after_close.txt", "line 5: there's more after the session was closed"),
    ("lower_case_name.txt", "line 1: this session is for l-1, not L-1"),
  )
  expect command(for_landing(session_file), "species,live_kg\nCOD,100\n")
    == refusal("testdata/sessions/{session_file}: {reason}")
}

test "fish that was only weighed while unstable doesn't pass" with scenarios {
  stdout = """
    Landing L-1, tolerance 10%

    Species  Weighings  Logbook kg  Landed kg  Gap kg  Allowed kg  Result
    COD              1     100.000    100.000   0.000      10.000  ok

    Rejected weighings
    Line  Species  Form   Product kg  Reason
       3  BFT      whole     300.000  unstable, not weighed again

    0 of 1 species flagged, 0 weighings unassigned, 1 rejected, 1 not weighed again.

    """
  expect command(for_landing("unstable_tuna.txt"), "species,live_kg\nCOD,100\n")
    == CommandResult { exit_code: 1, stdout }
}

test "a rejected weighing passes if it's weighed again, or showed no weight" with scenarios {
  stdout = """
    Landing L-1, tolerance 10%

    Species  Weighings  Logbook kg  Landed kg  Gap kg  Allowed kg  Result
    COD              1     117.000    117.000   0.000      11.700  ok
    HAD              1      50.000     50.000   0.000       5.000  ok

    Rejected weighings
    Line  Species  Form    Product kg  Reason
       2  COD      gutted      98.000  unstable
       3  COD      gutted     101.500  unstable
       6  COD      gutted      -0.350  negative
       7  HAD      whole        0.000  unstable
       8  HAD      whole       -0.020  unstable and negative

    0 of 2 species flagged, 0 weighings unassigned, 5 rejected.

    """
  expect command(for_landing("weighed_again.txt"), "species,live_kg\nCOD,117\nHAD,50\n")
    == CommandResult { exit_code: 0, stdout }
}

test "another trip's rows don't count" with scenarios {
  stdout = """
    Landing L-1, tolerance 10%

    Species  Weighings  Logbook kg  Landed kg   Gap kg  Allowed kg  Result
    COD              1      60.000    100.000  -40.000      10.000  FLAGGED

    1 of 1 species flagged, 0 weighings unassigned, 0 rejected.

    """
  logbook_text = each(
    "landing,species,live_kg\nL-1,COD,60\nL-2,COD,40\n",
    "species,Landing,live_kg\nCOD,L-1,35\nCOD,L-2,40\nHAD,l-1,500\nCOD, L-1 ,25\n",
  )
  expect command(for_landing("whole_cod.txt"), logbook_text)
    == CommandResult { exit_code: 1, stdout }
}

test "a logbook whose landings are under another heading is refused" with scenarios {
  logbook_text = "landing_id,species,live_kg\nL-1,COD,50\nL-2,COD,50\n"
  expect command(for_landing("whole_cod.txt"), logbook_text) == refusal(
    "logbook.csv: the first row has no column named landing, but has one named landing_id"
  )
}

test "every row counts if the landings are under a heading such as trip" with scenarios {
  stdout = """
    Landing L-1, tolerance 10%

    Species  Weighings  Logbook kg  Landed kg  Gap kg  Allowed kg  Result
    COD              1     150.000    100.000  50.000      10.000  FLAGGED

    1 of 1 species flagged, 0 weighings unassigned, 0 rejected.

    """
  expect command(for_landing("whole_cod.txt"), "trip,species,live_kg\nL-1,COD,100\nL-2,COD,50\n")
    == CommandResult { exit_code: 1, stdout }
}

test "a logbook that only has other trips is refused" with scenarios {
  expect command(
    for_landing("third_landing.txt", "L-3"),
    "landing,species,live_kg\nL-1,COD,60\nL-2,COD,40\n",
  ) == refusal("logbook.csv: there's no row for the landing L-3")
}

test "a row that doesn't say which landing it's for is refused" with scenarios {
  expect command(for_landing("whole_cod.txt"), "landing,species,live_kg\nL-1,COD,60\n,COD,40\n")
    == refusal("logbook.csv: line 3: an estimate needs a landing")
}

test "blank rows and blank headings are ignored in either file" with scenarios {
  stdout = """
    Landing L-1, tolerance 10%

    Species  Weighings  Logbook kg  Landed kg  Gap kg  Allowed kg  Result
    COD              1     117.000    117.000   0.000      11.700  ok

    0 of 1 species flagged, 0 weighings unassigned, 0 rejected.

    """
  expect command(
    for_landing("gutted_cod.txt"),
    ",,\nlanding_port,landing,species,live_kg, , \n   \nWick,L-1,COD,117,,\n,\nWick,L-2,COD,50,,\n",
    factors_text: " \nspecies,form,factor\nCOD,gutted,1.17\n,,,,\n",
  ) == CommandResult { exit_code: 0, stdout }
}

test "a blank row still counts in line numbers" with scenarios {
  expect command(for_landing("whole_cod.txt"), ",,\nlanding,species,live_kg\n   \nL-1,COD,lots\n")
    == refusal("logbook.csv: line 4: live_kg must be 0 or more, with at most 3 decimals")
}

test "a species with an unassigned weighing is incomplete, unless it's flagged" with scenarios {
  stdout = """
    Landing L-1, tolerance 10%

    Species  Weighings  Logbook kg  Landed kg  Gap kg  Allowed kg  Result
    COD              1     100.000    100.000   0.000      10.000  INCOMPLETE
    HAD              1      60.000     50.000  10.000       5.000  FLAGGED
    POK              1      30.000     30.000   0.000       3.000  ok

    Unassigned weighings
    Line  Species  Form    Product kg  Reason
       3  COD      headed     300.000  no factor
       5  HAD      headed       7.000  no factor

    1 of 3 species flagged, 2 weighings unassigned, 0 rejected.

    """
  expect command(for_landing("headed.txt"), "species,live_kg\nCOD,100\nHAD,60\nPOK,30\n")
    == CommandResult { exit_code: 1, stdout }
}

test "a species with a weighing that's not weighed again is incomplete" with scenarios {
  stdout = """
    Landing L-1, tolerance 10%

    Species  Weighings  Logbook kg  Landed kg  Gap kg  Allowed kg  Result
    COD              3     137.000    137.000   0.000      13.700  INCOMPLETE

    Unassigned weighings
    Line  Species  Form    Product kg  Reason
       8  LIN      gutted       9.100  no factor

    Rejected weighings
    Line  Species  Form    Product kg  Reason
       3  COD      gutted      40.000  unstable, not weighed again
       5  COD      gutted      41.000  unstable, not weighed again
       7  LIN      gutted       9.000  unstable

    0 of 1 species flagged, 1 weighing unassigned, 3 rejected, 2 not weighed again.

    """
  expect command(for_landing("partly_weighed_again.txt"), "species,live_kg\nCOD,137\n")
    == CommandResult { exit_code: 1, stdout }
}

test "a flagged species with a very long code is in the report" with scenarios {
  stdout = """
    Landing L-1, tolerance 10%

    Species  Weighings  Logbook kg  Landed kg  Gap kg  Allowed kg  Result
    COD              1     100.000    100.000   0.000      10.000  ok
    XXXXXXXXXXXXXXXXXXXXXXXXXXXXXXXXXXXXXXXXXXXXXXXXXXXXXXXXXXXXXXXXX  0  5.000  0.000  5.000  0.000  FLAGGED
    ZZZ              1       2.000      2.000   0.000       0.200  ok

    1 of 3 species flagged, 0 weighings unassigned, 0 rejected.

    """
  expect command(
    for_landing("two_species.txt"),
    "species,live_kg\nZZZ,2\nXXXXXXXXXXXXXXXXXXXXXXXXXXXXXXXXXXXXXXXXXXXXXXXXXXXXXXXXXXXXXXXXX,5\nCOD,100\n",
  ) == CommandResult { exit_code: 1, stdout }
}

test "the tare comes off once for each weighing" with scenarios {
  stdout = """
    Landing L-1, tolerance 10%, tare 3.000 kg

    Species  Weighings  Logbook kg  Landed kg  Gap kg  Allowed kg  Result
    COD              4     100.000    100.000   0.000      10.000  ok

    0 of 1 species flagged, 0 weighings unassigned, 0 rejected.

    """
  expect command("{for_landing("four_boxes.txt")} --tare 3", "species,live_kg\nCOD,100\n")
    == CommandResult { exit_code: 0, stdout }
}

test "the tare comes off before the factor is applied and the result is rounded" with scenarios {
  stdout = """
    Landing L-1, tolerance 10%, tare 2.500 kg

    Species  Weighings  Logbook kg  Landed kg  Gap kg  Allowed kg  Result
    COD              2      64.480     58.618   5.862       5.861  FLAGGED
    HAD              2      55.000     50.000   5.000       5.000  ok

    1 of 2 species flagged, 0 weighings unassigned, 0 rejected.

    """
  expect command(
    "{for_landing("gutted_boxes.txt")} --tare 2.5",
    "species,live_kg\nCOD,64.48\nHAD,55\n",
  ) == CommandResult { exit_code: 1, stdout }
}

test "an unassigned or rejected weighing shows its product weight" with scenarios {
  stdout = """
    Landing L-1, tolerance 10%, tare 2.500 kg

    Species  Weighings  Logbook kg  Landed kg  Gap kg  Allowed kg  Result
    COD              1      35.000     35.100  -0.100       3.510  ok

    Unassigned weighings
    Line  Species  Form    Product kg  Reason
       4  LIN      gutted      12.000  no factor

    Rejected weighings
    Line  Species  Form    Product kg  Reason
       2  COD      gutted      29.400  unstable
       5  POK      whole       40.000  unstable, not weighed again

    0 of 1 species flagged, 1 weighing unassigned, 2 rejected, 1 not weighed again.

    """
  expect command("{for_landing("listed_boxes.txt")} --tare 2.5", "species,live_kg\nCOD,35\n")
    == CommandResult { exit_code: 1, stdout }
}

test "a tare of zero is the same as none" with scenarios {
  stdout = """
    Landing L-1, tolerance 10%

    Species  Weighings  Logbook kg  Landed kg   Gap kg  Allowed kg  Result
    COD              4     100.000    112.000  -12.000      11.200  FLAGGED

    1 of 1 species flagged, 0 weighings unassigned, 0 rejected.

    """
  tare = each("", "--tare 0", "--tare 0.000")
  expect command("{for_landing("four_boxes.txt")} {tare}", "species,live_kg\nCOD,100\n")
    == CommandResult { exit_code: 1, stdout }
}

test "a weighing that's lighter than its box is rejected, and takes nothing off a total"
    with scenarios {
  stdout = """
    Landing L-1, tolerance 10%, tare 3.000 kg

    Species  Weighings  Logbook kg  Landed kg  Gap kg  Allowed kg  Result
    COD              1     100.000    100.000   0.000      10.000  INCOMPLETE

    Rejected weighings
    Line  Species  Form    Product kg  Reason
       3  COD      whole       -0.001  negative, not weighed again
       4  HAD      whole        0.000  unstable, not weighed again
       5  HAD      whole       -2.500  unstable and negative, not weighed again
       6  POK      gutted      -3.000  negative

    0 of 1 species flagged, 0 weighings unassigned, 4 rejected, 3 not weighed again.

    """
  expect command("{for_landing("light_boxes.txt")} --tare 3", "species,live_kg\nCOD,100\n")
    == CommandResult { exit_code: 1, stdout }
}

test "fish that's lighter than the tare doesn't pass" with scenarios {
  stdout = """
    Landing L-1, tolerance 10%, tare 40.000 kg

    Species  Weighings  Logbook kg  Landed kg  Gap kg  Allowed kg  Result
    COD              1     100.000    100.000   0.000      10.000  ok

    Rejected weighings
    Line  Species  Form   Product kg  Reason
       3  BFT      whole      -2.000  negative, not weighed again
       4  BFT      whole      -5.000  negative, not weighed again
       5  BFT      whole      -1.000  negative, not weighed again

    0 of 1 species flagged, 0 weighings unassigned, 3 rejected, 3 not weighed again.

    """
  expect command(
    "{for_landing("unboxed_tuna.txt")} --tare 40",
    "landing,species,live_kg\nL-1,COD,100\n",
  ) == CommandResult { exit_code: 1, stdout }
}

test "a weighing that's no heavier than the tare is only settled if it's unstable" with scenarios {
  stdout = """
    Landing L-1, tolerance 10%, tare 2.500 kg

    Species  Weighings  Logbook kg  Landed kg  Gap kg  Allowed kg  Result
    COD              1      25.000     25.000   0.000       2.500  INCOMPLETE
    HAD              1      25.000     25.000   0.000       2.500  ok
    POK              1      25.000     25.000   0.000       2.500  ok

    Rejected weighings
    Line  Species  Form   Product kg  Reason
       2  COD      whole      -0.001  negative, not weighed again
       4  HAD      whole      -1.300  unstable and negative
       7  POK      whole      -2.500  negative
       8  POK      whole      -2.850  unstable and negative
       9  LIN      whole       0.000  unstable, not weighed again
      10  LBE      whole      -2.499  unstable and negative, not weighed again

    0 of 3 species flagged, 0 weighings unassigned, 6 rejected, 3 not weighed again.

    """
  expect command(
    "{for_landing("around_the_tare.txt")} --tare 2.5",
    "landing,species,live_kg\nL-1,COD,25\nL-1,HAD,25\nL-1,POK,25\n",
  ) == CommandResult { exit_code: 1, stdout }
}

test "a stable weighing of exactly the tare is an empty box" with scenarios {
  stdout = """
    Landing L-1, tolerance 10%, tare 40.000 kg

    Species  Weighings  Logbook kg  Landed kg  Gap kg  Allowed kg  Result
    BFT              1       0.000      0.000   0.000       0.000  ok
    COD              1     100.000    100.000   0.000      10.000  ok

    0 of 2 species flagged, 0 weighings unassigned, 0 rejected.

    """
  arguments = "{for_landing("tuna_as_heavy_as_a_box.txt")} --tare 40"
  expect command(arguments, "species,live_kg\nCOD,100\n") == CommandResult { exit_code: 0, stdout }
}

test "an empty box doesn't settle a full one" with scenarios {
  stdout = """
    Landing L-1, tolerance 10%, tare 3.000 kg

    Species  Weighings  Logbook kg  Landed kg  Gap kg  Allowed kg  Result
    COD              1       0.000      0.000   0.000       0.000  INCOMPLETE

    Rejected weighings
    Line  Species  Form   Product kg  Reason
       2  COD      whole      25.000  unstable, not weighed again
       4  COD      whole      -1.000  negative, not weighed again

    0 of 1 species flagged, 0 weighings unassigned, 2 rejected, 2 not weighed again.

    """
  expect command("{for_landing("empty_box.txt")} --tare 3", "species,live_kg\nCOD,0\n")
    == CommandResult { exit_code: 1, stdout }
}
