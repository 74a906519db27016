import server/scenarios
import ./main { command, for_day, for_landing, refusal }

test "ditto marks don't swallow a row of the logbook or of the factors" with scenarios {
  what = each(for_day("all_ok"), for_landing("whole_cod.txt"))
  expect command(what, "landing,species,live_kg,port\nL-1,COD,100,\"\nL-2,COD,900,\"\n")
    == refusal("logbook.csv: line 2: a cell has a line break in it")
  expect command(
    for_landing("whole_cod.txt"),
    "landing,species,live_kg\nL-1,COD,100\n",
    factors_text: "species,form,factor,source\nCOD,gutted,1.17,\"\nCOD,headed,1.7,\"\n",
  ) == refusal("factors.csv: line 2: a cell has a line break in it")
}
