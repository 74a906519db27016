import ./readings { stable }
import ./scale { ScaleError }
import ./session { Weighed }
import ./weights { Grams }

fn whole_cod(name: Str, landing: Text, grams: Grams) -> SessionFile {
  SessionFile {
    name: name.bytes,
    contents: :complete(landing, Weighed {
      accepted: [stable("COD", "whole", grams)],
      rejected: [],
    }),
  }
}

fn broken(name: Str, landing: Text) -> SessionFile {
  SessionFile { name: name.bytes, contents: :broken(landing, ScaleError { message: "broken" }) }
}

fn unopened(name: Str) -> SessionFile {
  SessionFile { name: name.bytes, contents: :unopened(ScaleError { message: "unopened" }) }
}

fn day_of(files: [SessionFile], logbook_rows: Str) -> Day {
  declared = logbook.parse_day("landing,species,live_kg\n{logbook_rows}")
  rank(files, declared, factors.parse("species,form,factor\n"), 10)
}

test "refused rows come first, ok ones last, and the rest go by weight and then by name" {
  day = day_of(
    [
      whole_cod("1", "A", 1000),
      whole_cod("2", "c", 2000),
      whole_cod("3", "E", 4000),
      broken("4", "Z"),
      broken("5", "Y"),
    ],
    "A,COD,1\nB,COD,0\nD-9,COD,2\nD-10,COD,2\nE,COD,1\nZ,COD,9\n",
  )
  expect day.rows.map(row => "{row.landing} {row.verdict.label}") == [
    "Y REFUSED",
    "Z REFUSED",
    "E FLAGGED",
    "D-10 NOT WEIGHED",
    "D-9 NOT WEIGHED",
    "c NO LOGBOOK",
    "B NOT WEIGHED",
    "A ok",
  ]
}

test "every file of a landing that has several is refused, and the landing has one row" {
  day = day_of([whole_cod("b", "L-1", 5), unopened("c"), broken("B", "L-1"), unopened("a")], "")
  expect day.rows == [Row { landing: "L-1", verdict: :refused, declared: none }]
  expect day.refusals == [
    Refusal { file: "B", landing: "L-1", reason: "more than one session for this landing" },
    Refusal { file: "a", landing: none, reason: "unopened" },
    Refusal { file: "b", landing: "L-1", reason: "more than one session for this landing" },
    Refusal { file: "c", landing: none, reason: "unopened" },
  ]
}

test "a day needs attention unless every row is ok and no file is refused" {
  expect not day_of([], "").needs_attention()
  expect not day_of([whole_cod("a", "L-1", 1000)], "L-1,COD,1\n").needs_attention()
  expect day_of([], "L-1,COD,0\n").needs_attention()
  expect day_of([unopened("a")], "").needs_attention()
}
