import ./readings { stable }
import ./scale { ScaleError }
import ./session { Weighed, Weighing }
import ./weights { Grams }

fn cod(live: Grams) -> Estimate { Estimate { species: "COD", live } }

fn complete(accepted: List<Weighing>) -> Contents {
  :complete("L-1", Weighed { accepted, rejected: [] })
}

fn outcome_of(contents: Contents, session_count: Int = 1, estimates: [Estimate] = []) -> Outcome {
  judge(contents, session_count, estimates, factors.parse("species,form,factor\n"), 10)
}

fn row_of(estimates: [Estimate], accepted: List<Weighing>) -> Row {
  with_file("L-1", estimates, "a.txt", outcome_of(complete(accepted), 1, estimates))
}

test "a file is refused for the first reason that applies" {
  error = ScaleError { message: "the scale's reason" }
  too_heavy = complete([stable("COD", "whole", Int.max_value()), stable("COD", "whole", 1)])
  expect outcome_of(:unopened(error), 0) == :refused("the scale's reason")
  expect outcome_of(each(:broken("L-1", error), too_heavy, complete([])), 2)
    == :refused("more than one session for this landing")
  expect outcome_of(:broken("L-1", error)) == :refused("the scale's reason")
  expect outcome_of(too_heavy) == :refused("the total weight of COD is too large")
}

test "a refused landing only shows what it declared" {
  expect row_of([cod(Int.max_value()), cod(1)], [])
    == Row { landing: "L-1", verdict: :refused, declared: i128(Int.max_value()) + 1 }
}

test "all that was declared is in doubt if nothing was weighed" {
  expect without_file("L-1", [cod(5), Estimate { species: "HAD", live: 2 }])
    == Row { landing: "L-1", verdict: :not_weighed, declared: 7, in_doubt: 7 }
}

test "all that crossed the dock is in doubt if there's no logbook row" {
  expect row_of([], [stable("COD", "whole", 100), stable("COD", "headed", 20)]) == Row {
    landing: "L-1",
    verdict: :no_logbook,
    declared: none,
    file: copy "a.txt".bytes,
    landed: 100,
    in_doubt: 120,
  }

  expect row_of([], []).verdict == :no_logbook
  expect row_of([cod(0)], []).verdict == :ok
}

test "a flag comes before an unassigned weighing, and even one of zero grams isn't ok" {
  accepted: List<Weighing> = [stable("COD", "whole", 100), stable("COD", "headed", 0)]
  flagged = row_of([cod(111)], accepted)
  expect flagged.verdict == :flagged and flagged.in_doubt == 11 and flagged.worst?.species == "COD"

  incomplete = row_of([cod(110)], accepted)
  expect incomplete.verdict == :incomplete and incomplete.in_doubt == 0 and incomplete.worst is none

  ok = row_of([cod(110)], [stable("COD", "whole", 100)])
  expect ok.verdict == :ok and ok.in_doubt == 0 and ok.worst is none
}
