// These tests call the real Rust library.
import ./readings { stable, unstable }

fn weigh_mixed(landing: Str = "L-1", tare: Tare = 0) -> Weighed {
  weigh_landing(grants.readable("testdata/sessions/mixed.txt"), landing, tare)
}

test "unstable and negative weighings are rejected, and the session goes on" {
  weighed = weigh_mixed()
  expect weighed.accepted
    == [stable("COD", "gutted", 1000, line: 2), stable("HAD", "whole", 0, line: 5)]
  expect weighed.rejected == [
    unstable("COD", "gutted", 990, line: 3),
    stable("HAD", "whole", -1, line: 6),
    unstable("POK", "headed", -5, line: 7),
  ]
}

test "the tare comes off every weighing, and one that's lighter than its box is rejected" {
  weighed = weigh_mixed(tare: 0.25)
  expect weighed.accepted.map(reading => (reading.line, reading.product_grams)) == [(2, 750)]
  expect weighed.rejected.map(reading => (reading.line, reading.product_grams))
    == [(3, 740), (5, -250), (6, -251), (7, -255)]
}

test "an empty box is accepted, and a gram less isn't" {
  expect weigh_mixed(tare: 1).accepted.map(reading => reading.product_grams) == [0]
  expect weigh_mixed(tare: 1.001).accepted == []
}

test "the largest tare comes off the lowest weight exactly" {
  lowest = Int.min_value()
  shown = ScaleReading {
    line: 2,
    species: "COD",
    form: "whole",
    shown_grams: lowest,
    is_stable: true,
  }

  Scale.next.answer_next(:ok(:rejected(shown)))
  Scale.next.answer_next(:ok(:closed))
  expect weigh_mixed(tare: 9223372036854775.807).rejected[0].product_grams
    == i128(lowest) - Int.max_value()
}

test "two boxes that weigh the same are both kept" {
  shown = ScaleReading {
    line: 2,
    species: "COD",
    form: "gutted",
    shown_grams: 25_000,
    is_stable: true,
  }

  Scale.next.answer_next(:ok(:accepted(shown)))
  Scale.next.answer_next(:ok(:accepted(shown)))
  Scale.next.answer_next(:ok(:closed))

  box = stable("COD", "gutted", 25_000, line: 2)
  expect weigh_mixed() == Weighed { accepted: [box, box], rejected: [] }
}

test "a session may have no weighings" {
  expect weigh_landing(grants.readable("testdata/sessions/empty.txt"), "L-1", 0)
    == Weighed { accepted: [], rejected: [] }
}

test "another landing's session is refused" {
  expect weigh_mixed("L-2") fails ScaleError { message: "line 1: this session is for L-1, not L-2" }
}

test "a session that would lose weighings is refused" {
  expect weigh_landing(
    grants.readable("testdata/sessions/unclosed.txt"),
    "L-1",
    0,
  ) fails ScaleError { message: "the session wasn't closed, so weighings may be missing" }

  expect weigh_landing(
    grants.readable("testdata/sessions/after_close.txt"),
    "L-1",
    0,
  ) fails ScaleError { message: "line 4: there's more after the session was closed" }
  expect weigh_landing(
    grants.readable("testdata/sessions/wrong_unit.txt"),
    "L-1",
    0,
  ) fails ScaleError {
    message: "line 2: expected CLOSE, or a weighing such as ST COD gutted 412350 g",
  }
}

test "an answer that can't be trusted gives no result" {
  Scale.next.answer_next(:malformed)
  expect weigh_mixed() fails ScaleError {
    message: "the scale's library gave an answer that can't be trusted",
  }
}

test "a scale that stops answering gives no result" {
  Scale.next.answer_next(each(:timed_out, :canceled))
  expect weigh_mixed() fails ScaleError { message: "the scale didn't answer" }
}

test "a session that isn't known to be open gives no result" {
  Scale.open.answer_next(each(:malformed, :timed_out, :canceled))
  expect weigh_mixed() fails ScaleError { .. }
  expect Scale.next never called
}

fn weigh_named(name: Str, tare: Tare = 0) -> Contents {
  weigh_entry(grants.readable("testdata/sessions"), name, tare)
}

test "an entry in a folder gives its landing, and the same weighings" {
  expect weigh_named("mixed.txt") == :complete("L-1", weigh_mixed())
  expect weigh_named("mixed.txt", 0.25) == :complete("L-1", weigh_mixed(tare: 0.25))
  expect weigh_named("third_landing.txt") is :complete("L-3", _)
}

test "an entry that's refused after its OPEN line still belongs to that landing" {
  expect weigh_named("unclosed.txt") == :broken("L-1", ScaleError {
    message: "the session wasn't closed, so weighings may be missing",
  })
}

test "an entry that can't be opened belongs to no landing" {
  expect weigh_entry(grants.readable("testdata"), "sessions", 0)
    == :unopened(ScaleError { message: "not a plain file" })
  expect weigh_named("gone.txt") is :unopened(error) and error.message.starts_with("No such file")

  Scale.open_in.answer_next(each(:malformed, :timed_out, :canceled))
  expect weigh_named("mixed.txt") is :unopened(_)
  expect Scale.next never called
}
