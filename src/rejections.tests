import ./readings

fn unstable(line: Int, grams: Int = 1) -> Reading {
  readings.unstable("COD", "gutted", grams, line)
}

fn stable(line: Int, species: Text = "COD", form: Text = "gutted", grams: Int = 1) -> Weighing {
  readings.stable(species, form, grams, line)
}

fn settled(rejected: [Reading], accepted: [Weighing]) -> List<Bool> {
  mark(rejected, accepted).map(rejection => rejection.is_settled)
}

test "one weighing settles all those before it, and none after it" {
  expect settled([unstable(3), unstable(4), unstable(6)], [stable(2), stable(5)])
    == [true, true, false]
}

test "another species, another form or an empty scale settles nothing" {
  later = each(stable(3, species: "HAD"), stable(3, form: "whole"), stable(3, grams: 0))
  expect settled([unstable(2)], [later]) == [false]
}

test "a weight of zero doesn't undo the weighing before it" {
  expect settled([unstable(2)], [stable(3), stable(4, grams: 0)]) == [true]
}

test "only a weight of more than zero has to be weighed again" {
  expect settled([unstable(2, -1), unstable(3, 0), unstable(4, 1)], []) == [true, true, false]
}

test "one that's no heavier than its box is settled like any other, unless it's stable" {
  light = Reading { ..unstable(2), product_grams: each(-39, 0) }
  expect settled([light], []) == [false]
  expect settled([light], [stable(3)]) == [true]
  expect settled([Reading { ..light, product_grams: -39, is_stable: true }], [stable(3)]) == [false]
}
