import ./samples { first_rows, sensitive_of }

test "of several secrets that are over, the excess is the earliest row's" {
  (rows, sensitive) = (first_rows(6), sensitive_of(".fgggf", 20))
  expect Census.of(rows, [sensitive_of("......", 20), sensitive]).excess()
    == Excess { sensitive_index: 1, secret: 'f' }
  expect sensitive.first_past_cap(rows) == 'g'
}

test "a group has no excess once it has grown enough" {
  sensitives = [sensitive_of("ff..", 50)]
  var census = Census.of([0, 1, 2], sensitives)
  expect census.excess() is not none
  census.add(3)
  expect census.excess() is none
}
