import ./samples { first_rows, limit_of }

test "of several secrets that are over, the excess is the earliest row's" {
  (rows, limit) = (first_rows(6), limit_of(".fgggf", 20))
  expect Census.of(rows, [limit_of("......", 20), limit]).excess()
    == Excess { limit: 1, secret: 'f' }
  expect limit.first_past_cap(rows) == 'g'
}

test "a group has no excess once it has grown enough" {
  limits = [limit_of("ff..", 50)]
  var census = Census.of([0, 1, 2], limits)
  expect census.excess() is not none
  census.add(3)
  expect census.excess() is none
}
