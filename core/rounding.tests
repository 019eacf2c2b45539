import ./samples { first_rows, sensitive_of }

fn shares(sensitives: [Sensitive]) -> List<(Int, Int)> {
  sensitives.map(sensitive => (sensitive.most, sensitive.per))
}

// So many of a hundred rows have the secret.
fn with_ill(count: Size, percent: Percent) -> Sensitive {
  sensitive_of("f".repeat(count) + ".".repeat(100 - count), percent)
}

test "the roundings come nearer and nearer to the limit, and end with it" {
  expect shares(roundings(with_ill(0, 21)))
    == [(1, 5), (5, 24), (9, 43), (13, 62), (17, 81), (21, 100)]
  expect shares(roundings(with_ill(0, 50))) == [(1, 2)]
  expect shares(roundings(with_ill(0, 100))) == [(1, 1)]
}

test "each limit is rounded by how many of the rows have its own secrets" {
  (sensitives, rows) = ([with_ill(20, 24), with_ill(22, 24)], first_rows(100))
  rules = Rules { min_size: 3, sensitives, values: [] }
  expect shares(simplest_kept(rules, rows, :simplest)) == [(1, 5), (2, 9)]
  expect shares(simplest_kept(rules, rows, :fine)) == [(2, 9), (4, 17)]
  expect shares(simplest_kept(rules, rows, :exact)) == [(6, 25), (6, 25)]
  expect shares(greatest_exceeded(sensitives, rows)) == [(1, 5), (1, 5)]
}

test "a large minimum needs less rounding" {
  (min_size, share) = each((55, (1, 4)), (56, (2, 7)), (100, (3, 10)))
  sensitives = [with_ill(20, 30)]
  rules = Rules { min_size, sensitives, values: [] }
  expect shares(simplest_kept(rules, first_rows(100), :simplest)) == [share]
}
