import ./samples { Person, axes_of, first_rows, in_order, numbers_axis }

fn gathered(numbers: [Int], min_size: Size) -> List<List<Size>> {
  in_order(gather(first_rows(numbers.size), [numbers_axis(numbers, :average)], min_size))
}

test "clusters become groups, wherever their rows are" {
  expect gathered([1, 50, 100, 2, 51, 101, 3, 52, 102], 3) == [[0, 3, 6], [1, 4, 7], [2, 5, 8]]
}

test "the outlier chooses its companions first, and the last group takes what's left" {
  expect gathered([1, 2, 3, 4, 100], 2) == [[0, 1, 2], [3, 4]]
  expect gathered([-100, 1, 2, 3, 4], 2) == [[0, 1], [2, 3, 4]]
}

test "too few rows for two groups make one" {
  expect gathered([1, 2, 3, 100, 101], 3) == [[0, 1, 2, 3, 4]]
}

test "every row is in one group" (people: List<Person>) {
  for min_size in 1..=min(people.size, 5) {
    groups = gather(first_rows(people.size), axes_of(people), min_size)
    expect groups.flat_map(group => group).sorted() == first_rows(people.size)
    expect groups.size == people.size / min_size and groups.all(group => group.size >= min_size)
  }
}
