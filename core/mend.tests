import random
import ./gather { gather }
import ./samples {
  first_rows, in_order, is_allowed, numbers_axis, random_sensitive, sensitive_of, values_of,
}

fn mended(numbers: [Int], sensitives: [Sensitive], min_size: Size) -> List<List<Size>> {
  axes = [numbers_axis(numbers, :range)]
  groups = gather(first_rows(numbers.size), axes, min_size)
  in_order(mend(groups, axes, Rules { min_size, sensitives, values: values_of(numbers) }))
}

test "a group that's over its limit is mended with the nearest, and the others are left alone" {
  expect mended([0, 1, 10, 11, 15, 17, 40, 41], [sensitive_of("..ff....", 50)], 2)
    == [[0, 1], [2, 4], [3, 5], [6, 7]]
}

test "it takes in as many as it needs" {
  expect mended([0, 1, 2, 3, 4, 5, 40, 41], [sensitive_of("f.......", 17)], 2)
    == [[0, 1, 2, 3, 4, 5], [6, 7]]
}

test "groups of equal rows that keep the limit together lose nothing" {
  expect mended([0, 0, 0, 0, 1, 1], [sensitive_of("ff....", 50)], 2) == [[0, 1, 2, 3], [4, 5]]
}

test "a large crowd lends only the rows that are needed" {
  groups = mended([0, 0] + List.filled(200, 1), [sensitive_of("ff" + ".".repeat(200), 50)], 2)
  expect groups.map(group => group.size) == [2, 2, 198]
}

test "every row ends in one group that keeps the limits" {
  var rng = random.new(each(0..10)), tried = 0
  (min_size, limit_count) = (each(1, 2, 5), each(1, 2))
  while tried < 10 {
    numbers = List.filled_by(rng.below(100), _ => rng.below(60))
    sensitives = List.filled_by(limit_count, _ => random_sensitive(edit rng, numbers.size))
    if not is_allowed(first_rows(numbers.size), sensitives, min_size) { continue }
    tried += 1

    groups = mended(numbers, sensitives, min_size)
    expect groups.flat_map(group => group).sorted() == first_rows(numbers.size)
    expect groups.all(group => is_allowed(group, sensitives, min_size))
  }
}
