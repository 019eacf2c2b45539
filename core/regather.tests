import random
import ./gather { gather }
import ./samples { first_rows, numbers_axis, values_of }

// Returns the numbers in each group.
fn regathered(numbers: [Int], min_size: Size) -> List<List<Int>>? {
  axes = [numbers_axis(numbers, :range)]
  rules = Rules { min_size, sensitives: [], values: values_of(numbers) }
  groups = try gather_around_crowds(gather(first_rows(numbers.size), axes, min_size), axes, rules)
  groups.map(group => group.map(row => numbers[row]).sorted()).sorted()
}

test "nothing is formed again unless a row that's in a crowd has been blurred" {
  expect regathered(each([1, 2, 3, 4, 5, 6], [1, 2, 3, 50, 50, 50]), 3) is none
}

test "a row that stands out borrows from several crowds, if they're near enough" {
  expect regathered([0, 100, 100, 100, 100, 101, 101, 101, 101], 3)
    == [[0, 100, 101], [100, 100, 100], [101, 101, 101]]
}

test "it joins a crowd if that loses less, or there aren't enough rows to spare" {
  far = List.filled(each(3, 4), 50)
  expect regathered([0, 1, 1, 1, 1] + far, 3) == [[0, 1, 1, 1, 1], far]
}

test "every row ends in one group, which is large enough and too small to make two" {
  var rng = random.new(each(0..50))
  min_size = each(2, 3, 7)
  numbers = List.filled_by(rng.between(min_size, 150), _ => rng.below(1 + rng.below(30)))
  groups = regathered(numbers, min_size) else return
  expect groups.flat_map(group => group).sorted() == numbers.sorted()
  expect groups.all(group => min_size <= group.size < 2 * min_size)
}
