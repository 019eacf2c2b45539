import ./samples { numbers_axis }

const first_of_one = Seat { group: 0, member: 0 }
const first_of_other = Seat { group: 1, member: 0 }

test "an exchange that reduces the loss is kept, and undoing it is refused" {
  axes = [numbers_axis([1, 2, 50, 51], each(:range, :average))]
  var groups: List<List<Size>> = [[2, 1], [0, 3]]
  expect try_exchange(edit groups, first_of_one, first_of_other, axes)
  expect groups == [[0, 1], [2, 3]]
  expect not try_exchange(edit groups, first_of_one, first_of_other, axes)
  expect groups == [[0, 1], [2, 3]]
}

test "an exchange that makes no difference is refused, however the losses are rounded" {
  // Both ways of pairing these have widths that add up to 10 elevenths.
  axes = [numbers_axis([0, 1, 3, 8, 11], :range)]
  var groups: List<List<Size>> = each([[0, 2], [1, 3]], [[1, 2], [0, 3]])
  expect not try_exchange(edit groups, first_of_one, first_of_other, axes)
}

test "an exchange is refused if it gains less than a hundred-millionth of a cell" {
  // Each of four cells gains gap / 10^10.
  (gap, is_kept) = each((20, false), (30, true))
  axes = [numbers_axis([5_000_000_000 + gap, 0, 5_000_000_000, 10_000_000_000], :range)]
  var groups: List<List<Size>> = [[0, 1], [2, 3]]
  expect try_exchange(edit groups, first_of_one, first_of_other, axes) == is_kept
}

test "a gain in one column has to outweigh the loss in another" {
  groups: List<List<Size>> = [[0, 1], [2, 3]]
  gaining = numbers_axis([10, 0, 2, 10], :range)  // The widths go from 1.8 to 0.2.

  var mild = copy groups
  expect try_exchange(edit mild, first_of_one, first_of_other, [
    gaining,
    numbers_axis([4, 0, 6, 10], :range),
  ])

  var severe = copy groups
  expect not try_exchange(edit severe, first_of_one, first_of_other, [
    gaining,
    numbers_axis([0, 0, 9, 9], :range),
  ])
}
