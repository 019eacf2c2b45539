import ./samples { in_order, numbers_axis, sensitive_of, values_of, without_limits }

test "a move that reduces the loss is kept, and undoing it is refused" {
  axes = [numbers_axis([1, 2, 50, 51, 52], each(:range, :average))]
  var groups: List<List<Size>> = [[0, 2, 1], [3, 4]]
  expect try_transfer(edit groups, :moves(0, [0, 1, 0]), axes, without_limits(2))
    == Transfer { changed: [0, 1], parents: [] }
  expect groups == [[0, 1], [3, 4, 2]]
  expect try_transfer(edit groups, :moves(1, [1, 1, 0]), axes, without_limits(2)) is none
  expect groups == [[0, 1], [3, 4, 2]]
}

test "a move that makes no difference is refused" {
  axes = [numbers_axis([0, 1, 2, 3, 4], each(:range, :average))]
  var groups: List<List<Size>> = [[0, 1, 2], [3, 4]]
  expect try_transfer(edit groups, :moves(0, [0, 0, 1]), axes, without_limits(2)) is none
}

test "a move that would leave too few rows behind is refused, whatever it would gain" {
  axes = [numbers_axis([1, 1, 50, 50, 50, 50], :range)]
  var groups: List<List<Size>> = [[0, 1, 2], [3, 4, 5]]
  expect try_transfer(edit groups, :moves(0, [0, 0, 1]), axes, without_limits(3)) is none
  expect groups == [[0, 1, 2], [3, 4, 5]]
}

test "a group that reaches twice the minimum is split" {
  axes = [numbers_axis([1, 2, 50, 51, 60, 61], :range)]
  var groups: List<List<Size>> = [[0, 1, 2], [3, 4, 5]]
  expect try_transfer(edit groups, :moves(0, [0, 0, 1]), axes, without_limits(2))
    == Transfer { changed: [0, 1], parents: [1] }
  expect in_order(groups) == [[0, 1], [2, 3], [4, 5]]
}

test "a group is broken up only if that reduces the loss, and is then left empty" {
  var groups: List<List<Size>> = [[0, 1], [2, 3], [4, 5]]
  even = [numbers_axis([0, 1, 2, 3, 4, 5], :range)]
  expect try_transfer(edit groups, :moves(1, [0, 2]), even, without_limits(2)) is none

  clustered = [numbers_axis([0, 1, 2, 60, 61, 62], :range)]
  expect try_transfer(edit groups, :moves(1, [0, 2]), clustered, without_limits(2))
    == Transfer { changed: [1, 0, 2], parents: [] }
  expect groups == [[0, 1, 2], [], [4, 5, 3]]
}

test "a move or an exchange that would break a limit is refused, whatever it would gain" {
  numbers = [1, 2, 50, 51, 52]
  (axes, values) = ([numbers_axis(numbers, :range)], values_of(numbers))
  sensitives = [sensitive_of(each("f.f.f", "ff..."), 67)]
  rules = Rules { min_size: 2, sensitives, values }
  var groups: List<List<Size>> = [[0, 2, 1], [3, 4]]
  is_kept = sensitives[0].secrets[1] is none
  expect (try_transfer(edit groups, :moves(0, [0, 1, 0]), axes, rules) is not none) == is_kept

  groups = [[0, 2], [1, 3, 4]]
  (a, b) = (Seat { group: 0, member: 1 }, Seat { group: 1, member: 0 })
  expect (try_transfer(edit groups, :exchange(a, b), axes, rules) is not none) == is_kept
  expect groups == if is_kept { [[0, 1], [2, 3, 4]] } else { [[0, 2], [1, 3, 4]] }
}

test "a large group is divided once an exchange lets it be" {
  numbers = [0, 1, 2, 3, 4, 50, 51, 52, 53]
  (axes, values) = ([numbers_axis(numbers, :range)], values_of(numbers))
  rules = Rules { min_size: 3, sensitives: [sensitive_of("ff...f...", 50)], values }
  var groups: List<List<Size>> = [[0, 1, 2, 3, 5, 7], [4, 6, 8]]
  (a, b) = (Seat { group: 0, member: 4 }, Seat { group: 1, member: 0 })
  expect try_transfer(edit groups, :exchange(a, b), axes, rules)
    == Transfer { changed: [0, 1], parents: [0] }
  expect in_order(groups) == [[0, 2, 3], [1, 4, 7], [5, 6, 8]]
}
