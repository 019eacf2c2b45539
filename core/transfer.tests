import ./samples { in_order, numbers_axis }

test "a move that reduces the loss is kept, and undoing it is refused" {
  axes = [numbers_axis([1, 2, 50, 51, 52], each(:range, :average))]
  var groups: List<List<Size>> = [[0, 2, 1], [3, 4]]
  expect try_transfer(edit groups, 0, [0, 1, 0], axes, 2)
    == Transfer { changed: [0, 1], parents: [] }
  expect groups == [[0, 1], [3, 4, 2]]
  expect try_transfer(edit groups, 1, [1, 1, 0], axes, 2) is none
  expect groups == [[0, 1], [3, 4, 2]]
}

test "a move that makes no difference is refused" {
  axes = [numbers_axis([0, 1, 2, 3, 4], each(:range, :average))]
  var groups: List<List<Size>> = [[0, 1, 2], [3, 4]]
  expect try_transfer(edit groups, 0, [0, 0, 1], axes, 2) is none
}

test "a move that would leave too few rows behind is refused, whatever it would gain" {
  axes = [numbers_axis([1, 1, 50, 50, 50, 50], :range)]
  var groups: List<List<Size>> = [[0, 1, 2], [3, 4, 5]]
  expect try_transfer(edit groups, 0, [0, 0, 1], axes, 3) is none
  expect groups == [[0, 1, 2], [3, 4, 5]]
}

test "a group that reaches twice the minimum is split" {
  axes = [numbers_axis([1, 2, 50, 51, 60, 61], :range)]
  var groups: List<List<Size>> = [[0, 1, 2], [3, 4, 5]]
  expect try_transfer(edit groups, 0, [0, 0, 1], axes, 2)
    == Transfer { changed: [0, 1], parents: [1] }
  expect in_order(groups) == [[0, 1], [2, 3], [4, 5]]
}

test "a group is broken up only if that reduces the loss, and is then left empty" {
  var groups: List<List<Size>> = [[0, 1], [2, 3], [4, 5]]
  even = [numbers_axis([0, 1, 2, 3, 4, 5], :range)]
  expect try_transfer(edit groups, 1, [0, 2], even, 2) is none

  clustered = [numbers_axis([0, 1, 2, 60, 61, 62], :range)]
  expect try_transfer(edit groups, 1, [0, 2], clustered, 2)
    == Transfer { changed: [1, 0, 2], parents: [] }
  expect groups == [[0, 1, 2], [], [4, 5, 3]]
}
