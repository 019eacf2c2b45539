import ./neighbors { neighboring_pairs }
import ./samples {
  Person, axes_of, first_rows, in_order, numbers_axis, plain_loss, scattered_axes, threes,
}

// Deals the rows out in turn, which pays no attention to their values.
fn dealt(row_count: Size, group_count: Size) -> List<List<Size>> {
  List.filled_by(
    group_count,
    group => first_rows(row_count).filter(row => row % group_count == group),
  )
}

fn exchange_all(edit groups: List<List<Size>>, axes: [Axis]) {
  pairs = neighboring_pairs(groups, axes)
  improve(edit groups, pairs, axes)
}

test "exchanges sort out groups that were dealt at random" {
  var groups = dealt(9, 3)
  exchange_all(edit groups, [
    numbers_axis([1, 2, 3, 51, 52, 53, 101, 102, 103], each(:range, :average)),
  ])
  expect in_order(groups) == [[0, 1, 2], [3, 4, 5], [6, 7, 8]]
}

test "two mixed groups find each other among many that lose nothing" {
  values = List.filled(120, 0) + List.filled(120, 9) + [0, 0, 9, 0, 9, 9]
  axes = [numbers_axis(values, :range)]
  var groups = threes(values.size)
  exchange_all(edit groups, axes)
  expect plain_loss(groups, axes) == 0.0
}

test "in a small table, no row is lost and no useful exchange is left" (
  drawn: List<Person>,
  extra: Bool,
) {
  people = drawn.first_items(24)
  min_size = 2 + Int(extra)
  if people.size < min_size { return }
  axes = axes_of(people)
  var groups = dealt(people.size, people.size / min_size)
  before = plain_loss(groups, axes)

  exchange_all(edit groups, axes)
  loss = plain_loss(groups, axes)
  expect loss <= before
  expect groups.flat_map(group => group).sorted() == first_rows(people.size)

  for a in 0..people.size {
    for b in 0..a {
      swapped: List<List<Size>> =
        groups.map(group => group.map(row => if row == a { b } else if row == b { a } else { row }))
      expect plain_loss(swapped, axes) > loss - 1e-7
    }
  }
}

test "in a large table, no useful exchange is left between groups that began as neighbors" {
  axes = scattered_axes(each(0..4))
  var groups = threes(180)
  pairs = neighboring_pairs(groups, axes)
  improve(edit groups, pairs, axes)

  for (a, b) in pairs {
    loss = plain_loss([groups[a], groups[b]], axes)
    for seats in 0..9 {
      var ours = copy groups[a], theirs = copy groups[b]
      swap(edit ours[seats / 3], edit theirs[seats % 3])
      expect plain_loss([ours, theirs], axes) > loss - 1e-7
    }
  }
}

test "an exchange has to gain a hundred-millionth of a cell" {
  // The exchange takes `gap` off both groups' widths, so each of four cells gains gap / 10^10.
  (gap, is_made) = each((20, false), (30, true))
  axes = [numbers_axis([0, 5_000_000_000 + gap, 5_000_000_000, 10_000_000_000], :range)]
  var groups: List<List<Size>> = [[0, 1], [2, 3]]
  exchange_all(edit groups, axes)
  expect in_order(groups) == if is_made { [[0, 2], [1, 3]] } else { [[0, 1], [2, 3]] }
}
