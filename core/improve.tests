import ./samples { Person, axes_of, first_rows, in_order, numbers_axis }

// Deals the rows out in turn, which pays no attention to their values.
fn dealt(row_count: Size, group_count: Size) -> List<List<Size>> {
  List.filled_by(
    group_count,
    group => first_rows(row_count).filter(row => row % group_count == group),
  )
}

fn plain_loss(groups: [List<Size>], axes: [Axis]) -> F64 {
  groups.sum(group => axes.sum(axis => axis.loss(group)))
}

test "exchanges sort out groups that were dealt at random" {
  var groups = dealt(9, 3)
  improve(edit groups, [numbers_axis([1, 2, 3, 51, 52, 53, 101, 102, 103], each(:range, :average))])
  expect in_order(groups) == [[0, 1, 2], [3, 4, 5], [6, 7, 8]]
}

test "two mixed groups find each other among many that lose nothing" {
  values = List.filled(120, 0) + List.filled(120, 9) + [0, 0, 9, 0, 9, 9]
  axes = [numbers_axis(values, :range)]
  var groups = first_rows(values.size).chunks(3).map(chunk => copy chunk)
  improve(edit groups, axes)
  expect plain_loss(groups, axes) == 0.0
}

test "in a small table, no row is lost and no useful exchange is left" (
  drawn: List<Person>,
  extra: Bool,
) {
  people = drawn.first_items(24)
  min_size = 2 + Int(extra)
  if people.size < min_size { return }
  axes = axes_of(people)
  var groups = dealt(people.size, people.size / min_size)
  before = plain_loss(groups, axes)

  improve(edit groups, axes)
  loss = plain_loss(groups, axes)
  expect loss <= before
  expect groups.flat_map(group => group).sorted() == first_rows(people.size)

  for a in 0..people.size {
    for b in 0..a {
      swapped: List<List<Size>> =
        groups.map(group => group.map(row => if row == a { b } else if row == b { a } else { row }))
      expect plain_loss(swapped, axes) > loss - 1e-7
    }
  }
}
