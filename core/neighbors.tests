import ./samples { first_rows, plain_loss, scattered_axes, threes }

// Returns the row that's nearest to the group's mean.
fn plain_center(group: [Size], axes: [Axis]) -> Size {
  central = group.min_by(row => axes.sum(axis => {
    :spread(scores) = axis else panic("the columns are averaged")
    (scores[row] - group.sum(other => scores[other]) / F64(group.size)).powi(2)
  }))

  central else panic("a group has rows")
}

fn plain_pairs(among: [Size], groups: [List<Size>], axes: [Axis]) -> Set<(Size, Size)> {
  centers = groups.map(group => plain_center(group, axes))
  var pairs = Set<(Size, Size)>()
  for group in among {
    others = among
      .filter(other => other != group)
      .sorted_by(other => plain_loss([[centers[group], centers[other]]], axes))
    for other in others[..16] { pairs.add((min(group, other), max(group, other))) }
  }

  pairs
}

test "a group meets its 16 nearest, and one that loses something also meets the 16 nearest such" {
  axes = scattered_axes(each(0..4))
  groups = threes(180)
  lossy = first_rows(60).filter(group => group % 3 != 0)
  expect neighboring_pairs(groups, axes)
    == plain_pairs(first_rows(60), groups, axes).union(plain_pairs(lossy, groups, axes))
}
