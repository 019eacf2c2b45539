// Measures what groups lose in all the chosen columns, which is what the search tries to reduce.

import ./axis { Axis, can_mix, cells_lost }

// Losses are compared in whole billionths of a cell, so a series of changes has to come to an end.
pub type Loss = Int where 0 <= it <= most_loss

// This leaves room to add two groups' losses. It's over four billion cells.
const most_loss = Int.max_value() / 2

const units_per_cell = 1e9

// A smaller gain could be just a rounding error.
pub const least_gain = 10

// Whether a change with this estimated gain, in cells, has a chance of being kept.
pub fn is_worth_trying(gain: F64) -> Bool { gain * units_per_cell >= F64(least_gain) }

// Returns what a group loses in all the columns.
pub fn group_loss(group: [Size], axes: [Axis]) -> Loss {
  proved require can_mix(group, axes)
  claim never panics except [group_loss]
  claim loss_of(group, axes) == result

  known_loss(group, axes) else panic("a group loses no more than all of the table's cells")
}

// This is none if the floats add up to something that isn't a Loss.
fn known_loss(group: [Size], axes: [Axis]) -> Loss? {
  proved require can_mix(group, axes)
  claim never panics
  claim terminates

  if group.is_empty() { return 0 }
  (cells_lost(group, axes) * units_per_cell).to_int(0, most_loss)
}

// Returns what the groups lose in all.
pub fn combined_loss(groups: [List<Size>], axes: [Axis]) -> i128 {
  proved require every group in groups { can_mix(group, axes) }
  claim never panics except [group_loss]
  claim total_loss(groups, axes) == result and 0 <= result <= groups.size * Int.max_value()

  var total: i128 = 0
  for at, group in groups {
    invariant total_loss(groups[..at], axes) == total and 0 <= total <= at * Int.max_value()

    total += group_loss(group, axes)
  }

  total
}

// A group's loss, or none if it can't be worked out.
pub spec fn loss_of(group: [Size], axes: [Axis]) -> Int? {
  claim if result is some(loss) { loss >= 0 }

  if not (group.size <= Size.max_items()
      and axes.size <= Size.max_items()
      and can_mix(group, axes)) {
    return none
  }

  try known_loss(group, axes)
}

// What the groups lose in all, or none if some group's loss can't be worked out.
pub spec fn total_loss(groups: [List<Size>], axes: [Axis]) -> Int? {
  claim if result is some(loss) { loss >= 0 }

  if any group in groups { loss_of(group, axes) is none } { return none }
  groups.sum(group => loss_of(group, axes) else 0)
}

// Whether both losses can be worked out, and `now` has the smaller.
pub spec fn loses_less(now: [List<Size>], before: [List<Size>], axes: [Axis]) -> Bool {
  total_loss(now, axes) is some(less) and total_loss(before, axes) is some(more) and less < more
}

// Whether both losses can be worked out, and `now` doesn't have the greater.
pub spec fn loses_no_more(now: [List<Size>], before: [List<Size>], axes: [Axis]) -> Bool {
  total_loss(now, axes) is some(ours)
    and total_loss(before, axes) is some(theirs)
    and ours <= theirs
}
