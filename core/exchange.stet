// Makes one exchange, if it reduces the loss. Nothing else moves a row between groups.

import ./axis { Axis }
import ./groups { is_reshuffle }

// Losses are compared in whole billionths of a cell, so a series of exchanges has to come to an
// end.
pub type Loss = Int where it >= 0

const units_per_cell = 1e9

// A smaller gain could be just a rounding error.
const least_gain = 10

// Whether an exchange with this estimated gain, in cells, has a chance of being kept.
pub fn is_worth_trying(gain: F64) -> Bool { gain * units_per_cell >= F64(least_gain) }

// The place of one row in a list of groups.
pub data Seat { group: Size, member: Size }

// Returns what a group loses in all the columns.
pub fn group_loss(group: [Size], axes: [Axis]) -> Loss {
  loss = axes.sum(axis => axis.loss(group)) * units_per_cell
  loss.to_int(0, Int.max_value()) else panic("a group loses no more than all of the table's cells")
}

pub spec fn total_loss(groups: [List<Size>], axes: [Axis]) -> Int {
  claim result >= 0

  groups.sum(group => known_loss(group, axes) else 0)
}

// To a proof, this is none for a group that `group_loss` would panic on.
fn known_loss(group: [Size], axes: [Axis]) -> Loss? { group_loss(group, axes) }

// Swaps the rows in two seats if that reduces the loss, and returns whether it did.
pub fn try_exchange(edit groups: List<List<Size>>, a: Seat, b: Seat, axes: [Axis]) -> Bool {
  require a.group != b.group
  claim if result {
    total_loss(groups, axes) < total_loss(old groups, axes)
  } else {
    groups == old groups
  }

  claim is_reshuffle(groups, old groups)

  var first = copy groups[a.group], second = copy groups[b.group]
  before = group_loss(first, axes) + group_loss(second, axes)
  swap(edit first[a.member], edit second[b.member])
  after = group_loss(first, axes) + group_loss(second, axes)
  if before - after < least_gain { return false }

  groups[a.group] = first
  groups[b.group] = second
  true
}
