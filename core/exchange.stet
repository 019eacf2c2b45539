// Makes one exchange, if it reduces the loss.

import ./axis { Axis, can_mix_groups }
import ./groups { is_reshuffle }
import ./loss { group_loss, least_gain, loses_less, total_loss }

// The place of one row in a list of groups.
pub data Seat { group: Size, member: Size }

pub spec fn Seat.is_in(self, groups: [List<Size>]) -> Bool {
  @group < groups.size and @member < groups[@group].size
}

// Swaps the rows in two seats if that reduces the loss, and returns whether it did.
pub fn try_exchange(edit groups: List<List<Size>>, a: Seat, b: Seat, axes: [Axis]) -> Bool {
  require a.group != b.group
  proved require total_loss(groups, axes) is not none
  proved require a.is_in(groups) and b.is_in(groups) and can_mix_groups(groups, axes)
  claim never panics except [group_loss]
  claim if result { loses_less(groups, old groups, axes) } else { groups == old groups }

  claim is_reshuffle(groups, old groups)

  var first = copy groups[a.group], second = copy groups[b.group]
  before = group_loss(first, axes) + group_loss(second, axes)
  swap(edit first[a.member], edit second[b.member])
  after = group_loss(first, axes) + group_loss(second, axes)
  if before - after < least_gain { return false }

  groups[a.group] = first
  groups[b.group] = second
  true
}
