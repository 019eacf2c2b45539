// Improves groups by exchanges, until no exchange between two neighboring groups would help.

import ./axis { Axis }
import ./estimate { Side }
import ./exchange { are_described, exchange_freely }
import ./groups { is_reshuffle }
import ./loss { group_loss, loses_less, total_loss }
import ./neighbors { are_pairs, can_compare }

pub fn improve(edit groups: List<List<Size>>, pairs: Set<(Size, Size)>, axes: [Axis]) {
  proved require can_compare(groups, axes) and are_pairs(pairs, groups.size)
  proved require total_loss(groups, axes) is not none
  claim never panics except [group_loss]
  claim is_reshuffle(groups, old groups) and can_compare(groups, axes)
  claim total_loss(groups, axes) is not none
  claim groups == old groups or loses_less(groups, old groups, axes)

  var sides = groups.map(group => Side.of(group, axes))

  // A pair is only worth another look if one of its groups changed in the last pass.
  var is_fresh = List.filled(groups.size, true)
  loop {
    decreases total_loss(groups, axes) else 0

    invariant is_reshuffle(groups, old groups)
      and can_compare(groups, axes)
      and are_described(groups, sides, axes)
      and is_fresh.size == groups.size

    spec before = groups
    var changed = List.filled(groups.size, false), has_improved = false
    for (a, b) in pairs {
      invariant if has_improved { loses_less(groups, before, axes) } else { groups == before }

      if (is_fresh[a] or is_fresh[b]) and exchange_freely(edit groups, edit sides, a, b, axes) {
        (changed[a], changed[b], has_improved) = (true, true, true)
      }
    }

    if not has_improved { return }
    is_fresh = changed
  }
}
