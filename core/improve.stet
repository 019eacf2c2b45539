// Improves groups by exchanges, until no exchange between two neighboring groups would help.

import ./axis { Axis, can_mix_groups }
import ./estimate { Side }
import ./exchange { Seat, try_exchange }
import ./groups { is_grouped, is_reshuffle }
import ./loss { group_loss, is_worth_trying, loses_less, total_loss }
import ./neighbors { are_pairs, can_compare }

pub fn improve(edit groups: List<List<Size>>, pairs: Set<(Size, Size)>, axes: [Axis]) {
  proved require can_compare(groups, axes) and are_pairs(pairs, groups.size)
  proved require total_loss(groups, axes) is not none
  claim never panics except [group_loss]
  claim is_reshuffle(groups, old groups) and can_compare(groups, axes)
  claim total_loss(groups, axes) is not none
  claim groups == old groups or loses_less(groups, old groups, axes)

  var sides = groups.map(group => Side.of(group, axes))

  // A pair is only worth another look if one of its groups changed in the last pass.
  var is_fresh = List.filled(groups.size, true)
  loop {
    decreases total_loss(groups, axes) else 0

    invariant is_reshuffle(groups, old groups)
      and can_compare(groups, axes)
      and are_described(groups, sides, axes)
      and is_fresh.size == groups.size

    spec before = groups
    var changed = List.filled(groups.size, false), has_improved = false
    for (a, b) in pairs {
      invariant if has_improved { loses_less(groups, before, axes) } else { groups == before }

      if (is_fresh[a] or is_fresh[b]) and improve_pair(edit groups, edit sides, a, b, axes) {
        (changed[a], changed[b], has_improved) = (true, true, true)
      }
    }

    if not has_improved { return }
    is_fresh = changed
  }
}

// Offers each member of group `a` its best exchange with `b`, and returns whether any was made.
pub fn improve_pair(
  edit groups: List<List<Size>>,
  edit sides: List<Side>,
  a: Size,
  b: Size,
  axes: [Axis],
) -> Bool {
  from axes

  proved require total_loss(groups, axes) is not none and can_mix_groups(groups, axes)
  proved require a != b and has_rows(groups, a) and has_rows(groups, b)
  proved require are_described(groups, sides, axes)
  claim never panics except [group_loss]
  claim is_reshuffle(groups, old groups) and can_mix_groups(groups, axes)
  claim are_described(groups, sides, axes)
  claim if result { loses_less(groups, old groups, axes) } else { groups == old groups }

  proof sides_can_meet(sides[a], sides[b], groups, a, b, axes)
  if not sides[a].is_within_reach(sides[b]) { return false }

  // Making every member an offer would take the square of the groups' size, in every pass.
  var ceilings = sides[a].ceilings(sides[b]), has_improved = false
  for member in 0..groups[a].size {
    invariant is_reshuffle(groups, old groups) and can_mix_groups(groups, axes)
    invariant are_described(groups, sides, axes)
    invariant sides[a].can_meet(sides[b]) and ceilings.size == groups[a].size

    if not is_worth_trying(ceilings[member]) { continue }
    offer = sides[a].best_offer(member, sides[b])
    if not is_worth_trying(offer.gain) { continue }
    partner = Seat { group: b, member: offer.member }
    if try_exchange(edit groups, Seat { group: a, member }, partner, axes) {
      (sides[a], sides[b]) = (Side.of(groups[a], axes), Side.of(groups[b], axes))
      proof sides_can_meet(sides[a], sides[b], groups, a, b, axes)
      ceilings = sides[a].ceilings(sides[b])
      has_improved = true
    }
  }

  has_improved
}

pub spec fn has_rows(groups: [List<Size>], at: Size) -> Bool {
  at < groups.size and not groups[at].is_empty()
}

// Whether each group's side is up to date, unless the group has been broken up.
pub spec fn are_described(groups: [List<Size>], sides: [Side], axes: [Axis]) -> Bool {
  sides.size == groups.size
    and every at, group in groups { group.is_empty() or sides[at].describes(group, axes) }
}

pub proof fn sides_can_meet(
  ours: Side,
  theirs: Side,
  groups: [List<Size>],
  a: Size,
  b: Size,
  axes: [Axis],
) {
  require has_rows(groups, a), has_rows(groups, b), can_mix_groups(groups, axes)
  require ours.describes(groups[a], axes), theirs.describes(groups[b], axes)
  claim ours.can_meet(theirs)

  prove is_grouped(groups[a][0], groups) and is_grouped(groups[b][0], groups)
}
