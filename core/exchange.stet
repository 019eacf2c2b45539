// Exchanges a row of one group for a row of another, if that reduces the loss.
//
// `exchange_freely` does that where limits don't count, and `Regrouping.exchange_within_limits`
// where they do. Both skip the members whose ceilings are too low, take the `Offer` that's
// estimated to gain most, and measure the `exchanged` groups before keeping them. They differ for
// two reasons:
// - Under limits, only some partners are allowed, and an exchange may let a large group be divided.
//   So it's made by `try_transfer`, which checks the limits and may add groups. A free exchange
//   changes no group's size, which `improve` relies on.
// - A free exchange needs no permits, no list of partners and no draft of a transfer, so it's
//   quicker without them.

import ./axis { Axis, can_mix_groups }
import ./estimate { Side }
import ./groups { is_grouped, is_reshuffle }
import ./loss { group_loss, is_worth_trying, least_gain, loses_less, total_loss }

// The place of one row in a list of groups.
pub data Seat { group: Size, member: Size }

pub spec fn Seat.is_in(self, groups: [List<Size>]) -> Bool {
  @group < groups.size and @member < groups[@group].size
}

// Returns the two seats' groups as they would be with those rows swapped.
pub fn exchanged(groups: [List<Size>], a: Seat, b: Seat) -> (List<Size>, List<Size>) {
  proved require a.is_in(groups) and b.is_in(groups)
  claim never panics
  claim result.0 == groups[a.group].with_item_at(a.member, groups[b.group][b.member])
  claim result.1 == groups[b.group].with_item_at(b.member, groups[a.group][a.member])

  var first = copy groups[a.group], second = copy groups[b.group]
  swap(edit first[a.member], edit second[b.member])
  (first, second)
}

// Offers each member of group `a` its best exchange with `b`, and returns whether any was made.
pub fn exchange_freely(
  edit groups: List<List<Size>>,
  edit sides: List<Side>,
  a: Size,
  b: Size,
  axes: [Axis],
) -> Bool {
  from axes

  proved require total_loss(groups, axes) is not none and can_mix_groups(groups, axes)
  proved require a != b and has_rows(groups, a) and has_rows(groups, b)
  proved require are_described(groups, sides, axes)
  claim never panics except [group_loss]
  claim is_reshuffle(groups, old groups) and can_mix_groups(groups, axes)
  claim are_described(groups, sides, axes)
  claim if result { loses_less(groups, old groups, axes) } else { groups == old groups }

  proof sides_can_meet(sides[a], sides[b], groups, a, b, axes)
  if not sides[a].is_within_reach(sides[b]) { return false }

  // Making every member an offer would take the square of the groups' size, in every pass.
  var ceilings = sides[a].ceilings(sides[b]), has_improved = false
  for member in 0..groups[a].size {
    invariant is_reshuffle(groups, old groups) and can_mix_groups(groups, axes)
    invariant are_described(groups, sides, axes)
    invariant sides[a].can_meet(sides[b]) and ceilings.size == groups[a].size

    if not is_worth_trying(ceilings[member]) { continue }
    offer = sides[a].best_offer(member, sides[b])
    if not is_worth_trying(offer.gain) { continue }
    partner = Seat { group: b, member: offer.member }
    if try_exchange(edit groups, Seat { group: a, member }, partner, axes) {
      (sides[a], sides[b]) = (Side.of(groups[a], axes), Side.of(groups[b], axes))
      proof sides_can_meet(sides[a], sides[b], groups, a, b, axes)
      ceilings = sides[a].ceilings(sides[b])
      has_improved = true
    }
  }

  has_improved
}

// Swaps the rows in two seats if that reduces the loss, and returns whether it did.
fn try_exchange(edit groups: List<List<Size>>, a: Seat, b: Seat, axes: [Axis]) -> Bool {
  require a.group != b.group
  proved require total_loss(groups, axes) is not none
  proved require a.is_in(groups) and b.is_in(groups) and can_mix_groups(groups, axes)
  claim never panics except [group_loss]
  claim if result { loses_less(groups, old groups, axes) } else { groups == old groups }
  claim is_reshuffle(groups, old groups)

  before = group_loss(groups[a.group], axes) + group_loss(groups[b.group], axes)
  (first, second) = exchanged(groups, a, b)
  after = group_loss(first, axes) + group_loss(second, axes)
  if before - after < least_gain { return false }

  groups[a.group] = first
  groups[b.group] = second
  true
}

pub spec fn has_rows(groups: [List<Size>], at: Size) -> Bool {
  at < groups.size and not groups[at].is_empty()
}

// Whether each group's side is up to date, unless the group has been broken up.
pub spec fn are_described(groups: [List<Size>], sides: [Side], axes: [Axis]) -> Bool {
  sides.size == groups.size
    and every at, group in groups { group.is_empty() or sides[at].describes(group, axes) }
}

pub proof fn sides_can_meet(
  ours: Side,
  theirs: Side,
  groups: [List<Size>],
  a: Size,
  b: Size,
  axes: [Axis],
) {
  require has_rows(groups, a), has_rows(groups, b), can_mix_groups(groups, axes)
  require ours.describes(groups[a], axes), theirs.describes(groups[b], axes)
  claim ours.can_meet(theirs)

  prove is_grouped(groups[a][0], groups) and is_grouped(groups[b][0], groups)
}
