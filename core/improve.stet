// Improves groups by exchanges, until no exchange between two neighboring groups would help.

import ./alike { Values }
import ./axis { Axis, can_mix_groups }
import ./estimate { Side }
import ./exchange { Seat, try_exchange }
import ./groups { is_grouped, is_reshuffle }
import ./loss { group_loss, is_worth_trying, loses_less, total_loss }
import ./pool { Pool }

// Groups that are far apart seldom gain from an exchange, and trying every pair would take much
// longer than gathering does.
const neighbor_count = 16

pub fn improve(edit groups: List<List<Size>>, pairs: Set<(Size, Size)>, axes: [Axis]) {
  proved require can_exchange(groups, axes) and are_pairs(pairs, groups.size)
  proved require total_loss(groups, axes) is not none
  claim never panics except [group_loss]
  claim is_reshuffle(groups, old groups) and can_exchange(groups, axes)
  claim total_loss(groups, axes) is not none
  claim groups == old groups or loses_less(groups, old groups, axes)

  var sides = groups.map(group => Side.of(group, axes))

  // A pair is only worth another look if one of its groups changed in the last pass.
  var is_fresh = List.filled(groups.size, true)
  loop {
    decreases total_loss(groups, axes) else 0

    invariant is_reshuffle(groups, old groups)
      and can_exchange(groups, axes)
      and are_described(groups, sides, axes)
      and is_fresh.size == groups.size

    spec before = groups
    var changed = List.filled(groups.size, false), has_improved = false
    for (a, b) in pairs {
      invariant if has_improved { loses_less(groups, before, axes) } else { groups == before }

      if (is_fresh[a] or is_fresh[b]) and improve_pair(edit groups, edit sides, a, b, axes) {
        (changed[a], changed[b], has_improved) = (true, true, true)
      }
    }

    if not has_improved { return }
    is_fresh = changed
  }
}

// Offers each member of group `a` its best exchange with `b`, and returns whether any was made.
pub fn improve_pair(
  edit groups: List<List<Size>>,
  edit sides: List<Side>,
  a: Size,
  b: Size,
  axes: [Axis],
) -> Bool {
  from axes

  proved require total_loss(groups, axes) is not none and can_mix_groups(groups, axes)
  proved require a != b and has_rows(groups, a) and has_rows(groups, b)
  proved require are_described(groups, sides, axes)
  claim never panics except [group_loss]
  claim is_reshuffle(groups, old groups) and can_mix_groups(groups, axes)
  claim are_described(groups, sides, axes)
  claim if result { loses_less(groups, old groups, axes) } else { groups == old groups }

  proof sides_can_meet(sides[a], sides[b], groups, a, b, axes)
  if not sides[a].is_within_reach(sides[b]) { return false }

  // Making every member an offer would take the square of the groups' size, in every pass.
  var ceilings = sides[a].ceilings(sides[b]), has_improved = false
  for member in 0..groups[a].size {
    invariant is_reshuffle(groups, old groups) and can_mix_groups(groups, axes)
    invariant are_described(groups, sides, axes)
    invariant sides[a].can_meet(sides[b]) and ceilings.size == groups[a].size

    if not is_worth_trying(ceilings[member]) { continue }
    offer = sides[a].best_offer(member, sides[b])
    if not is_worth_trying(offer.gain) { continue }
    partner = Seat { group: b, member: offer.member }
    if try_exchange(edit groups, Seat { group: a, member }, partner, axes) {
      (sides[a], sides[b]) = (Side.of(groups[a], axes), Side.of(groups[b], axes))
      proof sides_can_meet(sides[a], sides[b], groups, a, b, axes)
      ceilings = sides[a].ceilings(sides[b])
      has_improved = true
    }
  }

  has_improved
}

pub fn neighboring_pairs(groups: [List<Size>], axes: [Axis]) -> Set<(Size, Size)> {
  proved require can_exchange(groups, axes)
  claim never panics except [group_loss]
  claim are_pairs(result, groups.size)
  claim total_loss(groups, axes) is not none

  var pairs = Set<(Size, Size)>()
  all = List.filled_by(groups.size, at => Size(at))
  lossy = all.filter(at => group_loss(groups[at], axes) > 0)
  if lossy.is_empty() { return pairs }
  add_neighbors(edit pairs, all, groups, axes)

  // Where many rows are alike, groups that lose nothing can hide the others from each other.
  if lossy.size < all.size { add_neighbors(edit pairs, lossy, groups, axes) }
  pairs
}

// Where many rows are alike, a group's nearest may all be copies of one another, and none of them
// a home for its odd rows. So this pairs the groups again, with all such copies counted as one.
pub fn add_distinct_neighbors(
  edit pairs: Set<(Size, Size)>,
  groups: [List<Size>],
  values: [Values],
  axes: [Axis],
) {
  proved require not groups.is_empty() and can_exchange(groups, axes)
  proved require every row: Size {
    if is_grouped(row, groups) { row < values.size }
  }

  claim never panics except [group_loss]
  claim if are_pairs(old pairs, groups.size) { are_pairs(pairs, groups.size) }

  var distinct = List<Size>(), seen = Set<Values>()
  for at, group in groups {
    if group_loss(group, axes) > 0 or seen.add(values[group[0]]) { distinct.push(at) }
  }

  if distinct.size < groups.size { add_neighbors(edit pairs, distinct, groups, axes) }
}

// Pairs each of the groups that `among` lists with its nearest others there.
fn add_neighbors(edit pairs: Set<(Size, Size)>, among: [Size], groups: [List<Size>], axes: [Axis]) {
  proved require not among.is_empty()
    and can_exchange(groups, axes)
    and every at in among { at < groups.size }
  claim never panics
  claim if are_pairs(old pairs, groups.size) { are_pairs(pairs, groups.size) }

  centers = Pool.of(among.map(at => Pool.of(groups[at], axes).central_row()), axes)
  nearest = centers.closest_to_each(min(neighbor_count + 1, among.size))
  for position, group in among {
    for neighbor in nearest[position] {
      other = among[neighbor]
      if other != group { pairs.add((min(group, other), max(group, other))) }
    }
  }
}

// Whether the groups are of one cohort, and each has a row to exchange.
pub spec fn can_exchange(groups: [List<Size>], axes: [Axis]) -> Bool {
  can_mix_groups(groups, axes) and every group in groups { not group.is_empty() }
}

pub spec fn has_rows(groups: [List<Size>], at: Size) -> Bool {
  at < groups.size and not groups[at].is_empty()
}

// Whether each group's side is up to date, unless the group has been broken up.
pub spec fn are_described(groups: [List<Size>], sides: [Side], axes: [Axis]) -> Bool {
  sides.size == groups.size
    and every at, group in groups { group.is_empty() or sides[at].describes(group, axes) }
}

pub spec fn are_pairs(pairs: Set<(Size, Size)>, group_count: Int) -> Bool {
  every pair in pairs { pair.0 < pair.1 < group_count }
}

pub proof fn sides_can_meet(
  ours: Side,
  theirs: Side,
  groups: [List<Size>],
  a: Size,
  b: Size,
  axes: [Axis],
) {
  require has_rows(groups, a), has_rows(groups, b), can_mix_groups(groups, axes)
  require ours.describes(groups[a], axes), theirs.describes(groups[b], axes)
  claim ours.can_meet(theirs)

  prove is_grouped(groups[a][0], groups) and is_grouped(groups[b][0], groups)
}
