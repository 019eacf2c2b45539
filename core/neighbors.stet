// Chooses the pairs of groups that the search compares. Two groups are as far apart as their most
// central rows.

import ./alike { Values }
import ./axis { Axis, can_mix_groups }
import ./groups { is_grouped }
import ./loss { group_loss, total_loss }
import ./pool { Pool }

// Groups that are far apart seldom gain from an exchange, and trying every pair would take much
// longer than gathering does.
const neighbor_count = 16

// Pairs each group with its nearest, and if it loses something, with the nearest that also do.
pub fn neighboring_pairs(groups: [List<Size>], axes: [Axis]) -> Set<(Size, Size)> {
  proved require can_compare(groups, axes)
  claim never panics except [group_loss]
  claim are_pairs(result, groups.size)
  claim total_loss(groups, axes) is not none

  var pairs = Set<(Size, Size)>()
  all = List.filled_by(groups.size, at => Size(at))
  lossy = all.filter(at => group_loss(groups[at], axes) > 0)
  if lossy.is_empty() { return pairs }
  add_neighbors(edit pairs, all, groups, axes)

  // Where many rows are alike, groups that lose nothing can hide the others from each other.
  if lossy.size < all.size { add_neighbors(edit pairs, lossy, groups, axes) }
  pairs
}

// Where many rows are alike, a group's nearest may all be copies of one another, and none of them
// a home for its odd rows. So this pairs the groups again, with all such copies counted as one.
pub fn add_distinct_neighbors(
  edit pairs: Set<(Size, Size)>,
  groups: [List<Size>],
  values: [Values],
  axes: [Axis],
) {
  proved require not groups.is_empty() and can_compare(groups, axes)
  proved require every row: Size {
    if is_grouped(row, groups) { row < values.size }
  }

  claim never panics except [group_loss]
  claim if are_pairs(old pairs, groups.size) { are_pairs(pairs, groups.size) }

  var distinct = List<Size>(), seen = Set<Values>()
  for at, group in groups {
    if group_loss(group, axes) > 0 or seen.add(values[group[0]]) { distinct.push(at) }
  }

  if distinct.size < groups.size { add_neighbors(edit pairs, distinct, groups, axes) }
}

// Pairs each of the groups that `among` lists with its nearest others there.
fn add_neighbors(edit pairs: Set<(Size, Size)>, among: [Size], groups: [List<Size>], axes: [Axis]) {
  proved require not among.is_empty()
    and can_compare(groups, axes)
    and every at in among { at < groups.size }
  claim never panics
  claim if are_pairs(old pairs, groups.size) { are_pairs(pairs, groups.size) }

  centers = Pool.of_centers(among.map(at => groups[at]), axes)
  nearest = centers.closest_to_each(min(neighbor_count + 1, among.size))
  for position, group in among {
    for neighbor in nearest[position] {
      other = among[neighbor]
      if other != group { pairs.add((min(group, other), max(group, other))) }
    }
  }
}

pub spec fn are_pairs(pairs: Set<(Size, Size)>, group_count: Int) -> Bool {
  every pair in pairs { pair.0 < pair.1 < group_count }
}

// Whether the groups are of one cohort, and none is empty.
pub spec fn can_compare(groups: [List<Size>], axes: [Axis]) -> Bool {
  can_mix_groups(groups, axes) and every group in groups { not group.is_empty() }
}
