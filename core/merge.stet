// Merges each group that's over a limit with others, which is the first half of mending it.

import ./axis { Axis }
import ./census { Census, Excess }
import ./groups { have_same_rows, joining_keeps_seats }
import ./pool { Pool }
import ./rounding { are_within, rounded_limits_suffice }
import ./rules { Rules, can_mend }
import ./sensitive { Sensitive, are_kept, are_known, keeps_limits, order_keeps_limits }

// Each group that's over one of the rules' limits takes in the nearest that isn't over the
// `rounded` ones, and goes on until it keeps those.
pub fn merge_until_kept(
  groups: [List<Size>],
  axes: [Axis],
  rules: Rules,
  rounded: [Sensitive],
) -> List<List<Size>> {
  proved require rules.are_valid() and not groups.is_empty() and can_mend(groups, axes, rules)
  proved require are_within(rounded, rules.sensitives)
    and are_kept(rounded, groups.flat_map(group => group))
  claim never panics
  claim have_same_rows(result, groups) and every group in result { rules.are_kept_by(group) }

  centers = Pool.of_centers(groups, axes)
  var merger = Merger.of(groups, rounded)
  for at in 0..groups.size {
    invariant merger.is_of(groups, rules.min_size, rounded)
    invariant merger.are_kept_before(at, rules.sensitives)

    if keeps_limits(merger.groups[at].rows, rules.sensitives) { continue }
    distances = centers.distances_from_position(at)
    while merger.groups[at].excess() is some(excess) {
      decreases merger.group_count()

      invariant merger.is_of(groups, rules.min_size, rounded)
      invariant merger.are_kept_before(at, rules.sensitives)

      proof a_lone_group_keeps_limits(merger, at, groups, rules.min_size, rounded)
      other = merger.nearest_help(at, excess, distances)
      merger.merge(at, other)
    }

    proof rounded_limits_suffice(rounded, rules.sensitives, merger.groups[at].rows)
  }

  merged = merger.groups.map(group => group.rows)
  proof empty_groups_have_no_seats(merged)
  merged.filter(rows => not rows.is_empty())
}

// Both lists have an item for each of the first groups. One that's been taken in is empty, and its
// home is the index of the group that has its rows now.
data Merger { sensitives: [Sensitive], groups: List<Census>, homes: List<Size> }

fn Merger.of(groups: [List<Size>], sensitives: [Sensitive]) -> Merger {
  proved require every group in groups { not group.is_empty() and are_known(group, sensitives) }
  claim result.is_valid() and identical(result.sensitives, sensitives) and result.rows() == groups

  Merger {
    sensitives,
    groups: groups.map(group => Census.of(group, sensitives)),
    homes: List.filled_by(groups.size, at => Size(at)),
  }
}

// Finds the nearest other group that keeps the limit which this one is over. There's always one,
// since the cohort keeps it.
simd fn Merger.nearest_help(self, group: Size, excess: Excess, distances: [F64]) -> Size {
  proved require @is_valid()
    and distances.size == @homes.size
    and excess.sensitive_index < @sensitives.size
  proved require any home in @homes { home != group }
  claim never panics
  claim result != group and @homes.has(result)

  var nearest = @homes.first_where(home => home != group) else never, least = F64.infinity()
  var start = 0
  while next_nearer(distances, start, least) is some(at) {
    decreases distances.size - start

    home = @homes[at]
    if home != group and @groups[home].dilutes(excess) { (nearest, least) = (home, distances[at]) }
    start = at + 1
  }

  nearest
}

// Finds the next distance that's less than `least`. Few are, and this scan is most of what merging
// takes, so it has a loop of its own that can be vectorized.
inline fn next_nearer(distances: [F64], start: Size, least: F64) -> Size? {
  claim never panics
  claim if result is some(at) { start <= at < distances.size }

  for at in start..distances.size {
    if distances[at] < least { return at }
  }

  none
}

fn Merger.merge(edit self, into: Size, from: Size) {
  proved require @is_valid() and into != from and into < @groups.size and @homes.has(from)
  proved require not @groups[into].rows.is_empty()
  claim never panics
  claim @is_valid() and identical(@sensitives, old @sensitives) and @groups.size == old @groups.size
  claim have_same_rows(@rows(), (old self).rows()) and @group_count() < (old self).group_count()
  claim @groups[from].rows.is_empty() and @groups[into].rows.size >= (old @groups)[into].rows.size
  claim every at, group in @groups {
    at == into or at == from or group.rows == (old @groups)[at].rows
  }

  // One group can grow very large, so it's the smaller one's rows that move.
  var smaller = replace(edit @groups[from], Census.of([], @sensitives))
  if smaller.rows.size > @groups[into].rows.size { swap(edit smaller, edit @groups[into]) }
  @groups[into].add_all(smaller.rows)
  @homes = @homes.map(home => if home == from { into } else { home })
}

spec fn Merger.rows(self) -> [List<Size>] { @groups.map(group => group.rows) }

spec fn Merger.group_count(self) -> Int { @groups.count(group => not group.rows.is_empty()) }

spec fn Merger.is_valid(self) -> Bool {
  @homes.size == @groups.size
    and (every group in @groups { identical(group.sensitives, @sensitives) })
    and (every home in @homes { home < @groups.size and not @groups[home].rows.is_empty() })
    and every at, group in @groups { group.rows.is_empty() or @homes[at] == at }
}

spec fn Merger.is_of(self, groups: [List<Size>], min_size: Size, sensitives: [Sensitive]) -> Bool {
  @is_valid()
    and identical(@sensitives, sensitives)
    and @groups.size == groups.size
    and have_same_rows(@rows(), groups)
    and every group in @groups { group.rows.is_empty() or group.rows.size >= min_size }
}

spec fn Merger.are_kept_before(self, end: Int, sensitives: [Sensitive]) -> Bool {
  every at, group in @groups { at >= end or are_kept(sensitives, group.rows) }
}

proof fn a_lone_group_keeps_limits(
  merger: Merger,
  at: Size,
  groups: [List<Size>],
  min_size: Size,
  sensitives: [Sensitive],
) {
  require merger.is_of(groups, min_size, sensitives), at < groups.size
  require are_kept(sensitives, groups.flat_map(group => group))
  claim are_kept(sensitives, merger.groups[at].rows) or any home in merger.homes { home != at }

  if every home in merger.homes { home == at } {
    prove every other, rows in merger.rows() { other == at or rows.is_empty() }

    joining_keeps_seats(groups)
    order_keeps_limits(sensitives, groups.flat_map(group => group), merger.groups[at].rows)
  }
}

proof fn empty_groups_have_no_seats(groups: [List<Size>]) {
  claim have_same_rows(groups.filter(group => not group.is_empty()), groups)
}
