// Turns a cohort's groups into ones that keep the limits. Each that doesn't is merged with others
// until it does, and then divided again.

import ./alike { Values }
import ./axis { Axis, can_mix, can_mix_groups, parts_can_mix }
import ./census { Census }
import ./division { can_divide, carve, divide_fully }
import ./groups { are_parts, have_same_rows, joining_keeps_seats, times_grouped }
import ./loss { combined_loss, group_loss }
import ./neighbors { neighboring_pairs }
import ./pool { Pool }
import ./regroup { regroup }
import ./rounding {
  are_same_shares, are_within, greatest_exceeded, simplest_kept, tighter_limits_suffice,
}
import ./rules { Rules, are_of_one_cohort }
import ./sensitive {
  Excess, Percent, Sensitive, are_kept, are_known, keeps_limits, order_keeps_limits,
  two_keep_together,
}

// Each look at a pair of groups goes over all their rows, and one crowd may be the neighbor of
// thousands of groups. So it's searched in parts of up to this many rows, if the minimum is small.
const most_equals = 256

// The fineness of each rounding that's tried after the simplest. The last leaves a limit as it is.
const finer_roundings: List<Percent> = [2, 4, 100]

pub fn mend(groups: [List<Size>], axes: [Axis], rules: Rules) -> List<List<Size>> {
  proved require rules.are_valid() and not rules.limits.is_empty()
  proved require can_mend(groups, axes, rules)
  claim never panics except [group_loss]
  claim have_same_rows(result, groups) and every group in result { rules.are_kept_by(group) }

  // Groups of equal rows may keep the limits together, and then they needn't lose anything.
  crowds = join_equals(groups, rules)
  if crowds.all(crowd => keeps_limits(crowd, rules.limits)) { return crowds }

  proof same_rows_keep_limits(crowds, groups, rules.limits)
  proof parts_can_mix(crowds, groups, axes)
  parts = first_groups(crowds, axes, rules)
  proof parts_can_mix(parts, groups, axes)

  // What couldn't be divided under simpler limits may yet be under the real ones.
  joined = join_equals(parts, rules)
  proof parts_can_mix(joined, groups, axes)
  var mended = divide_all(joined, axes, rules)
  proof parts_can_mix(mended, groups, axes)
  regroup(edit mended, neighboring_pairs(mended, axes), axes, rules)
  mended
}

// Whether the groups are large enough, and make up a cohort that keeps the limits as a whole.
pub spec fn can_mend(groups: [List<Size>], axes: [Axis], rules: Rules) -> Bool {
  are_of_one_cohort(groups, axes, rules) and are_kept(rules.limits, groups.flat_map(group => group))
}

// Makes one group of any whose rows all have the same values.
fn join_equals(groups: [List<Size>], rules: Rules) -> List<List<Size>> {
  proved require every group in groups {
    group.size >= rules.min_size >= 1 and every row in group { row < rules.values.size }
  }

  claim never panics
  claim have_same_rows(result, groups)
  claim every group in result { group.size >= rules.min_size }
  claim if every group in groups { are_kept(rules.limits, group) } {
    every group in result { are_kept(rules.limits, group) }
  }

  var joined = List<List<Size>>(), places = Map<Values, Size>()
  for at, group in groups {
    invariant have_same_rows(joined, groups[..at])

    // Two groups that keep the limits also keep them together.
    invariant if every given in groups { are_kept(rules.limits, given) } {
      every done in joined { are_kept(rules.limits, done) }
    }

    place = if rules.is_mixed(group) {
      joined.size
    } else {
      places.get_or_insert(rules.values[group[0]], joined.size)
    }

    if place == joined.size {
      joined.push(group)
    } else {
      proof two_keep_together(rules.limits, joined[place], group)
      joined[place].extend(group)
    }
  }

  joined
}

fn divide_all(groups: [List<Size>], axes: [Axis], rules: Rules) -> List<List<Size>> {
  proved require every group in groups { can_divide(group, axes, rules) }
  claim never panics
  claim have_same_rows(result, groups) and every group in result { rules.are_kept_by(group) }

  var parts = List<List<Size>>()
  for group in groups { parts.append(divide_fully(group, axes, rules, most_equals)) }
  parts
}

// Simpler shares make smaller groups, but finer ones let rows stay nearer to others with their
// secret. So this tries several, and returns the groups that lose least.
fn first_groups(groups: [List<Size>], axes: [Axis], rules: Rules) -> List<List<Size>> {
  proved require rules.are_valid() and not groups.is_empty() and can_mend(groups, axes, rules)
  claim never panics except [group_loss]
  claim have_same_rows(result, groups) and every group in result { rules.are_kept_by(group) }

  rows = groups.flat_map(group => group)
  proof a_cohort_can_be_divided(groups, axes, rules)
  var aims = simplest_kept(rules, rows)
  var best = merge_and_divide(groups, axes, rules, aims)
  for fineness in finer_roundings {
    invariant have_same_rows(best, groups) and every group in best { rules.are_kept_by(group) }
    invariant aims.size == rules.limits.size

    finer = simplest_kept(rules, rows, fineness)
    if are_same_shares(finer, aims) { continue }
    best = better(best, merge_and_divide(groups, axes, rules, finer), proof_only(groups), axes)
    aims = finer
  }

  others = divide_around_excess(rows, axes, rules) else return best
  better(best, others, proof_only(groups), axes)
}

// Takes two ways to group the rows of `given`.
fn better(
  take first: List<List<Size>>,
  take second: List<List<Size>>,
  given: ProofOnly<[List<Size>]>,
  axes: [Axis],
) -> List<List<Size>> {
  proved require can_mix_groups(given, axes)
  proved require have_same_rows(first, given) and have_same_rows(second, given)
  claim never panics except [group_loss]
  claim result == first or result == second

  proof parts_can_mix(first, given, axes)
  proof parts_can_mix(second, given, axes)
  if combined_loss(second, axes) < combined_loss(first, axes) { second } else { first }
}

fn merge_and_divide(
  groups: [List<Size>],
  axes: [Axis],
  rules: Rules,
  aims: [Sensitive],
) -> List<List<Size>> {
  proved require rules.are_valid() and not groups.is_empty() and can_mend(groups, axes, rules)
  proved require are_within(aims, rules.limits) and are_kept(aims, groups.flat_map(group => group))
  claim never panics
  claim have_same_rows(result, groups) and every group in result { rules.are_kept_by(group) }

  merged = merge_until_kept(groups, axes, rules, aims)
  proof parts_can_mix(merged, groups, axes)
  var parts = List<List<Size>>()
  for at, group in merged {
    invariant have_same_rows(parts, merged[..at])

    // Whichever shares a part was divided by, it keeps the real limits.
    invariant every part in parts { rules.are_kept_by(part) }

    // A group that needed no mending may be over the aims.
    if keeps_limits(group, aims) {
      parts.append(divide_under(aims, group, axes, rules))
    } else {
      parts.push(group)
    }
  }

  parts
}

// If the rows are just over a simple share, a few of them can take all of the excess, and leave the
// rest to be divided by that share. Returns none if they aren't over one, or it finds no way.
fn divide_around_excess(rows: [Size], axes: [Axis], rules: Rules) -> List<List<Size>>? {
  proved require rules.are_valid() and can_divide(rows, axes, rules)
  claim never panics
  claim if result is some(parts) { is_division_of(parts, rows, axes, rules) }

  tighter = greatest_exceeded(rules.limits, rows)
  if keeps_limits(rows, tighter) { return none }
  looser = simplest_kept(rules, rows)
  (few, rest) =
    try carve(rows, axes, Rules { ..rules, limits: looser }, Rules { ..rules, limits: tighter })
  proof parts_of_a_group(few, rest, rows, axes, rules)
  divide_under(looser, few, axes, rules) + divide_under(tighter, rest, axes, rules)
}

// Divides a group by limits that are at least as tight as the rules' own.
fn divide_under(
  limits: [Sensitive],
  group: [Size],
  axes: [Axis],
  rules: Rules,
) -> List<List<Size>> {
  proved require are_within(limits, rules.limits)
  proved require can_divide(group, axes, Rules { ..rules, limits })
  claim never panics
  claim is_division_of(result, group, axes, rules)

  parts = divide_fully(group, axes, Rules { ..rules, limits })

  // What keeps the tighter limits keeps the real ones.
  prove every part in parts { are_kept(rules.limits, part) } by {
    tighter_limits_suffice(limits, rules.limits, part)
  }

  parts
}

spec fn is_division_of(parts: [List<Size>], group: [Size], axes: [Axis], rules: Rules) -> Bool {
  (every part in parts { rules.are_kept_by(part) and can_mix(part, axes) })
    and every row: Size { times_grouped(row, parts) == group.count_of(row) }
}

// Each group that's over a limit takes in the nearest that isn't, and goes on until it keeps the
// `aims`, which are at least as tight.
fn merge_until_kept(
  groups: [List<Size>],
  axes: [Axis],
  rules: Rules,
  aims: [Sensitive],
) -> List<List<Size>> {
  proved require rules.are_valid() and not groups.is_empty() and can_mend(groups, axes, rules)
  proved require are_within(aims, rules.limits) and are_kept(aims, groups.flat_map(group => group))
  claim never panics
  claim have_same_rows(result, groups) and every group in result { rules.are_kept_by(group) }

  centers = Pool.of_centers(groups, axes)
  aimed = Rules { ..rules, limits: aims }
  var merger = Merger.of(groups, aims)
  for at in 0..groups.size {
    invariant merger.is_of(groups, aimed) and merger.are_kept_before(at, rules.limits)

    if keeps_limits(merger.groups[at].rows, rules.limits) { continue }
    distances = centers.distances_from_position(at)
    while merger.groups[at].excess() is some(excess) {
      decreases merger.group_count()

      invariant merger.is_of(groups, aimed) and merger.are_kept_before(at, rules.limits)

      proof a_lone_group_keeps_limits(merger, at, groups, aimed)
      other = merger.nearest_help(at, excess, distances)
      merger.merge(at, other)
    }

    proof tighter_limits_suffice(aims, rules.limits, merger.groups[at].rows)
  }

  merged = merger.groups.map(group => group.rows)
  proof empty_groups_have_no_seats(merged)
  merged.filter(rows => not rows.is_empty())
}

// Both lists have an item for each of the first groups. One that's been taken in is empty, and its
// home is the index of the group that has its rows now.
data Merger { limits: [Sensitive], groups: List<Census>, homes: List<Size> }

fn Merger.of(groups: [List<Size>], limits: [Sensitive]) -> Merger {
  proved require every group in groups { not group.is_empty() and are_known(group, limits) }
  claim result.is_valid() and identical(result.limits, limits) and result.rows() == groups

  Merger {
    limits,
    groups: groups.map(group => Census.of(group, limits)),
    homes: List.filled_by(groups.size, at => Size(at)),
  }
}

// Finds the nearest other group that keeps the limit which this one is over. There's always one,
// since the cohort keeps it.
fn Merger.nearest_help(self, group: Size, excess: Excess, distances: [F64]) -> Size {
  proved require @is_valid() and distances.size == @homes.size and excess.limit < @limits.size
  proved require any home in @homes { home != group }
  claim never panics
  claim result != group and @homes.has(result)

  var nearest = @homes.first_where(home => home != group) else never, least = F64.infinity()
  for at, home in @homes {
    if distances[at] < least and home != group and @groups[home].dilutes(excess) {
      (nearest, least) = (home, distances[at])
    }
  }

  nearest
}

fn Merger.merge(edit self, into: Size, from: Size) {
  proved require @is_valid() and into != from and into < @groups.size and @homes.has(from)
  proved require not @groups[into].rows.is_empty()
  claim never panics
  claim @is_valid() and identical(@limits, old @limits) and @groups.size == old @groups.size
  claim have_same_rows(@rows(), (old self).rows()) and @group_count() < (old self).group_count()
  claim @groups[from].rows.is_empty() and @groups[into].rows.size >= (old @groups)[into].rows.size
  claim every at, group in @groups {
    at == into or at == from or group.rows == (old @groups)[at].rows
  }

  // One group can grow very large, so it's the smaller one's rows that move.
  var smaller = replace(edit @groups[from], Census.of([], @limits))
  if smaller.rows.size > @groups[into].rows.size { swap(edit smaller, edit @groups[into]) }
  @groups[into].add_all(smaller.rows)
  @homes = @homes.map(home => if home == from { into } else { home })
}

spec fn Merger.rows(self) -> [List<Size>] { @groups.map(group => group.rows) }

spec fn Merger.group_count(self) -> Int { @groups.count(group => not group.rows.is_empty()) }

spec fn Merger.is_valid(self) -> Bool {
  @homes.size == @groups.size
    and (every group in @groups { identical(group.limits, @limits) })
    and (every home in @homes { home < @groups.size and not @groups[home].rows.is_empty() })
    and every at, group in @groups { group.rows.is_empty() or @homes[at] == at }
}

spec fn Merger.is_of(self, groups: [List<Size>], rules: Rules) -> Bool {
  @is_valid()
    and identical(@limits, rules.limits)
    and @groups.size == groups.size
    and have_same_rows(@rows(), groups)
    and every group in @groups { group.rows.is_empty() or group.rows.size >= rules.min_size }
}

spec fn Merger.are_kept_before(self, end: Int, limits: [Sensitive]) -> Bool {
  every at, group in @groups { at >= end or are_kept(limits, group.rows) }
}

proof fn a_lone_group_keeps_limits(merger: Merger, at: Size, groups: [List<Size>], rules: Rules) {
  require merger.is_of(groups, rules), at < groups.size
  require are_kept(rules.limits, groups.flat_map(group => group))
  claim are_kept(rules.limits, merger.groups[at].rows) or any home in merger.homes { home != at }

  if every home in merger.homes { home == at } {
    prove every other, rows in merger.rows() { other == at or rows.is_empty() }

    joining_keeps_seats(groups)
    order_keeps_limits(rules.limits, groups.flat_map(group => group), merger.groups[at].rows)
  }
}

proof fn a_cohort_can_be_divided(groups: [List<Size>], axes: [Axis], rules: Rules) {
  require rules.are_valid(), not groups.is_empty(), can_mend(groups, axes, rules)

  spec rows = groups.flat_map(group => group)
  claim can_divide(rows, axes, rules)
  claim every row: Size { rows.count_of(row) == times_grouped(row, groups) }

  joining_keeps_seats(groups)
}

proof fn parts_of_a_group(near: [Size], far: [Size], whole: [Size], axes: [Axis], rules: Rules) {
  require are_parts(near, far, whole), can_divide(whole, axes, rules)
  claim can_mix(near, axes) and can_mix(far, axes)
  claim every row in near + far { row < rules.values.size }
}

proof fn same_rows_keep_limits(now: [List<Size>], before: [List<Size>], limits: [Sensitive]) {
  require have_same_rows(now, before), are_kept(limits, before.flat_map(group => group))
  claim are_kept(limits, now.flat_map(group => group))

  joining_keeps_seats(before)
  joining_keeps_seats(now)
  order_keeps_limits(limits, before.flat_map(group => group), now.flat_map(group => group))
}

proof fn empty_groups_have_no_seats(groups: [List<Size>]) {
  claim have_same_rows(groups.filter(group => not group.is_empty()), groups)
}
