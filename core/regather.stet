// Forms a cohort's groups again, around the crowds that it already has. Gathering takes exactly the
// minimum at a time, so what's left of one crowd is mixed with the next, and so on down the line.

import ./alike { rows_by_values }
import ./axis { Axis, can_mix_groups, cells_lost, parts_can_mix }
import ./groups { have_same_rows, is_grouped, is_well_sized, joining_keeps_seats, times_grouped }
import ./loss { combined_loss, group_loss, loses_no_more }
import ./neighbors { add_distinct_neighbors, neighboring_pairs }
import ./pool { Pool, least_positions, ranked }
import ./regroup { regroup }
import ./rules { Rules, are_of_one_cohort }

// How many of the nearest groups are tried as a home for rows that stand out.
const host_count = 16

// Forms groups around the crowds, and regroups those among neighbors that are chosen afresh.
// Returns none if no crowd was blurred, or if that would lose more.
pub fn regather(groups: [List<Size>], axes: [Axis], rules: Rules) -> List<List<Size>>? {
  proved require rules.min_size >= 1 and rules.sensitives.is_empty()
  proved require are_of_one_cohort(groups, axes, rules)
  claim never panics except [group_loss]
  claim if result is some(spared) {
    have_same_rows(spared, groups)
      and loses_no_more(spared, groups, axes)
      and every group in spared { is_well_sized(group, rules.min_size) }
  }

  var spared = try gather_around_crowds(groups, axes, rules)
  var pairs = neighboring_pairs(spared, axes)
  add_distinct_neighbors(edit pairs, spared, rules.values, axes)
  regroup(edit spared, pairs, axes, rules)
  if combined_loss(spared, axes) > combined_loss(groups, axes) { return none }

  // Those losses are rounded, and the distortions that are reported aren't.
  if axes.sum(axis => axis.distortion(spared)) > axes.sum(axis => axis.distortion(groups)) {
    return none
  }

  spared
}

// Puts the crowds back together, and has the rows that stand out borrow the nearest that can be
// spared, or join a group. Groups with no row of a crowd are kept. Returns none if no row that's in
// a crowd has been blurred.
fn gather_around_crowds(groups: [List<Size>], axes: [Axis], rules: Rules) -> List<List<Size>>? {
  proved require rules.min_size >= 1 and are_of_one_cohort(groups, axes, rules)
  claim never panics
  claim if result is some(formed) {
    not formed.is_empty()
      and have_same_rows(formed, groups)
      and every group in formed { is_well_sized(group, rules.min_size) }
  }

  equals = rows_by_values(groups.flat_map(group => group), rules.values)
  in_crowds = Set.of(equals.values().filter(set => set.size >= rules.min_size).flat_map(set => set))
  (opened, kept) = part_by_rows(groups, in_crowds)
  if not opened.any(group => rules.is_mixed(group)) { return none }

  proof parts_can_mix(opened, groups, axes)
  (small, crowds) = part_by_size(sets_of_equals(opened, axes, rules), rules.min_size)
  if crowds.is_empty() { return none }

  // Of groups that are equally near, the first is chosen. So rows that have to be blurred anyway
  // come first, and then the crowds that would cost the fewest rows.
  var formed = small + kept + crowds
  proof parts_can_mix(formed, groups, axes)
  fill_small_groups(edit formed, axes, rules.min_size)
  cut_to_size(formed, rules.min_size)
}

// Returns the sets that are too small, and then the others in order of size.
fn part_by_size(sets: [List<Size>], min_size: Size) -> (List<List<Size>>, List<List<Size>>) {
  claim never panics
  claim have_same_rows(result.0 + result.1, sets)
  claim every set in result.0 { sets.has(set) }
  claim every set in result.1 { set.size >= min_size }

  var crowds = sets.filter(set => set.size >= min_size)
  crowds.sort_by(crowd => crowd.size)
  (sets.filter(set => set.size < min_size), crowds)
}

// Returns the groups that have any of these rows, and then the others.
fn part_by_rows(groups: [List<Size>], rows: Set<Size>) -> (List<List<Size>>, List<List<Size>>) {
  claim never panics
  claim have_same_rows(result.0 + result.1, groups)
  claim every group in result.0 + result.1 { groups.has(group) }

  (
    groups.filter(group => group.any(row => rows.has(row))),
    groups.filter(group => not group.any(row => rows.has(row))),
  )
}

// Puts the groups' equal rows together, starting with the most remote.
fn sets_of_equals(groups: [List<Size>], axes: [Axis], rules: Rules) -> List<List<Size>> {
  proved require rules.min_size >= 1 and not groups.is_empty()
  proved require are_of_one_cohort(groups, axes, rules)
  claim never panics
  claim have_same_rows(result, groups) and every set in result { not set.is_empty() }

  proof joining_keeps_seats(groups)
  rows = Pool.of(groups.flat_map(group => group), axes).rows_from_most_remote()
  rows_by_values(rows, rules.values).values()
}

// The last group is large enough, so there's always one to join.
fn fill_small_groups(edit groups: List<List<Size>>, axes: [Axis], min_size: Size) {
  proved require min_size >= 1 and can_mix_groups(groups, axes)
  proved require every group in groups { not group.is_empty() }
  proved require groups.last() is some(last) and last.size >= min_size
  claim never panics
  claim have_same_rows(groups, old groups) and groups.size == old groups.size
  claim groups[groups.size - 1].size >= min_size
  claim every group in groups { not is_small(group, min_size) }

  centers = Pool.of_centers(groups, axes)
  for at in 0..groups.size {
    // Filling only hands rows from one group to another.
    invariant have_same_rows(groups, old groups) and groups.size == old groups.size

    // Filling one group never makes an earlier one too small.
    invariant every done in 0..at { not is_small(groups[done], min_size) }

    if not is_small(groups[at], min_size) { continue }
    proof parts_can_mix(groups, old groups, axes)
    fill(edit groups, at, centers.distances_from_position(at), axes, min_size)
  }
}

fn is_small(group: [Size], min_size: Size) -> Bool { 0 < group.size < min_size }

// A group that's too small either borrows the nearest rows that can be spared, or joins a group
// that's large enough, whichever loses less for each row that stood out.
fn fill(edit groups: List<List<Size>>, at: Size, distances: [F64], axes: [Axis], min_size: Size) {
  proved require at < groups.size and is_small(groups[at], min_size)
  proved require distances.size == groups.size and can_mix_groups(groups, axes)
  proved require groups[groups.size - 1].size >= min_size
  claim never panics
  claim spares_others(groups, old groups, at, min_size) and not is_small(groups[at], min_size)

  lenders = nearest_lenders(groups, at, distances, min_size)
  (host, cost) = best_host(groups, at, distances, axes, min_size)
  if cost_of_borrowing(groups, at, lenders, axes, min_size) <= cost {
    for lender in lenders {
      hand_over(edit groups, lender, at, loan(groups[lender], groups[at], min_size))
    }
  }

  if groups[at].size < min_size { hand_over(edit groups, at, host, groups[at].size) }
}

// Whether the groups have the same rows, and no other has been made too small.
spec fn spares_others(now: [List<Size>], before: [List<Size>], at: Size, min_size: Size) -> Bool {
  now.size == before.size and have_same_rows(now, before) and every other, group in before {
    other == at
      or ((group.size < min_size or now[other].size >= min_size)
        and (not group.is_empty() or now[other].is_empty()))
  }
}

fn nearest_lenders(groups: [List<Size>], at: Size, distances: [F64], min_size: Size) -> List<Size> {
  proved require distances.size == groups.size and min_size >= 1
  claim never panics
  claim every lender in result { lender < groups.size and lender != at }

  var lenders = List<(F64, Size)>()
  for other, group in groups {
    if other == at or group.is_empty() or group.size == min_size { continue }

    // To borrow a row that stands out is to settle two at once, so it counts as twice as near.
    lenders.push((distances[other] * if group.size < min_size { 0.5 } else { 1.0 }, other))
  }

  nearest(lenders, min_size)
}

// Returns the group that it would cost least to join, and what each row would add to its loss.
fn best_host(
  groups: [List<Size>],
  at: Size,
  distances: [F64],
  axes: [Axis],
  min_size: Size,
) -> (Size, F64) {
  proved require at < groups.size and is_small(groups[at], min_size)
  proved require distances.size == groups.size and can_mix_groups(groups, axes)
  proved require groups[groups.size - 1].size >= min_size
  claim never panics
  claim result.0 < groups.size and groups[result.0].size >= min_size

  var hosts = List<(F64, Size)>()
  for other, group in groups {
    if group.size >= min_size { hosts.push((distances[other], other)) }
  }

  var best = groups.size - 1, least = F64.infinity()
  for host in nearest(hosts, host_count) {
    // One that large can lend all that's needed.
    if groups[host].size + groups[at].size >= 2 * min_size { continue }
    joined = groups[host] + groups[at]
    prove every row in joined { is_grouped(row, groups) }
    added = cells_lost(joined, axes) - cells_lost(groups[host], axes)
    if added < least { (best, least) = (host, added) }
  }

  (best, least / F64(groups[at].size))
}

// Returns up to `most` of the groups, nearest first.
fn nearest(groups: [(F64, Size)], most: Size) -> List<Size> {
  proved require most >= 1
  claim never panics
  claim every group in result { groups.any(((_, listed)) => listed == group) }

  if groups.is_empty() { return [] }
  positions = least_positions(groups.map(((distance, _)) => distance), min(most, groups.size))
  ranked(positions.map(at => groups[at]))
}

// Returns what the group would lose for each of its rows that stood out.
fn cost_of_borrowing(
  groups: [List<Size>],
  at: Size,
  lenders: [Size],
  axes: [Axis],
  min_size: Size,
) -> F64 {
  proved require at < groups.size and is_small(groups[at], min_size)
  proved require can_mix_groups(groups, axes) and every lender in lenders { lender < groups.size }
  claim never panics

  var filled = copy groups[at], standing_out = filled.size
  for lender in lenders {
    invariant standing_out <= filled.size <= min_size
    invariant every row in filled { is_grouped(row, groups) }

    count = loan(groups[lender], filled, min_size)
    filled.extend(groups[lender][groups[lender].size - count..])
    if groups[lender].size < min_size { standing_out += count }
  }

  if filled.size < min_size { return F64.infinity() }
  cells_lost(filled, axes) / F64(standing_out)
}

// How many rows one group lends another. One that's too small itself can lend them all.
fn loan(lender: [Size], borrower: [Size], min_size: Size) -> Size {
  proved require borrower.size <= min_size

  spare = if lender.size < min_size { lender.size } else { lender.size - min_size }
  min(spare, min_size - borrower.size)
}

// Moves the last `count` rows of one group to another.
fn hand_over(edit groups: List<List<Size>>, from: Size, to: Size, count: Size) {
  proved require from != to and from < groups.size and to < groups.size
  proved require count <= groups[from].size
  claim never panics
  claim have_same_rows(groups, old groups) and groups.size == old groups.size
  claim every at, group in groups {
    group.size == (old groups)[at].size + count * (Int(at == to) - Int(at == from))
  }

  rows = groups[from].split_off(groups[from].size - count)
  groups[to].append(rows)
}

// Drops the empty groups, and cuts up the large ones, which are crowds of equal rows.
fn cut_to_size(groups: [List<Size>], min_size: Size) -> List<List<Size>> {
  proved require min_size >= 1 and every group in groups { not is_small(group, min_size) }
  claim never panics
  claim have_same_rows(result, groups) and every part in result { is_well_sized(part, min_size) }
  claim result.is_empty() == every group in groups { group.is_empty() }

  var parts = List<List<Size>>()
  for at, group in groups {
    if group.is_empty() { continue }
    var rest = copy group
    while rest.size >= 2 * min_size {
      decreases rest.size

      invariant every row: Size {
        times_grouped(row, parts) + rest.count_of(row)
          == times_grouped(row, groups[..at]) + group.count_of(row)
      }

      parts.push(rest.split_off(rest.size - min_size))
    }

    parts.push(rest)
  }

  parts
}
