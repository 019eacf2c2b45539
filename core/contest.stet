// Holds a contest between ways to round the limits down. Simpler shares make smaller groups, but
// finer ones let rows stay nearer to others with their secret, so no one rounding is always best.
//
// Wherever they go, the limits that have been rounded down are a list called `rounded`, and `rules`
// still has the real ones.

import ./axis { Axis, can_mix, can_mix_groups, parts_can_mix }
import ./division { can_divide, carve, divide_fully }
import ./groups { are_parts, have_same_rows, joining_keeps_seats, times_grouped }
import ./loss { combined_loss, group_loss }
import ./merge { merge_until_kept }
import ./rounding {
  Fineness, are_same_shares, are_within, greatest_exceeded, rounded_limits_suffice, simplest_kept,
}
import ./rules { Rules, can_mend }
import ./sensitive { Sensitive, are_kept, keeps_limits }

// Merges and divides the groups under each rounding, from the simplest to the limits as they stand,
// and also tries dividing them around their excess. Returns the groups that lose least.
pub fn best_of_roundings(groups: [List<Size>], axes: [Axis], rules: Rules) -> List<List<Size>> {
  proved require rules.are_valid() and not groups.is_empty() and can_mend(groups, axes, rules)
  claim never panics except [group_loss]
  claim have_same_rows(result, groups) and every group in result { rules.are_kept_by(group) }

  rows = groups.flat_map(group => group)
  proof a_cohort_can_be_divided(groups, axes, rules)
  var rounded = simplest_kept(rules, rows, :simplest)
  var best = merge_and_divide(groups, axes, rules, rounded)
  for fineness in Fineness.all[1..] {
    // Whichever rounding is winning, its groups keep the real limits.
    invariant have_same_rows(best, groups) and every group in best { rules.are_kept_by(group) }
    invariant rounded.size == rules.sensitives.size

    next_rounded = simplest_kept(rules, rows, fineness)
    if are_same_shares(next_rounded, rounded) { continue }
    rounded = next_rounded
    best = better(best, merge_and_divide(groups, axes, rules, rounded), proof_only(groups), axes)
  }

  others = divide_around_excess(rows, axes, rules) else return best
  better(best, others, proof_only(groups), axes)
}

// Takes two ways to group the rows of `given`.
fn better(
  take first: List<List<Size>>,
  take second: List<List<Size>>,
  given: ProofOnly<[List<Size>]>,
  axes: [Axis],
) -> List<List<Size>> {
  proved require can_mix_groups(given, axes)
  proved require have_same_rows(first, given) and have_same_rows(second, given)
  claim never panics except [group_loss]
  claim result == first or result == second

  proof parts_can_mix(first, given, axes)
  proof parts_can_mix(second, given, axes)
  if combined_loss(second, axes) < combined_loss(first, axes) { second } else { first }
}

fn merge_and_divide(
  groups: [List<Size>],
  axes: [Axis],
  rules: Rules,
  rounded: [Sensitive],
) -> List<List<Size>> {
  proved require rules.are_valid() and not groups.is_empty() and can_mend(groups, axes, rules)
  proved require are_within(rounded, rules.sensitives)
    and are_kept(rounded, groups.flat_map(group => group))
  claim never panics
  claim have_same_rows(result, groups) and every group in result { rules.are_kept_by(group) }

  merged = merge_until_kept(groups, axes, rules, rounded)
  proof parts_can_mix(merged, groups, axes)
  var parts = List<List<Size>>()
  for at, group in merged {
    invariant have_same_rows(parts, merged[..at])

    // Whichever shares a part was divided by, it keeps the real limits.
    invariant every part in parts { rules.are_kept_by(part) }

    // A group that needed no mending may be over the rounded limits.
    if keeps_limits(group, rounded) {
      parts.append(divide_under(rounded, group, axes, rules))
    } else {
      parts.push(group)
    }
  }

  parts
}

// If the rows are just over a simple share, a few at one edge of the table can take all of the
// excess, in larger crowds, and leave the rest to be divided by that share. Returns none if they
// aren't over one, or it finds no way.
fn divide_around_excess(rows: [Size], axes: [Axis], rules: Rules) -> List<List<Size>>? {
  proved require rules.are_valid() and can_divide(rows, axes, rules)
  claim never panics
  claim if result is some(parts) { is_division_of(parts, rows, axes, rules) }

  rounded_for_rest = greatest_exceeded(rules.sensitives, rows)
  if keeps_limits(rows, rounded_for_rest) { return none }
  rounded_for_few = simplest_kept(rules, rows, :simplest)
  (few, rest) = try carve(rows, axes, rules, rounded_for_few, rounded_for_rest)
  proof parts_of_a_group(few, rest, rows, axes, rules)
  divide_under(rounded_for_few, few, axes, rules)
    + divide_under(rounded_for_rest, rest, axes, rules)
}

fn divide_under(
  rounded: [Sensitive],
  group: [Size],
  axes: [Axis],
  rules: Rules,
) -> List<List<Size>> {
  proved require are_within(rounded, rules.sensitives)
  proved require can_divide(group, axes, Rules { ..rules, sensitives: rounded })
  claim never panics
  claim is_division_of(result, group, axes, rules)

  parts = divide_fully(group, axes, Rules { ..rules, sensitives: rounded })

  // What keeps the rounded limits keeps the real ones.
  prove every part in parts { are_kept(rules.sensitives, part) } by {
    // Each rounded share is within its limit.
    rounded_limits_suffice(rounded, rules.sensitives, part)
  }

  parts
}

spec fn is_division_of(parts: [List<Size>], group: [Size], axes: [Axis], rules: Rules) -> Bool {
  (every part in parts { rules.are_kept_by(part) and can_mix(part, axes) })
    and every row: Size { times_grouped(row, parts) == group.count_of(row) }
}

proof fn a_cohort_can_be_divided(groups: [List<Size>], axes: [Axis], rules: Rules) {
  require rules.are_valid(), not groups.is_empty(), can_mend(groups, axes, rules)

  spec rows = groups.flat_map(group => group)
  claim can_divide(rows, axes, rules)
  claim every row: Size { rows.count_of(row) == times_grouped(row, groups) }

  joining_keeps_seats(groups)
}

proof fn parts_of_a_group(near: [Size], far: [Size], whole: [Size], axes: [Axis], rules: Rules) {
  require are_parts(near, far, whole), can_divide(whole, axes, rules)
  claim can_mix(near, axes) and can_mix(far, axes)
  claim every row in near + far { row < rules.values.size }
}
