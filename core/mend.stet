// Turns a cohort's groups into ones that keep the limits. Each that doesn't is merged with others
// until it does, and then divided again.

import ./alike { Values }
import ./axis { Axis, parts_can_mix }
import ./contest { best_of_roundings }
import ./division { can_divide, divide_fully }
import ./groups { have_same_rows, joining_keeps_seats }
import ./loss { group_loss }
import ./neighbors { neighboring_pairs }
import ./regroup { regroup }
import ./rules { Rules, can_mend }
import ./sensitive { Sensitive, are_kept, keeps_limits, order_keeps_limits, two_keep_together }

// Each look at a pair of groups goes over all their rows, and one crowd may be the neighbor of
// thousands of groups. So it's searched in parts of up to this many rows, if the minimum is small.
const most_equals = 256

// Groups whose rows all have the same values become one. If any group is then over a limit, a
// contest between roundings of the limits forms new groups, and those are regrouped among neighbors
// that are chosen afresh. So mending may change any group of the cohort.
pub fn mend(groups: [List<Size>], axes: [Axis], rules: Rules) -> List<List<Size>> {
  proved require rules.are_valid() and not rules.sensitives.is_empty()
  proved require can_mend(groups, axes, rules)
  claim never panics except [group_loss]
  claim have_same_rows(result, groups) and every group in result { rules.are_kept_by(group) }

  // Groups of equal rows may keep the limits together, and then they needn't lose anything.
  crowds = join_equals(groups, rules)
  if crowds.all(crowd => keeps_limits(crowd, rules.sensitives)) { return crowds }

  proof same_rows_keep_limits(crowds, groups, rules.sensitives)
  proof parts_can_mix(crowds, groups, axes)
  parts = best_of_roundings(crowds, axes, rules)
  proof parts_can_mix(parts, groups, axes)

  // What couldn't be divided under simpler limits may yet be under the real ones.
  joined = join_equals(parts, rules)
  proof parts_can_mix(joined, groups, axes)
  var mended = divide_all(joined, axes, rules)

  // The parts are still of one cohort, so any two can be neighbors.
  proof parts_can_mix(mended, groups, axes)
  regroup(edit mended, neighboring_pairs(mended, axes), axes, rules)
  mended
}

// Makes one group of any whose rows all have the same values.
fn join_equals(groups: [List<Size>], rules: Rules) -> List<List<Size>> {
  proved require every group in groups {
    group.size >= rules.min_size >= 1 and every row in group { row < rules.values.size }
  }

  claim never panics
  claim have_same_rows(result, groups)
  claim every group in result { group.size >= rules.min_size }
  claim if every group in groups { are_kept(rules.sensitives, group) } {
    every group in result { are_kept(rules.sensitives, group) }
  }

  var joined = List<List<Size>>(), places = Map<Values, Size>()
  for at, group in groups {
    // Joining loses no row, and adds none.
    invariant have_same_rows(joined, groups[..at])

    // Two groups that keep the limits also keep them together.
    invariant if every given in groups { are_kept(rules.sensitives, given) } {
      every done in joined { are_kept(rules.sensitives, done) }
    }

    place = if rules.is_mixed(group) {
      joined.size
    } else {
      places.get_or_insert(rules.values[group[0]], joined.size)
    }

    if place == joined.size {
      joined.push(group)
    } else {
      proof two_keep_together(rules.sensitives, joined[place], group)
      joined[place].extend(group)
    }
  }

  joined
}

fn divide_all(groups: [List<Size>], axes: [Axis], rules: Rules) -> List<List<Size>> {
  proved require every group in groups { can_divide(group, axes, rules) }
  claim never panics
  claim have_same_rows(result, groups) and every group in result { rules.are_kept_by(group) }

  var parts = List<List<Size>>()
  for group in groups { parts.append(divide_fully(group, axes, rules, most_equals)) }
  parts
}

proof fn same_rows_keep_limits(now: [List<Size>], before: [List<Size>], sensitives: [Sensitive]) {
  require have_same_rows(now, before), are_kept(sensitives, before.flat_map(group => group))
  claim are_kept(sensitives, now.flat_map(group => group))

  joining_keeps_seats(before)
  joining_keeps_seats(now)
  order_keeps_limits(sensitives, before.flat_map(group => group), now.flat_map(group => group))
}
