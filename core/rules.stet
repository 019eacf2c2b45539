// What a group has to be like, apart from losing little.

import ./alike { Values }
import ./axis { Axis, can_mix_groups }
import ./groups { is_grouped }
import ./sensitive { Sensitive, are_kept, are_known, keeps_limits }

// `values` has an item for each row of the table.
pub data Rules { min_size: Size, sensitives: [Sensitive], values: [Values] }

pub spec fn Rules.are_valid(self) -> Bool {
  @min_size >= 1 and every sensitive in @sensitives { sensitive.secrets.size == @values.size }
}

pub fn Rules.allow(self, group: [Size]) -> Bool {
  proved require are_known(group, @sensitives)
  claim never panics
  claim result == @are_kept_by(group)

  group.size >= @min_size and keeps_limits(group, @sensitives)
}

pub spec fn Rules.are_kept_by(self, group: [Size]) -> Bool {
  group.size >= @min_size and are_kept(@sensitives, group)
}

// Whether a group keeps the rules, and is only large enough to make two if there are limits.
pub spec fn Rules.fit(self, group: [Size]) -> Bool {
  @are_kept_by(group) and (group.size < 2 * @min_size or not @sensitives.is_empty())
}

// Whether some of these rows differ in a chosen column, by however little.
pub fn Rules.is_mixed(self, group: [Size]) -> Bool {
  proved require every row in group { row < @values.size }
  claim never panics

  group.any(row => @values[row] != @values[group[0]])
}

// Whether the groups are large enough, and any of their rows can be put together.
pub spec fn are_of_one_cohort(groups: [List<Size>], axes: [Axis], rules: Rules) -> Bool {
  can_mix_groups(groups, axes)
    and (every group in groups { group.size >= rules.min_size })
    and every row: Size {
      if is_grouped(row, groups) { row < rules.values.size }
    }
}

// Whether the groups are large enough, and make up a cohort that keeps the limits as a whole.
pub spec fn can_mend(groups: [List<Size>], axes: [Axis], rules: Rules) -> Bool {
  are_of_one_cohort(groups, axes, rules)
    and are_kept(rules.sensitives, groups.flat_map(group => group))
}
