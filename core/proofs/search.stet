// The steps that show that the search's groups can be measured, mended and released.

part of search

import ../groups { joining_keeps_seats }
import ../rules { can_mend }
import ../sensitive { all_keep_together, order_keeps_limits }

proof fn parts_are_families(groups: [List<Size>], cohorts: [List<Size>], columns: [Column]) {
  require are_families(cohorts, columns), keep_within(groups, cohorts)
  claim are_families(groups, columns)
}

proof fn families_can_mix(groups: [List<Size>], columns: [Column], axes: [Axis]) {
  require are_families(groups, columns), axes.size == columns.size
  require every at, column in columns { axes[at].measures(column) }
  claim every group in groups { can_mix(group, axes) }
}

// A crowd is made of whole groups, so it keeps the limits if they do.
proof fn groups_make_crowds(
  released: Release,
  groups: [List<Size>],
  columns: [Column?],
  sensitives: [Sensitive],
  row_count: Int,
) {
  require released.keeps_together(groups, columns),
    are_disjoint(groups),
    is_rising(released.sources)
  require every group in groups { are_kept(sensitives, group) }
  require every row: Size { released.sources.has(row) == is_grouped(row, groups) }
  claim every row in released.rows { are_kept(sensitives, released.crowd_of(row, columns)) } by {
    spec crowd = released.crowd_of(row, columns)
    a_crowd_has_its_rows_once(released, released.rows.size, row, columns)
    whole_groups_keep_limits(crowd, groups, sensitives)
  }
}

proof fn a_crowd_has_its_rows_once(released: Release, end: Int, row: [Text], columns: [Column?]) {
  decreases end

  require released.sources.size == released.rows.size, 0 <= end <= released.rows.size
  require is_rising(released.sources)

  spec crowd = released.crowd_before(end, row, columns)
  claim every source: Size { crowd.count_of(source) <= 1 }
  claim every source in crowd { released.sources[..end].has(source) }
  claim every at in 0..end {
    crowd.has(released.sources[at]) == agree(row, released.rows[at], columns)
  }

  if end > 0 {
    a_crowd_has_its_rows_once(released, end - 1, row, columns)
    prove every at in 0..end - 1 { released.sources[at] < released.sources[end - 1] }
  }
}

proof fn whole_groups_keep_limits(crowd: [Size], groups: [List<Size>], sensitives: [Sensitive]) {
  require are_disjoint(groups), every group in groups { are_kept(sensitives, group) }
  require every row: Size { crowd.count_of(row) <= 1 }
  require every row in crowd { is_grouped(row, groups) }
  require every group in groups {
    every a in group {
      every b in group { crowd.has(a) == crowd.has(b) }
    }
  }

  claim are_kept(sensitives, crowd)

  spec parts = groups.filter(group => group.all(row => crowd.has(row)))
  prove every row: Size { times_grouped(row, parts) <= times_grouped(row, groups) }
  prove every row: Size { is_grouped(row, parts) == crowd.has(row) }
  joining_keeps_seats(parts)
  all_keep_together(sensitives, parts)
  order_keeps_limits(sensitives, parts.flat_map(group => group), crowd)
}

proof fn a_grouping_can_be_mended(
  groups: [List<Size>],
  cohort: [Size],
  axes: [Axis],
  rules: Rules,
) {
  require rules.are_valid(), not rules.sensitives.is_empty()
  require can_mix(cohort, axes), are_kept(rules.sensitives, cohort)
  require every group in groups { group.size >= rules.min_size }
  require every row: Size { times_grouped(row, groups) == cohort.count_of(row) }
  claim can_mend(groups, axes, rules)

  prove rules.sensitives[0].has_rows(cohort)

  joining_keeps_seats(groups)
  order_keeps_limits(rules.sensitives, cohort, groups.flat_map(group => group))
}
