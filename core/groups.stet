// Terms for claims about groups, each of which is a list of row indexes.

pub spec fn is_grouped(row: Int, groups: [List<Size>]) -> Bool {
  any group in groups { group.has(row) }
}

// How many seats a row has, in all the groups.
pub spec fn times_grouped(row: Size, groups: [List<Size>]) -> Int {
  claim result >= 0 and (result > 0) == is_grouped(row, groups)

  groups.sum(group => group.count_of(row))
}

// Whether no row is in two groups, or in one group twice.
pub spec fn are_disjoint(groups: [List<Size>]) -> Bool {
  every row: Size { times_grouped(row, groups) <= 1 }
}

pub spec fn have_same_rows(now: [List<Size>], before: [List<Size>]) -> Bool {
  every row: Size { times_grouped(row, now) == times_grouped(row, before) }
}

// Whether two lists have the rows of a third between them.
pub spec fn are_parts(near: [Size], far: [Size], whole: [Size]) -> Bool {
  near.size + far.size == whole.size and every row: Size {
    near.count_of(row) + far.count_of(row) == whole.count_of(row)
  }
}

// Whether a group is large enough, and too small to make two.
pub spec fn is_well_sized(group: [Size], min_size: Int) -> Bool {
  min_size <= group.size < 2 * min_size
}

// Whether `now` is `before` with nothing changed but which rows are in which group.
pub spec fn is_reshuffle(now: [List<Size>], before: [List<Size>]) -> Bool {
  now.size == before.size
    and (every at in 0..now.size { now[at].size == before[at].size })
    and have_same_rows(now, before)
}

pub proof fn joining_keeps_seats(groups: [List<Size>]) {
  claim every row: Size {
    groups.flat_map(group => group).count_of(row) == times_grouped(row, groups)
  }

  if not groups.is_empty() { joining_keeps_seats(groups[..groups.size - 1]) }
}

pub proof fn has_one_seat(groups: [List<Size>], index: Int, at: Int) {
  require are_disjoint(groups), 0 <= index < groups.size, 0 <= at < groups[index].size

  spec row = groups[index][at]
  claim not is_grouped(row, groups[..index]) and not groups[index][..at].has(row)
}

// Whether each group's rows are all from one of the cohorts.
pub spec fn keep_within(groups: [List<Size>], cohorts: [List<Size>]) -> Bool {
  every group in groups {
    any cohort in cohorts {
      every row in group { cohort.has(row) }
    }
  }
}
