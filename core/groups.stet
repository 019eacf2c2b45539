// Terms for claims about groups, each of which is a list of row indexes.

pub spec fn is_grouped(row: Int, groups: [List<Size>]) -> Bool {
  any group in groups { group.has(row) }
}

// Whether `now` is `before` with nothing changed but which rows are in which group.
pub spec fn is_reshuffle(now: [List<Size>], before: [List<Size>]) -> Bool {
  now.size == before.size
    and (every at in 0..now.size { now[at].size == before[at].size })
    and every row: Size { is_grouped(row, now) == is_grouped(row, before) }
}
