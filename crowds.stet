// Blends a table's records into small crowds, so that no row stands out on the chosen columns.

pub module

// A valid table must never meet a bad index or an overflow. README.md lists the panics that are
// left.
must only panic explicitly

part proofs/crowds

import ./core/cohorts { kinships, viable_cohorts }
import ./core/column
import ./core/field {
  can_blend, covers_row, is_chosen, is_valid_table, read_columns, with_no_stand_ins,
}
import ./core/groups { is_grouped }
import ./core/hierarchy
import ./core/limit { are_valid_limits, read_limits, seen }
import ./core/problem
import ./core/release { is_rising }
import ./core/search { Outcome, blend_cohorts }
import ./core/withhold { cohorts_within_limits }

pub type Field = field.Field
pub type FieldWithStandIns = field.FieldWithStandIns
pub type Method = column.Method
pub type Hierarchy = hierarchy.Hierarchy
pub type HierarchyProblem = hierarchy.HierarchyProblem
pub type Problem = problem.Problem
pub type Cell = problem.Cell
pub type Limit = limit.Limit
pub type LimitProblem = problem.LimitProblem

// Only `rows` is meant to be shared. The rest is for the table's keeper.
pub data Blended {
  // The released rows, in their original order.
  rows: List<List<Text>>,
  // For each released row, its index in the original table.
  sources: List<Size>,
  // The indexes of the original rows that weren't released, in order.
  withheld: List<Size>,
  // For each column of the header, the share of its detail that was lost, from 0 to 1.
  distortions: List<F64>,
}

pub data Limited {
  blended: Blended,
  // Those of `blended.withheld` that would have been released without limits, in order.
  withheld_for_limits: List<Size>,
}

// Gathers similar rows into groups of at least `min_size`, and gives each group's rows the same
// values in the columns that `fields` names. `rows` doesn't include the header.
pub fn blend(header: [Text], rows: [List<Text>], fields: [Field], min_size: Int) -> Blended
    fails Problem uses nothing {
  spec plain = with_no_stand_ins(fields)

  // A valid table is never refused.
  claim succeeds == (min_size >= 1 and is_valid_table(header, rows, plain))

  // Nobody stands out.
  claim if succeeds {
    every row in result.rows {
      result.rows.count(other => look_alike(row, other, header, plain)) >= min_size
    }
  }

  // Each range or category covers the value that it replaced.
  claim if succeeds {
    result.sources.size == result.rows.size and every at, source in result.sources {
      source < rows.size and covers_row(result.rows[at], rows[source], header, plain)
    }
  }

  // Other fields are untouched.
  claim if succeeds {
    result.sources.size == result.rows.size and every at, source in result.sources {
      source < rows.size and keeps_other_fields(rows[source], result.rows[at], header, plain)
    }
  }

  // Each row is either released once, in its original order, or listed as withheld.
  claim if succeeds {
    (every at in 1..result.sources.size { result.sources[at - 1] < result.sources[at] })
      and every row in 0..rows.size { result.sources.has(row) != result.withheld.has(row) }
  }

  claim if succeeds {
    is_rising(result.withheld) and every row in result.withheld { row < rows.size }
  }

  // A row is withheld exactly when too few rows could be blended with it.
  claim if succeeds {
    every at, row in rows {
      result.withheld.has(at)
        == (rows.count(other => can_blend(row, other, header, plain)) < min_size)
    }
  }

  // The search comes to an end.
  claim terminates

  limited = blend_with_limits(header, rows, fields, min_size, []) catch LimitProblem(_) { never }
  limited.blended
}

// Does what `blend` does, and also keeps any one value of a sensitive column from being in too many
// of a crowd's rows. It withholds rows if that's the only way.
pub fn blend_with_limits(
  header: [Text],
  rows: [List<Text>],
  fields: [Field],
  min_size: Int,
  limits: [Limit],
) -> Limited fails Problem | LimitProblem uses nothing {
  spec plain = with_no_stand_ins(fields)

  // A limit that can't be met is never a failure.
  spec is_valid = min_size >= 1 and is_valid_table(header, rows, plain)
  claim succeeds == (is_valid and are_valid_limits(header, plain, limits))
  claim if is_valid and fails { fails LimitProblem }
  claim if not is_valid { fails Problem }

  // No crowd gives away a secret.
  claim if succeeds {
    every limit in limits { is_kept_by_crowds(limit, result.blended.rows, header, plain) }
  }

  // What `blend` promises of the released rows still holds.
  claim if succeeds {
    every row in result.blended.rows {
      result.blended.rows.count(other => look_alike(row, other, header, plain)) >= min_size
    }
  }

  claim if succeeds {
    result.blended.sources.size == result.blended.rows.size
      and every at, source in result.blended.sources {
        source < rows.size
          and covers_row(result.blended.rows[at], rows[source], header, plain)
          and keeps_other_fields(rows[source], result.blended.rows[at], header, plain)
      }
  }

  claim if succeeds {
    is_rising(result.blended.sources)
      and is_rising(result.blended.withheld)
      and (every row in result.blended.withheld { row < rows.size })
      and every row in 0..rows.size {
        result.blended.sources.has(row) != result.blended.withheld.has(row)
      }
  }

  // A withheld row is either one that `blend` would withhold, or is listed as withheld for a limit.
  claim if succeeds {
    every at, row in rows {
      if rows.count(other => can_blend(row, other, header, plain)) < min_size {
        result.blended.withheld.has(at) and not result.withheld_for_limits.has(at)
      } else {
        result.blended.withheld.has(at) == result.withheld_for_limits.has(at)
      }
    }
  }

  claim if succeeds {
    is_rising(result.withheld_for_limits)
      and every row in result.withheld_for_limits { row < rows.size }
  }

  claim if succeeds and limits.is_empty() { result.withheld_for_limits.is_empty() }
  claim terminates

  blend_with_stand_ins(header, rows, with_no_stand_ins(fields), min_size, limits)
}

// Does what `blend_with_limits` does, and takes a cell that matches one of its field's stand-ins as
// missing. Such a cell is never blended with anything else, and is released as that stand-in.
pub fn blend_with_stand_ins(
  header: [Text],
  rows: [List<Text>],
  fields: [FieldWithStandIns],
  min_size: Int,
  limits: [Limit] = [],
) -> Limited fails Problem | LimitProblem uses nothing {
  // A limit that can't be met is never a failure.
  spec is_valid = min_size >= 1 and is_valid_table(header, rows, fields)
  claim succeeds == (is_valid and are_valid_limits(header, fields, limits))
  claim if is_valid and fails { fails LimitProblem }
  claim if not is_valid { fails Problem }

  // No crowd gives away a secret.
  claim if succeeds {
    every limit in limits {
      is_kept_by_crowds(limit, result.blended.rows, header, fields)
    }
  }

  // Nobody stands out.
  claim if succeeds {
    every row in result.blended.rows {
      result.blended.rows.count(other => look_alike(row, other, header, fields)) >= min_size
    }
  }

  // A cell that matched a stand-in is still that stand-in, and any other is covered.
  claim if succeeds {
    result.blended.sources.size == result.blended.rows.size
      and every at, source in result.blended.sources {
        source < rows.size
          and covers_row(result.blended.rows[at], rows[source], header, fields)
          and keeps_other_fields(rows[source], result.blended.rows[at], header, fields)
      }
  }

  claim if succeeds {
    is_rising(result.blended.sources)
      and is_rising(result.blended.withheld)
      and (every row in result.blended.withheld { row < rows.size })
      and every row in 0..rows.size {
        result.blended.sources.has(row) != result.blended.withheld.has(row)
      }
  }

  // A withheld row either has too few possible companions, or is listed as withheld for a limit.
  claim if succeeds {
    every at, row in rows {
      if rows.count(other => can_blend(row, other, header, fields)) < min_size {
        result.blended.withheld.has(at) and not result.withheld_for_limits.has(at)
      } else {
        result.blended.withheld.has(at) == result.withheld_for_limits.has(at)
      }
    }
  }

  claim if succeeds {
    is_rising(result.withheld_for_limits)
      and every row in result.withheld_for_limits { row < rows.size }
  }

  claim if succeeds and limits.is_empty() { result.withheld_for_limits.is_empty() }
  claim terminates

  if min_size < 1 { fail Problem.min_size_below_one }
  columns = read_columns(header, rows, fields)
  sensitives = read_limits(header, rows, fields, limits)

  chosen = columns.filter_map(column => column)
  kin = kinships(rows.size, chosen)
  viable = viable_cohorts(kin, min_size)
  cohorts = cohorts_within_limits(viable, sensitives, min_size)
  proof survivors_are_families(cohorts, viable, kin, chosen, sensitives, min_size)

  Outcome { groups, released, distortions } =
    blend_cohorts(rows, columns, chosen, cohorts, min_size, sensitives)
  withheld_for_limits = rows_in_cohorts(released.withheld, viable)

  // These carry what's proved of the columns over to the caller's own cells.
  proof kin_are_counted(kin, columns, header, rows, fields)
  proof agreeing_rows_look_alike(released.rows, columns, header, fields)
  proof released_rows_cover(released, groups, columns, header, rows, fields)
  proof crowds_keep_the_callers_limits(released, sensitives, limits, columns, header, rows, fields)

  blended = Blended {
    rows: released.rows,
    sources: released.sources,
    withheld: released.withheld,
    distortions,
  }

  Limited { blended, withheld_for_limits }
}

// Returns those of these rows that are in any of the cohorts.
fn rows_in_cohorts(rows: [Size], cohorts: [List<Size>]) -> List<Size> {
  claim if is_rising(rows) { is_rising(result) }
  claim every row: Size {
    result.has(row) == (rows.has(row) and is_grouped(row, cohorts))
  }

  members = Set.of(cohorts.flat_map(cohort => cohort))
  proof some_of_rising_rows_rise(rows, members)
  rows.filter(row => members.has(row))
}

// Whether two rows are the same in all the chosen fields.
spec fn look_alike(a: [Text], b: [Text], header: [Text], fields: [FieldWithStandIns]) -> Bool {
  every at, name in header {
    if is_chosen(name, fields) { a.get(at) == b.get(at) }
  }
}

// Whether each value that a limit applies to is in no more than its share of any crowd's rows.
spec fn is_kept_by_crowds(
  limit: Limit,
  rows: [List<Text>],
  header: [Text],
  fields: [FieldWithStandIns],
) -> Bool {
  every at, name in header {
    every row in rows {
      if name == limit.column and limit.applies_to(cell_of(row, at)) {
        100 * rows.count(
          other => look_alike(row, other, header, fields)
            and seen(cell_of(other, at)) == seen(cell_of(row, at))
        ) <= limit.percent * rows.count(other => look_alike(row, other, header, fields))
      }
    }
  }
}

spec fn cell_of(row: [Text], at: Int) -> Str { row.get(at) else "" }

spec fn keeps_other_fields(
  original: [Text],
  blended: [Text],
  header: [Text],
  fields: [FieldWithStandIns],
) -> Bool {
  blended.size == original.size and every at, name in header {
    is_chosen(name, fields) or blended.get(at) == original.get(at)
  }
}
