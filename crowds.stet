// Blends a table's records into small crowds, so that no row stands out on the chosen columns.

pub module

// A valid table must never meet a bad index or an overflow. README.md lists the panics that are
// left.
must only panic explicitly

part proofs/crowds

import ./core/alike { Values, are_alike, are_all_in_crowds, existing_crowds, row_values }
import ./core/axis { Axis, can_mix }
import ./core/cohorts { kinships, viable_cohorts }
import ./core/column { Column }
import ./core/field {
  can_blend, covers_row, is_chosen, is_valid_table, read_columns, with_no_stand_ins,
}
import ./core/gather { gather }
import ./core/groups { have_same_rows, is_grouped, is_well_sized, keep_within, times_grouped }
import ./core/hierarchy
import ./core/improve { improve }
import ./core/limit { are_valid_limits, read_limits, seen }
import ./core/loss { group_loss, loses_no_more }
import ./core/mend { mend }
import ./core/neighbors { add_distinct_neighbors, neighboring_pairs }
import ./core/problem
import ./core/regather { regather }
import ./core/regroup { regroup }
import ./core/release { is_rising, release }
import ./core/rules { Rules }
import ./core/sensitive { Sensitive, are_kept, keeps_limits }
import ./core/withhold { cohorts_within_limits }

pub type Field = field.Field
pub type FieldWithStandIns = field.FieldWithStandIns
pub type Method = column.Method
pub type Hierarchy = hierarchy.Hierarchy
pub type HierarchyProblem = hierarchy.HierarchyProblem
pub type Problem = problem.Problem
pub type Cell = problem.Cell
pub type Limit = limit.Limit
pub type LimitProblem = problem.LimitProblem

// Only `rows` is meant to be shared. The rest is for the table's keeper.
pub data Blended {
  // The released rows, in their original order.
  rows: List<List<Text>>,
  // For each released row, its index in the original table.
  sources: List<Size>,
  // The indexes of the original rows that weren't released, in order.
  withheld: List<Size>,
  // For each column of the header, the share of its detail that was lost, from 0 to 1.
  distortions: List<F64>,
}

pub data Limited {
  blended: Blended,
  // Those of `blended.withheld` that would have been released without limits, in order.
  withheld_for_limits: List<Size>,
}

// Gathers similar rows into groups of at least `min_size`, and gives each group's rows the same
// values in the columns that `fields` names. `rows` doesn't include the header.
pub fn blend(header: [Text], rows: [List<Text>], fields: [Field], min_size: Int) -> Blended
    fails Problem uses nothing {
  spec plain = with_no_stand_ins(fields)

  // A valid table is never refused.
  claim succeeds == (min_size >= 1 and is_valid_table(header, rows, plain))

  // Nobody stands out.
  claim if succeeds {
    every row in result.rows {
      result.rows.count(other => look_alike(row, other, header, plain)) >= min_size
    }
  }

  // Each range or category covers the value that it replaced.
  claim if succeeds {
    result.sources.size == result.rows.size and every at, source in result.sources {
      source < rows.size and covers_row(result.rows[at], rows[source], header, plain)
    }
  }

  // Other fields are untouched.
  claim if succeeds {
    result.sources.size == result.rows.size and every at, source in result.sources {
      source < rows.size and keeps_other_fields(rows[source], result.rows[at], header, plain)
    }
  }

  // Each row is either released once, in its original order, or listed as withheld.
  claim if succeeds {
    (every at in 1..result.sources.size { result.sources[at - 1] < result.sources[at] })
      and every row in 0..rows.size { result.sources.has(row) != result.withheld.has(row) }
  }

  claim if succeeds {
    is_rising(result.withheld) and every row in result.withheld { row < rows.size }
  }

  // A row is withheld exactly when too few rows could be blended with it.
  claim if succeeds {
    every at, row in rows {
      result.withheld.has(at)
        == (rows.count(other => can_blend(row, other, header, plain)) < min_size)
    }
  }

  // The search comes to an end.
  claim terminates

  limited = blend_with_limits(header, rows, fields, min_size, []) catch LimitProblem(_) { never }
  limited.blended
}

// Does what `blend` does, and also keeps any one value of a sensitive column from being in too many
// of a crowd's rows. It withholds rows if that's the only way.
pub fn blend_with_limits(
  header: [Text],
  rows: [List<Text>],
  fields: [Field],
  min_size: Int,
  limits: [Limit],
) -> Limited fails Problem | LimitProblem uses nothing {
  spec plain = with_no_stand_ins(fields)

  // A limit that can't be met is never a failure.
  spec is_valid = min_size >= 1 and is_valid_table(header, rows, plain)
  claim succeeds == (is_valid and are_valid_limits(header, plain, limits))
  claim if is_valid and fails { fails LimitProblem }
  claim if not is_valid { fails Problem }

  // No crowd gives away a secret.
  claim if succeeds {
    every limit in limits { is_kept_by_crowds(limit, result.blended.rows, header, plain) }
  }

  // What `blend` promises of the released rows still holds.
  claim if succeeds {
    every row in result.blended.rows {
      result.blended.rows.count(other => look_alike(row, other, header, plain)) >= min_size
    }
  }

  claim if succeeds {
    result.blended.sources.size == result.blended.rows.size
      and every at, source in result.blended.sources {
        source < rows.size
          and covers_row(result.blended.rows[at], rows[source], header, plain)
          and keeps_other_fields(rows[source], result.blended.rows[at], header, plain)
      }
  }

  claim if succeeds {
    is_rising(result.blended.sources)
      and is_rising(result.blended.withheld)
      and (every row in result.blended.withheld { row < rows.size })
      and every row in 0..rows.size {
        result.blended.sources.has(row) != result.blended.withheld.has(row)
      }
  }

  // A withheld row is either one that `blend` would withhold, or is listed as withheld for a limit.
  claim if succeeds {
    every at, row in rows {
      if rows.count(other => can_blend(row, other, header, plain)) < min_size {
        result.blended.withheld.has(at) and not result.withheld_for_limits.has(at)
      } else {
        result.blended.withheld.has(at) == result.withheld_for_limits.has(at)
      }
    }
  }

  claim if succeeds {
    is_rising(result.withheld_for_limits)
      and every row in result.withheld_for_limits { row < rows.size }
  }

  claim if succeeds and limits.is_empty() { result.withheld_for_limits.is_empty() }
  claim terminates

  blend_with_stand_ins(header, rows, with_no_stand_ins(fields), min_size, limits)
}

// Does what `blend_with_limits` does, and takes a cell that matches one of its field's stand-ins as
// missing. Such a cell is never blended with anything else, and is released as that stand-in.
pub fn blend_with_stand_ins(
  header: [Text],
  rows: [List<Text>],
  fields: [FieldWithStandIns],
  min_size: Int,
  limits: [Limit] = [],
) -> Limited fails Problem | LimitProblem uses nothing {
  // A limit that can't be met is never a failure.
  spec is_valid = min_size >= 1 and is_valid_table(header, rows, fields)
  claim succeeds == (is_valid and are_valid_limits(header, fields, limits))
  claim if is_valid and fails { fails LimitProblem }
  claim if not is_valid { fails Problem }

  // No crowd gives away a secret.
  claim if succeeds {
    every limit in limits {
      is_kept_by_crowds(limit, result.blended.rows, header, fields)
    }
  }

  // Nobody stands out.
  claim if succeeds {
    every row in result.blended.rows {
      result.blended.rows.count(other => look_alike(row, other, header, fields)) >= min_size
    }
  }

  // A cell that matched a stand-in is still that stand-in, and any other is covered.
  claim if succeeds {
    result.blended.sources.size == result.blended.rows.size
      and every at, source in result.blended.sources {
        source < rows.size
          and covers_row(result.blended.rows[at], rows[source], header, fields)
          and keeps_other_fields(rows[source], result.blended.rows[at], header, fields)
      }
  }

  claim if succeeds {
    is_rising(result.blended.sources)
      and is_rising(result.blended.withheld)
      and (every row in result.blended.withheld { row < rows.size })
      and every row in 0..rows.size {
        result.blended.sources.has(row) != result.blended.withheld.has(row)
      }
  }

  // A withheld row either has too few possible companions, or is listed as withheld for a limit.
  claim if succeeds {
    every at, row in rows {
      if rows.count(other => can_blend(row, other, header, fields)) < min_size {
        result.blended.withheld.has(at) and not result.withheld_for_limits.has(at)
      } else {
        result.blended.withheld.has(at) == result.withheld_for_limits.has(at)
      }
    }
  }

  claim if succeeds {
    is_rising(result.withheld_for_limits)
      and every row in result.withheld_for_limits { row < rows.size }
  }

  claim if succeeds and limits.is_empty() { result.withheld_for_limits.is_empty() }
  claim terminates

  if min_size < 1 { fail Problem.min_size_below_one }
  columns = read_columns(header, rows, fields)
  sensitives = read_limits(header, rows, fields, limits)
  chosen = columns.filter_map(column => column)
  kin = kinships(rows.size, chosen)
  viable = viable_cohorts(kin, min_size)
  cohorts = cohorts_within_limits(viable, sensitives, min_size)
  proof kin_are_counted(kin, columns, header, rows, fields)

  // A cohort's rows can all be blended with each other, so any group made from one can be.
  proof kin_are_families(viable, kin, chosen)
  proof survivors_keep_within(cohorts, viable, sensitives, min_size)
  proof parts_are_families(cohorts, viable, chosen)

  kept = cohorts.flat_map(cohort => cohort)
  axes = chosen.map(column => Axis.of(column, kept))
  proof families_can_mix(cohorts, chosen, axes)
  values = row_values(rows.size, chosen)
  divisions = form_groups(cohorts, values, axes, min_size)
  var groups = divisions.flat_map(division => division)
  proof parts_are_families(groups, cohorts, chosen)
  var released = release(rows, columns, groups)

  // It's the crowds that have to keep the limits, and several groups may make one crowd.
  if not limits.is_empty()
      and not released.crowds(columns).all(crowd => keeps_limits(crowd, sensitives)) {
    groups = mend_groups(divisions, proof_only(cohorts), values, axes, min_size, sensitives)
    proof parts_are_families(groups, cohorts, chosen)
    released = release(rows, columns, groups)
    proof groups_make_crowds(released, groups, columns, sensitives, rows.size)
  }

  proof families_can_mix(groups, chosen, axes)
  proof agreeing_rows_look_alike(released.rows, columns, header, fields)
  proof released_rows_cover(released, groups, columns, header, rows, fields)
  proof crowds_keep_the_callers_limits(released, sensitives, limits, columns, header, rows, fields)

  viable_rows = Set.of(viable.flat_map(cohort => cohort))
  withheld_for_limits = released.withheld.filter(row => viable_rows.has(row))
  proof some_of_rising_rows_rise(released.withheld, viable_rows)
  prove every row in 0..rows.size { viable_rows.has(row) == is_grouped(row, viable) }
  prove every row in 0..rows.size { is_grouped(row, viable) or released.withheld.has(row) }
  prove every row in 0..rows.size {
    withheld_for_limits.has(row) == (released.withheld.has(row) and is_grouped(row, viable))
  }

  prove every at, row in rows {
    is_grouped(at, viable)
      == (rows.count(other => can_blend(row, other, header, fields)) >= min_size)
  }

  blended = Blended {
    rows: released.rows,
    sources: released.sources,
    withheld: released.withheld,
    distortions: distortions(columns, axes, groups),
  }

  Limited { blended, withheld_for_limits }
}

// Returns the groups that each cohort has without limits.
fn form_groups(
  cohorts: [List<Size>],
  values: [Values],
  axes: [Axis],
  min_size: Int,
) -> List<List<List<Size>>> {
  proved require min_size >= 1
  proved require every cohort in cohorts {
    cohort.size >= min_size and can_mix(cohort, axes) and every row in cohort { row < values.size }
  }

  claim never panics except [group_loss]
  claim are_groups_of(result.flat_map(division => division), cohorts, min_size)
  claim result.size == cohorts.size and every at, cohort in cohorts {
    is_division(result[at], cohort, values, axes, min_size)
      and every group in result[at] { group.size >= min_size }
  }

  var divisions = List<List<List<Size>>>()
  for at, cohort in cohorts {
    invariant are_groups_of(divisions.flat_map(division => division), cohorts[..at], min_size)

    divisions.push(divide(cohort, values, axes, min_size))
  }

  divisions
}

fn mend_groups(
  divisions: [List<List<Size>>],
  cohorts: ProofOnly<[List<Size>]>,
  values: [Values],
  axes: [Axis],
  min_size: Int,
  sensitives: [Sensitive],
) -> List<List<Size>> {
  proved require min_size >= 1 and not sensitives.is_empty()
  proved require every sensitive in sensitives { sensitive.secrets.size == values.size }
  proved require divisions.size == cohorts.size and every at, cohort in cohorts {
    min_size <= cohort.size <= Size.max_items()
      and can_mix(cohort, axes)
      and are_kept(sensitives, cohort)
      and (every group in divisions[at] { group.size >= min_size })
      and every row: Size { times_grouped(row, divisions[at]) == cohort.count_of(row) }
  }

  claim never panics except [group_loss]
  claim are_groups_of(result, cohorts, min_size)
  claim every group in result { are_kept(sensitives, group) }

  var groups = List<List<Size>>()
  for at, division in divisions {
    invariant are_groups_of(groups, cohorts[..at], min_size)

    rules = Rules { min_size, sensitives, values }
    proof a_division_can_be_mended(division, cohorts[at], axes, rules)
    groups.append(mend(division, axes, rules))
  }

  groups
}

// Divides one cohort into groups.
fn divide(cohort: [Size], values: [Values], axes: [Axis], min_size: Int) -> List<List<Size>> {
  proved require 1 <= min_size <= cohort.size and can_mix(cohort, axes)
  proved require every row in cohort { row < values.size }
  claim never panics except [group_loss]
  claim every group in result { group.size >= min_size }
  claim is_division(result, cohort, values, axes, min_size)

  if existing_crowds(cohort, values, min_size) is some(crowds) { return crowds }

  var groups = gather(cohort, axes, min_size)
  var pairs = neighboring_pairs(groups, axes)

  // The exchanges are finished first, so the rest can only better what they'd achieve alone.
  improve(edit groups, pairs, axes)
  add_distinct_neighbors(edit pairs, groups, values, axes)
  rules = Rules { min_size, sensitives: [], values }
  regroup(edit groups, pairs, axes, rules)
  regather(groups, axes, rules) else groups
}

// `axes` has an item for each column that was chosen.
fn distortions(columns: [Column?], axes: [Axis], groups: [List<Size>]) -> List<F64> {
  proved require every group in groups { not group.is_empty() and can_mix(group, axes) }
  proved require axes.size == columns.filter_map(column => column).size

  var shares = List.filled(columns.size, 0.0), next_axis = 0
  for at, column in columns {
    invariant next_axis == columns[..at].filter_map(done => done).size

    if column is none { continue }
    shares[at] = axes[next_axis].distortion(groups)
    next_axis += 1
  }

  shares
}

// If nobody in the cohort stands out, each row is only with its equals. Otherwise the groups are
// those that were gathered by all the columns, or others that lose no more than those.
spec fn is_division(
  groups: [List<Size>],
  cohort: [Size],
  values: [Values],
  axes: [Axis],
  min_size: Int,
) -> Bool {
  (every row: Size { times_grouped(row, groups) == cohort.count_of(row) })
    and if are_all_in_crowds(cohort, values, min_size) {
      every group in groups { are_alike(group, values) }
    } else {
      (every group in groups { is_well_sized(group, min_size) })
        and is_no_worse(groups, gather(cohort, axes, min_size), axes)
    }
}

spec fn are_groups_of(groups: [List<Size>], cohorts: [List<Size>], min_size: Int) -> Bool {
  have_same_rows(groups, cohorts)
    and keep_within(groups, cohorts)
    and every group in groups { group.size >= min_size }
}

spec fn is_no_worse(now: [List<Size>], before: [List<Size>], axes: [Axis]) -> Bool {
  now == before or loses_no_more(now, before, axes)
}

// Whether two rows are the same in all the chosen fields.
spec fn look_alike(a: [Text], b: [Text], header: [Text], fields: [FieldWithStandIns]) -> Bool {
  every at, name in header {
    if is_chosen(name, fields) { a.get(at) == b.get(at) }
  }
}

// Whether each value that a limit applies to is in no more than its share of any crowd's rows.
spec fn is_kept_by_crowds(
  limit: Limit,
  rows: [List<Text>],
  header: [Text],
  fields: [FieldWithStandIns],
) -> Bool {
  every at, name in header {
    every row in rows {
      if name == limit.column and limit.applies_to(cell_of(row, at)) {
        100 * rows.count(
          other => look_alike(row, other, header, fields)
            and seen(cell_of(other, at)) == seen(cell_of(row, at))
        ) <= limit.percent * rows.count(other => look_alike(row, other, header, fields))
      }
    }
  }
}

spec fn cell_of(row: [Text], at: Int) -> Str { row.get(at) else "" }

spec fn keeps_other_fields(
  original: [Text],
  blended: [Text],
  header: [Text],
  fields: [FieldWithStandIns],
) -> Bool {
  blended.size == original.size and every at, name in header {
    is_chosen(name, fields) or blended.get(at) == original.get(at)
  }
}
