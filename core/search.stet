// The top of the search for groups. A cohort is a set of rows that can all be blended with each
// other, and each goes through these steps in order. Each step is in the file of its name.
//
// 1. `gather` forms the first groups, each from the most remote row and its closest companions.
// 2. `improve` exchanges rows between neighboring groups, so no group's size changes.
// 3. `regroup` lets the sizes vary. It also moves rows, breaks groups up and splits large ones.
// 4. `regather` starts again if that blurred rows which were already in crowds. It forms groups
//    around those crowds and regroups them, and its answer is taken unless it loses more.
// 5. `mend` runs only if a crowd would be released over a limit. It merges and divides the groups
//    until they keep the limits, and regroups them within those.
//
// The first four take no notice of limits, and after the first, none of them may raise the loss.
// Mending may.

part proofs/search

import ./alike { Values, are_alike, are_all_in_crowds, existing_crowds, row_values }
import ./axis { Axis, can_mix }
import ./cohorts { are_families }
import ./column { Column }
import ./gather { gather }
import ./groups {
  are_disjoint, have_same_rows, is_grouped, is_well_sized, keep_within, times_grouped,
}
import ./improve { improve }
import ./loss { group_loss, loses_no_more }
import ./mend { mend }
import ./neighbors { add_distinct_neighbors, neighboring_pairs }
import ./regather { regather }
import ./regroup { regroup }
import ./release { Release, agree, is_rising, keeps_other_cells, release, shows_group }
import ./rules { Rules }
import ./sensitive { Sensitive, are_kept, keeps_limits }

// `distortions` has an item for each column of the table.
pub data Outcome { groups: List<List<Size>>, released: Release, distortions: List<F64> }

// Groups the cohorts' rows, and writes them out with their groups' values. Any other row is
// withheld. `columns` has none for a column that wasn't chosen, and `chosen` has the others.
pub fn blend_cohorts(
  rows: [List<Text>],
  columns: [Column?],
  chosen: [Column],
  cohorts: [List<Size>],
  min_size: Int,
  sensitives: [Sensitive],
) -> Outcome {
  proved require identical(chosen, columns.filter_map(column => column))
  proved require min_size >= 1 and every row in rows { row.size == columns.size }
  proved require every row in 0..rows.size {
    every column in chosen { column.family_of(row) is not none }
  }

  proved require every sensitive in sensitives { sensitive.secrets.size == rows.size }
  proved require are_disjoint(cohorts) and are_families(cohorts, chosen)
  proved require every cohort in cohorts {
    cohort.size >= min_size
      and are_kept(sensitives, cohort)
      and every row in cohort { row < rows.size }
  }

  // Every crowd is large enough, and keeps the limits.
  claim every row in result.released.rows {
    result.released.rows.count(other => agree(row, other, columns)) >= min_size
      and are_kept(sensitives, result.released.crowd_of(row, columns))
  }

  // Each released row has its own group's values, and its own other cells.
  claim are_families(result.groups, chosen)
  claim result.released.sources.size == result.released.rows.size
  claim every at, source in result.released.sources {
    source < rows.size
      and keeps_other_cells(rows[source], result.released.rows[at], columns)
      and any group in result.groups {
        group.has(source)
          and shows_group(result.released.rows[at], columns, result.released.precisions, group)
      }
  }

  // The cohorts' rows are released in order, and the others are listed as withheld.
  claim is_rising(result.released.sources) and is_rising(result.released.withheld)
  claim every row in result.released.withheld { row < rows.size }
  claim every row in 0..rows.size {
    result.released.sources.has(row) == is_grouped(row, cohorts)
      and result.released.withheld.has(row) != is_grouped(row, cohorts)
  }

  kept = cohorts.flat_map(cohort => cohort)
  axes = chosen.map(column => Axis.of(column, kept))
  values = row_values(rows.size, chosen)
  proof families_can_mix(cohorts, chosen, axes)

  groupings = form_groups(cohorts, values, axes, min_size)
  var groups = groupings.flat_map(grouping => grouping)
  proof parts_are_families(groups, cohorts, chosen)
  var released = release(rows, columns, groups)

  // It's the crowds that have to keep the limits, and several groups may make one crowd.
  if not sensitives.is_empty()
      and not released.crowds(columns).all(crowd => keeps_limits(crowd, sensitives)) {
    groups = mend_groups(groupings, proof_only(cohorts), values, axes, min_size, sensitives)
    proof parts_are_families(groups, cohorts, chosen)
    released = release(rows, columns, groups)
    proof groups_make_crowds(released, groups, columns, sensitives, rows.size)
  }

  proof families_can_mix(groups, chosen, axes)
  Outcome { distortions: distortions(columns, axes, groups), groups, released }
}

// Returns the groups that each cohort has without limits.
fn form_groups(
  cohorts: [List<Size>],
  values: [Values],
  axes: [Axis],
  min_size: Int,
) -> List<List<List<Size>>> {
  proved require min_size >= 1
  proved require every cohort in cohorts {
    cohort.size >= min_size and can_mix(cohort, axes) and every row in cohort { row < values.size }
  }

  claim never panics except [group_loss]
  claim are_groups_of(result.flat_map(grouping => grouping), cohorts, min_size)
  claim result.size == cohorts.size and every at, cohort in cohorts {
    is_grouping_of(result[at], cohort, values, axes, min_size)
      and every group in result[at] { group.size >= min_size }
  }

  var groupings = List<List<List<Size>>>()
  for at, cohort in cohorts {
    invariant are_groups_of(groupings.flat_map(grouping => grouping), cohorts[..at], min_size)

    groupings.push(group_cohort(cohort, values, axes, min_size))
  }

  groupings
}

// If nobody stands out, there's no search. Otherwise this runs the first four steps.
fn group_cohort(cohort: [Size], values: [Values], axes: [Axis], min_size: Int) -> List<List<Size>> {
  proved require 1 <= min_size <= cohort.size and can_mix(cohort, axes)
  proved require every row in cohort { row < values.size }
  claim never panics except [group_loss]
  claim every group in result { group.size >= min_size }
  claim is_grouping_of(result, cohort, values, axes, min_size)

  if existing_crowds(cohort, values, min_size) is some(crowds) { return crowds }

  var groups = gather(cohort, axes, min_size)
  var pairs = neighboring_pairs(groups, axes)

  // The exchanges are finished first, so the rest can only better what they'd achieve alone.
  improve(edit groups, pairs, axes)
  add_distinct_neighbors(edit pairs, groups, values, axes)
  rules = Rules { min_size, sensitives: [], values }
  regroup(edit groups, pairs, axes, rules)
  regather(groups, axes, rules) else groups
}

// Returns the groups of all the cohorts, once each cohort's have been mended.
fn mend_groups(
  groupings: [List<List<Size>>],
  cohorts: ProofOnly<[List<Size>]>,
  values: [Values],
  axes: [Axis],
  min_size: Int,
  sensitives: [Sensitive],
) -> List<List<Size>> {
  proved require min_size >= 1 and not sensitives.is_empty()
  proved require every sensitive in sensitives { sensitive.secrets.size == values.size }
  proved require groupings.size == cohorts.size and every at, cohort in cohorts {
    min_size <= cohort.size <= Size.max_items()
      and can_mix(cohort, axes)
      and are_kept(sensitives, cohort)
      and (every group in groupings[at] { group.size >= min_size })
      and every row: Size { times_grouped(row, groupings[at]) == cohort.count_of(row) }
  }

  claim never panics except [group_loss]
  claim are_groups_of(result, cohorts, min_size)
  claim every group in result { are_kept(sensitives, group) }

  var groups = List<List<Size>>()
  for at, grouping in groupings {
    invariant are_groups_of(groups, cohorts[..at], min_size)

    rules = Rules { min_size, sensitives, values }
    proof a_grouping_can_be_mended(grouping, cohorts[at], axes, rules)
    groups.append(mend(grouping, axes, rules))
  }

  groups
}

// `axes` has an item for each column that was chosen.
fn distortions(columns: [Column?], axes: [Axis], groups: [List<Size>]) -> List<F64> {
  proved require every group in groups { not group.is_empty() and can_mix(group, axes) }
  proved require axes.size == columns.filter_map(column => column).size

  var shares = List.filled(columns.size, 0.0), next_axis = 0
  for at, column in columns {
    invariant next_axis == columns[..at].filter_map(done => done).size

    if column is none { continue }
    shares[at] = axes[next_axis].distortion(groups)
    next_axis += 1
  }

  shares
}

// If nobody in the cohort stands out, each row is only with its equals. Otherwise the groups are
// those that were gathered by all the columns, or others that lose no more than those.
spec fn is_grouping_of(
  groups: [List<Size>],
  cohort: [Size],
  values: [Values],
  axes: [Axis],
  min_size: Int,
) -> Bool {
  (every row: Size { times_grouped(row, groups) == cohort.count_of(row) })
    and if are_all_in_crowds(cohort, values, min_size) {
      every group in groups { are_alike(group, values) }
    } else {
      (every group in groups { is_well_sized(group, min_size) })
        and is_no_worse(groups, gather(cohort, axes, min_size), axes)
    }
}

spec fn are_groups_of(groups: [List<Size>], cohorts: [List<Size>], min_size: Int) -> Bool {
  have_same_rows(groups, cohorts)
    and keep_within(groups, cohorts)
    and every group in groups { group.size >= min_size }
}

spec fn is_no_worse(now: [List<Size>], before: [List<Size>], axes: [Axis]) -> Bool {
  now == before or loses_no_more(now, before, axes)
}
