// The steps that carry what's proved of the columns over to the caller's own cells.

part of crowds

import ../core/cohorts { Kinship, are_families, are_kinships, have_one_kinship }
import ../core/column { Column, a_family_can_blend, a_shared_cell_covers }
import ../core/field { holds_table }
import ../core/groups { keep_within }
import ../core/limit { hold_limits }
import ../core/release { Release, agree, keeps_other_cells, shows_group }
import ../core/sensitive { Secret, Sensitive, are_kept }
import ../core/withhold { survivors }

proof fn kin_are_counted(
  kin: [Kinship],
  columns: [Column?],
  header: [Text],
  rows: [List<Text>],
  fields: [FieldWithStandIns],
) {
  require holds_table(columns, header, rows, fields), kin.size == rows.size
  require every at, name in header { (columns[at] is not none) == is_chosen(name, fields) }
  require are_kinships(kin, columns.filter_map(column => column))
  claim every at, row in rows {
    rows.count(other => can_blend(row, other, header, fields))
      == kin.count(other => other == kin[at])
  } by {
    prove every other in 0..rows.size {
      can_blend(row, rows[other], header, fields) == (kin[other] == kin[at])
    } by {
      kin_can_blend(columns, header, rows, fields, at, other)
    }
  }
}

proof fn kin_can_blend(
  columns: [Column?],
  header: [Text],
  rows: [List<Text>],
  fields: [FieldWithStandIns],
  a: Size,
  b: Size,
) {
  require holds_table(columns, header, rows, fields), a < rows.size, b < rows.size
  require every at, name in header { (columns[at] is not none) == is_chosen(name, fields) }
  claim can_blend(rows[a], rows[b], header, fields)
    == every column in columns.filter_map(column => column) {
      column.family_of(a) == column.family_of(b)
    }

  prove every at, name in header {
    every field in fields {
      if field.column == name and columns[at] is some(column) {
        field.can_blend_cells(rows[a][at], rows[b][at])
          == (column.family_of(a) == column.family_of(b))
      }
    }
  } by {
    if field.column == name and columns[at] is some(column) {
      a_family_can_blend(column, field.method, field.stand_ins, a, rows[a][at], b, rows[b][at])
    }
  }
}

proof fn released_rows_cover(
  released: Release,
  groups: [List<Size>],
  columns: [Column?],
  header: [Text],
  rows: [List<Text>],
  fields: [FieldWithStandIns],
) {
  require holds_table(columns, header, rows, fields), released.sources.size == released.rows.size
  require are_families(groups, columns.filter_map(column => column))
  require every at, source in released.sources {
    source < rows.size and any group in groups {
      group.has(source) and shows_group(released.rows[at], columns, released.precisions, group)
    }
  }

  claim every at, source in released.sources {
    covers_row(released.rows[at], rows[source], header, fields)
  } by {
    prove every group in groups {
      if group.has(source) and shows_group(released.rows[at], columns, released.precisions, group) {
        covers_row(released.rows[at], rows[source], header, fields)
      }
    } by {
      prove every index, name in header {
        every field in fields {
          if field.column == name { field.covers(released.rows[at][index], rows[source][index]) }
        }
      } by {
        if columns[index] is some(column) {
          a_shared_cell_covers(
            column,
            field.method,
            field.stand_ins,
            released.rows[at][index],
            group,
            released.precisions[index],
            source,
            rows[source][index],
          )
        }
      }
    }
  }
}

proof fn agreeing_rows_look_alike(
  rows: [List<Text>],
  columns: [Column?],
  header: [Text],
  fields: [FieldWithStandIns],
) {
  require columns.size == header.size
  require every at, name in header { (columns[at] is not none) == is_chosen(name, fields) }
  claim every row in rows {
    rows.count(other => look_alike(row, other, header, fields))
      == rows.count(other => agree(row, other, columns))
  }
}

// A cohort's rows can all be blended with each other, so those that survive the limits can be.
proof fn survivors_are_families(
  cohorts: [List<Size>],
  viable: [List<Size>],
  kin: [Kinship],
  chosen: [Column],
  sensitives: [Sensitive],
  min_size: Int,
) {
  require are_kinships(kin, chosen), every cohort in viable { have_one_kinship(cohort, kin) }
  require every left in cohorts {
    any cohort in viable { left == survivors(cohort, sensitives) }
  }

  require every cohort in viable {
    cohort.size >= min_size
      and (survivors(cohort, sensitives).size < min_size
        or any left in cohorts { left == survivors(cohort, sensitives) })
  }

  claim keep_within(cohorts, viable) and are_families(cohorts, chosen)
  claim if sensitives.is_empty() {
    every row: Size {
      if is_grouped(row, viable) { is_grouped(row, cohorts) }
    }
  }

  prove are_families(viable, chosen) and keep_within(cohorts, viable)
}

proof fn crowds_keep_the_callers_limits(
  released: Release,
  sensitives: [Sensitive],
  limits: [Limit],
  columns: [Column?],
  header: [Text],
  rows: [List<Text>],
  fields: [FieldWithStandIns],
) {
  require hold_limits(sensitives, header, rows, limits), are_valid_limits(header, fields, limits)
  require columns.size == header.size, released.sources.size == released.rows.size
  require every at, name in header { (columns[at] is not none) == is_chosen(name, fields) }
  require every at, source in released.sources {
    source < rows.size and keeps_other_cells(rows[source], released.rows[at], columns)
  }

  require every row in released.rows { are_kept(sensitives, released.crowd_of(row, columns)) }
  claim every index, limit in limits {
    is_kept_by_crowds(limit, released.rows, header, fields)
  } by {
    prove every at, name in header {
      every place, row in released.rows {
        if name == limit.column and limit.applies_to(cell_of(row, at)) {
          100 * released.rows.count(
            other => look_alike(row, other, header, fields)
              and seen(cell_of(other, at)) == seen(cell_of(row, at))
          ) <= limit.percent * released.rows.count(other => look_alike(row, other, header, fields))
        }
      }
    } by {
      if name == limit.column and limit.applies_to(cell_of(row, at)) {
        if sensitives[index].secrets[released.sources[place]] is some(secret) {
          a_crowd_is_counted(
            released,
            released.rows.size,
            row,
            at,
            sensitives[index],
            secret,
            columns,
            header,
            fields,
          )
        }
      }
    }
  }
}

// Counting a crowd's secrets by their sources is the same as counting its released cells.
proof fn a_crowd_is_counted(
  released: Release,
  end: Int,
  row: [Text],
  at: Int,
  sensitive: Sensitive,
  secret: Secret,
  columns: [Column?],
  header: [Text],
  fields: [FieldWithStandIns],
) {
  decreases end

  require released.sources.size == released.rows.size, 0 <= end <= released.rows.size
  require columns.size == header.size
  require every index, name in header { (columns[index] is not none) == is_chosen(name, fields) }
  require every other, source in released.sources {
    sensitive.marks(source, secret)
      == (seen(cell_of(released.rows[other], at)) == seen(cell_of(row, at)))
  }

  spec crowd = released.crowd_before(end, row, columns)
  claim crowd.size == released.rows[..end].count(other => look_alike(row, other, header, fields))
  claim sensitive.count(secret, crowd) == released.rows[..end].count(
    other => look_alike(row, other, header, fields)
      and seen(cell_of(other, at)) == seen(cell_of(row, at))
  )

  if end > 0 {
    a_crowd_is_counted(released, end - 1, row, at, sensitive, secret, columns, header, fields)
  }
}

proof fn some_of_rising_rows_rise(rows: [Size], wanted: Set<Size>) {
  claim if is_rising(rows) { is_rising(rows.filter(row => wanted.has(row))) }

  if is_rising(rows) and rows.last() is some(last) {
    spec earlier = rows[..rows.size - 1]
    some_of_rising_rows_rise(earlier, wanted)
    prove every at in 0..earlier.size { rows[at] < last }
  }
}
