// The steps that carry what's proved of the columns over to the caller's own cells.

part of crowds

import ../core/cohorts { Kinship, are_families, are_kinships, have_one_kinship }
import ../core/column { a_family_can_blend, a_shared_cell_covers }
import ../core/field { holds_table }
import ../core/release { Release, agree, shows_group }

proof fn kin_are_counted(
  kin: [Kinship],
  columns: [Column?],
  header: [Text],
  rows: [List<Text>],
  fields: [Field],
) {
  require holds_table(columns, header, rows, fields), kin.size == rows.size
  require every at, name in header { (columns[at] is not none) == is_chosen(name, fields) }
  require are_kinships(kin, columns.filter_map(column => column))
  claim every at, row in rows {
    rows.count(other => can_blend(row, other, header, fields))
      == kin.count(other => other == kin[at])
  } by {
    prove every other in 0..rows.size {
      can_blend(row, rows[other], header, fields) == (kin[other] == kin[at])
    } by {
      kin_can_blend(columns, header, rows, fields, at, other)
    }
  }
}

proof fn kin_can_blend(
  columns: [Column?],
  header: [Text],
  rows: [List<Text>],
  fields: [Field],
  a: Size,
  b: Size,
) {
  require holds_table(columns, header, rows, fields), a < rows.size, b < rows.size
  require every at, name in header { (columns[at] is not none) == is_chosen(name, fields) }
  claim can_blend(rows[a], rows[b], header, fields)
    == every column in columns.filter_map(column => column) {
      column.family_of(a) == column.family_of(b)
    }

  prove every at, name in header {
    every field in fields {
      if field.column == name and columns[at] is some(column) {
        field.method.can_blend(rows[a][at], rows[b][at])
          == (column.family_of(a) == column.family_of(b))
      }
    }
  } by {
    if field.column == name and columns[at] is some(column) {
      a_family_can_blend(column, field.method, a, rows[a][at], b, rows[b][at])
    }
  }
}

proof fn released_rows_cover(
  released: Release,
  groups: [List<Size>],
  columns: [Column?],
  header: [Text],
  rows: [List<Text>],
  fields: [Field],
) {
  require holds_table(columns, header, rows, fields), released.sources.size == released.rows.size
  require are_families(groups, columns.filter_map(column => column))
  require every at, source in released.sources {
    source < rows.size and any group in groups {
      group.has(source) and shows_group(released.rows[at], columns, released.precisions, group)
    }
  }

  claim every at, source in released.sources {
    covers_row(released.rows[at], rows[source], header, fields)
  } by {
    prove every group in groups {
      if group.has(source) and shows_group(released.rows[at], columns, released.precisions, group) {
        covers_row(released.rows[at], rows[source], header, fields)
      }
    } by {
      prove every index, name in header {
        every field in fields {
          if field.column == name {
            field.method.covers(released.rows[at][index], rows[source][index])
          }
        }
      } by {
        if columns[index] is some(column) {
          a_shared_cell_covers(
            column,
            field.method,
            released.rows[at][index],
            group,
            released.precisions[index],
            source,
            rows[source][index],
          )
        }
      }
    }
  }
}

proof fn kin_are_families(cohorts: [List<Size>], kin: [Kinship], columns: [Column]) {
  require are_kinships(kin, columns), every cohort in cohorts { have_one_kinship(cohort, kin) }
  claim are_families(cohorts, columns)
}

proof fn parts_are_families(groups: [List<Size>], cohorts: [List<Size>], columns: [Column]) {
  require are_families(cohorts, columns), keep_within(groups, cohorts)
  claim are_families(groups, columns)
}

proof fn agreeing_rows_look_alike(
  rows: [List<Text>],
  columns: [Column?],
  header: [Text],
  fields: [Field],
) {
  require columns.size == header.size
  require every at, name in header { (columns[at] is not none) == is_chosen(name, fields) }
  claim every row in rows {
    rows.count(other => look_alike(row, other, header, fields))
      == rows.count(other => agree(row, other, columns))
  }
}

proof fn families_can_mix(groups: [List<Size>], columns: [Column], axes: [Axis]) {
  require are_families(groups, columns), axes.size == columns.size
  require every at, column in columns { axes[at].measures(column) }
  claim every group in groups { can_mix(group, axes) }
}
