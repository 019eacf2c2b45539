// The steps that carry what's proved of the columns over to the caller's own cells.

part of crowds

proof fn kin_are_counted(
  kin: [Kinship],
  columns: [Column?],
  header: [Text],
  rows: [List<Text>],
  fields: [Field],
) {
  require holds_table(columns, header, rows, fields), kin.size == rows.size
  require every at, name in header { (columns[at] is not none) == is_chosen(name, fields) }
  require every a in 0..rows.size {
    every b in 0..rows.size {
      (kin[a] == kin[b]) == every column in columns.filter_map(column => column) {
        column.family_of(a) == column.family_of(b)
      }
    }
  }

  claim every at, row in rows {
    rows.count(other => can_blend(row, other, header, fields))
      == kin.count(other => other == kin[at])
  } by {
    prove every other in 0..rows.size {
      can_blend(row, rows[other], header, fields) == (kin[other] == kin[at])
    } by {
      kin_can_blend(columns, header, rows, fields, at, other)
    }
  }
}

proof fn kin_can_blend(
  columns: [Column?],
  header: [Text],
  rows: [List<Text>],
  fields: [Field],
  a: Size,
  b: Size,
) {
  require holds_table(columns, header, rows, fields), a < rows.size, b < rows.size
  require every at, name in header { (columns[at] is not none) == is_chosen(name, fields) }
  claim can_blend(rows[a], rows[b], header, fields)
    == every column in columns.filter_map(column => column) {
      column.family_of(a) == column.family_of(b)
    }

  prove every at, name in header {
    every field in fields {
      if field.column == name and columns[at] is some(column) {
        field.method.can_blend(rows[a][at], rows[b][at])
          == (column.family_of(a) == column.family_of(b))
      }
    }
  } by {
    if field.column == name and columns[at] is some(column) {
      a_family_can_blend(column, field.method, a, rows[a][at], b, rows[b][at])
    }
  }
}
