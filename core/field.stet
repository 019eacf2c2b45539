// Finds and reads the columns that the caller chose.

import ./column { Column, Method }
import ./problem { Problem }

// A column to blend, by its name in the header.
pub data Field { column: Text, method: Method }

// The same, with the texts that mark a missing value in that column. Field can't have this list,
// since even with a default it would break every pattern that a caller has written for a Field.
pub data FieldWithStandIns { column: Text, method: Method, stand_ins: List<Text> = [] }

pub fn with_no_stand_ins(fields: [Field]) -> List<FieldWithStandIns> {
  claim result.size == fields.size and every at, field in fields {
    result[at].column == field.column
      and identical(result[at].method, field.method)
      and result[at].stand_ins.is_empty()
  }

  fields.map(Field { column, method } => FieldWithStandIns { column, method })
}

spec fn FieldWithStandIns.accepts(self, cell: Str) -> Bool {
  @method.match_of(cell, @stand_ins) is not none or @method.accepts(cell)
}

// A stand-in can only be blended with itself.
pub spec fn FieldWithStandIns.can_blend_cells(self, a: Str, b: Str) -> Bool {
  matched = @method.match_of(a, @stand_ins)
  matched == @method.match_of(b, @stand_ins) and (matched is not none or @method.can_blend(a, b))
}

// A cell that matched a stand-in has to be that stand-in still.
pub spec fn FieldWithStandIns.covers(self, released: Str, original: Str) -> Bool {
  if @method.match_of(original, @stand_ins) is some(at) {
    released == @stand_ins[at].trim()
  } else {
    @method.covers(released, original)
  }
}

pub spec fn is_chosen(name: Str, fields: [FieldWithStandIns]) -> Bool {
  any field in fields { field.column == name }
}

// Whether each field names a column of its own, and there's at least one.
spec fn are_valid_fields(header: [Text], fields: [FieldWithStandIns]) -> Bool {
  not fields.is_empty() and every field in fields {
    header.count(name => name == field.column) == 1
      and fields.count(other => other.column == field.column) == 1
  }
}

// Whether the fields are valid, and every row fits the header and has chosen cells that can be
// read.
pub spec fn is_valid_table(
  header: [Text],
  rows: [List<Text>],
  fields: [FieldWithStandIns],
) -> Bool {
  are_valid_fields(header, fields) and every row in rows {
    row.size == header.size and every at, name in header {
      every field in fields {
        if field.column == name { field.accepts(row[at]) }
      }
    }
  }
}

// Whether each chosen column has the caller's cells, as its field reads them.
pub spec fn holds_table(
  columns: [Column?],
  header: [Text],
  rows: [List<Text>],
  fields: [FieldWithStandIns],
) -> Bool {
  columns.size == header.size
    and (every row in rows { row.size == header.size })
    and every at, name in header {
      every field in fields {
        if field.column == name {
          columns[at] is some(column) and every index, row in rows {
            column.holds(index, row[at], field.method, field.stand_ins)
          }
        }
      }
    }
}

// Whether two rows could be in one group, going by the caller's own cells.
pub spec fn can_blend(a: [Text], b: [Text], header: [Text], fields: [FieldWithStandIns]) -> Bool {
  a.size == header.size and b.size == header.size and every at, name in header {
    every field in fields {
      if field.column == name { field.can_blend_cells(a[at], b[at]) }
    }
  }
}

// Whether each chosen cell of a released row covers the one that it replaced.
pub spec fn covers_row(
  released: [Text],
  original: [Text],
  header: [Text],
  fields: [FieldWithStandIns],
) -> Bool {
  released.size == header.size and original.size == header.size and every at, name in header {
    every field in fields {
      if field.column == name { field.covers(released[at], original[at]) }
    }
  }
}

// Returns an item for each name in the header, which is none if that column wasn't chosen.
pub fn read_columns(
  header: [Text],
  rows: [List<Text>],
  fields: [FieldWithStandIns],
) -> List<Column?> fails Problem {
  claim succeeds == is_valid_table(header, rows, fields)
  claim if succeeds { holds_table(result, header, rows, fields) }
  claim if succeeds {
    result.size == header.size
      and every at, name in header { (result[at] is not none) == is_chosen(name, fields) }
  }

  check_fields(header, fields)

  // A row with a cell too many or too few may have an identifying one under the wrong name.
  if rows.find_where(row => row.size != header.size) is some(row) { fail :wrong_width(row) }

  var columns = List<Column?>()
  for at, name in header {
    field = fields.first_where(field => field.column == name)
    columns.push(field.map(chosen => {
      Column.read(name, rows.map(row => row[at][..]), chosen.method, chosen.stand_ins)
    }))
  }

  columns
}

// A mistake here could release a column that was meant to be blended.
fn check_fields(header: [Text], fields: [FieldWithStandIns]) fails Problem {
  claim succeeds == are_valid_fields(header, fields)

  if fields.is_empty() { fail :no_fields }
  for field in fields {
    name = field.column
    if not header.has(name) { fail :missing_column(name) }
    if header.count(other => other == name) > 1 { fail :ambiguous_column(name) }
    if fields.count(other => other.column == name) > 1 { fail :repeated_field(name) }
  }
}
