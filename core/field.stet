// Finds and reads the columns that the caller chose.

import ./column { Column, Method }
import ./problem { Problem }

// A column to blend, by its name in the header.
pub data Field { column: Text, method: Method }

pub spec fn is_chosen(name: Str, fields: [Field]) -> Bool {
  any field in fields { field.column == name }
}

// Returns an item for each name in the header, which is none if that column wasn't chosen.
pub fn read_columns(header: [Text], rows: [List<Text>], fields: [Field]) -> List<Column?>
    fails Problem {
  claim if succeeds {
    result.size == header.size
      and every at, name in header { (result[at] is not none) == is_chosen(name, fields) }
  }

  check_fields(header, fields)

  // A row with a cell too many or too few may have an identifying one under the wrong name.
  if rows.find_where(row => row.size != header.size) is some(row) { fail :wrong_width(row) }

  var columns = List<Column?>()
  for at, name in header {
    field = fields.first_where(field => field.column == name)
    columns.push(
      field.map(chosen => Column.read(name, rows.map(row => row[at][..]), chosen.method))
    )
  }

  columns
}

// A mistake here could release a column that was meant to be blended.
fn check_fields(header: [Text], fields: [Field]) fails Problem {
  if fields.is_empty() { fail :no_fields }
  for field in fields {
    name = field.column
    if not header.has(name) { fail :missing_column(name) }
    if header.count(other => other == name) > 1 { fail :ambiguous_column(name) }
    if fields.count(other => other.column == name) > 1 { fail :repeated_field(name) }
  }
}
