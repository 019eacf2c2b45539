// The steps that tie a column's rows to the caller's cells.

part of column

pub proof fn a_family_can_blend(
  column: Column,
  method: Method,
  stand_ins: [Text],
  a: Size,
  a_cell: Str,
  b: Size,
  b_cell: Str,
) {
  require column.holds(a, a_cell, method, stand_ins), column.holds(b, b_cell, method, stand_ins)

  spec matched = method.match_of(a_cell, stand_ins)
  claim (column.family_of(a) == column.family_of(b))
    == (matched == method.match_of(b_cell, stand_ins)
      and (matched is not none or method.can_blend(a_cell, b_cell)))

  if matched is none
      and method.match_of(b_cell, stand_ins) is none
      and column.contents is :categorized(categories) {
    relatives_share_a_top(
      categories.hierarchy,
      categories.cells[a],
      a_cell.trim(),
      categories.cells[b],
      b_cell.trim(),
    )
  }
}

pub proof fn a_shared_cell_covers(
  column: Column,
  method: Method,
  stand_ins: [Text],
  text: Str,
  rows: [Size],
  precision: Places,
  row: Size,
  cell: Str,
) {
  require column.is_shared_cell(text, rows, precision), column.is_one_family(rows)
  require rows.has(row), column.holds(row, cell, method, stand_ins)
  claim if method.match_of(cell, stand_ins) is some(at) {
    text == stand_ins[at].trim()
  } else {
    method.covers(text, cell)
  }

  if column.contents is :ranged(numbers) and numbers.units_of(row) is some(units) {
    (low, high) = ends_of(text)
    prove every other in rows {
      if numbers.units_of(other) is some(end)
          and spells(low, end, numbers.places)
          and end <= units {
        is_at_most(low, cell.trim())
      }
    } by {
      if numbers.units_of(other) is some(end) {
        units_keep_order(low, end, cell.trim(), units, numbers.places)
      }
    }

    prove every other in rows {
      if numbers.units_of(other) is some(end)
          and spells(high, end, numbers.places)
          and units <= end {
        is_at_most(cell.trim(), high)
      }
    } by {
      if numbers.units_of(other) is some(end) {
        units_keep_order(cell.trim(), units, high, end, numbers.places)
      }
    }
  }
}
