// Finds the cells that match one of a field's stand-ins for a missing value. A match is given by
// its position in the list, so that nothing but the released text depends on how it's spelled.

import ./notation { is_blank, is_same_number }
import ./numbers { Numbers }
import ./numeral { Numeral }

// The first stand-in that a category's cell matches. A blank cell matches none, so a blank in the
// list is ignored.
pub spec fn category_match(cell: Str, stand_ins: [Text]) -> Int? {
  if cell.trim() == "" { return none }
  stand_ins.find_where(stand_in => stand_in.trim() == cell.trim())
}

// The same for a number's cell, which also matches any other spelling of its number.
pub spec fn number_match(cell: Str, stand_ins: [Text]) -> Int? {
  if is_blank(cell) { return none }
  stand_ins.find_where(
    stand_in => stand_in.trim() == cell.trim() or is_same_number(stand_in.trim(), cell.trim())
  )
}

pub fn match_categories(cells: [Str], stand_ins: [Text]) -> List<Size?> {
  claim result.size == cells.size
  claim every row, cell in cells { result[row] == category_match(cell, stand_ins) }

  names = stand_ins.map(stand_in => stand_in.trim())
  cells.map(cell => if cell.trim().is_empty() { none } else { names.find(cell.trim()) })
}

pub fn match_numbers(cells: [Str], stand_ins: [Text]) -> List<Size?> {
  claim result.size == cells.size
  claim every row, cell in cells { result[row] == number_match(cell, stand_ins) }

  // This saves reading every number twice.
  if stand_ins.is_empty() { return List.filled(cells.size, none) }

  // As counts of one unit, equal numbers are the same however they were spelled.
  names = stand_ins.map(stand_in => stand_in.trim())
  units = Numbers.of((names + cells).map(text => Numeral.read(text))).cells
  List.filled_by(cells.size, row => {
    if cells[row].is_blank() { return none }
    number = units[names.size + row]
    if number is none { names.find(cells[row].trim()) } else { units[..names.size].find(number) }
  })
}
