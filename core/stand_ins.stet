// Finds the cells that match one of a field's stand-ins for a missing value. A match is given by
// its position in the list, so that nothing but the released text depends on how it's spelled.

import big
import ./notation {
  is_blank, is_readable_number, is_same_number, same_numbers_have_same_units,
  smaller_units_spell_too, spells,
}
import ./numbers { Numbers }
import ./numeral { Numeral }

// The first stand-in that a category's cell matches. A blank cell matches none, so a blank in the
// list is ignored.
pub spec fn category_match(cell: Str, stand_ins: [Text]) -> Int? {
  if cell.trim() == "" { return none }
  stand_ins.find_where(stand_in => stand_in.trim() == cell.trim())
}

// The same for a number's cell, which also matches any other spelling of its number.
pub spec fn number_match(cell: Str, stand_ins: [Text]) -> Int? {
  if is_blank(cell) { return none }
  stand_ins.find_where(
    stand_in => stand_in.trim() == cell.trim() or is_same_number(stand_in.trim(), cell.trim())
  )
}

pub fn match_categories(cells: [Str], stand_ins: [Text]) -> List<Size?> {
  claim result.size == cells.size
  claim every row, cell in cells { result[row] == category_match(cell, stand_ins) }

  names = stand_ins.map(stand_in => stand_in.trim())
  cells.map(cell => if cell.trim().is_empty() { none } else { names.find(cell.trim()) })
}

pub fn match_numbers(cells: [Str], stand_ins: [Text]) -> List<Size?> {
  claim result.size == cells.size
  claim every row, cell in cells { result[row] == number_match(cell, stand_ins) }

  // This saves reading every number twice.
  if stand_ins.is_empty() { return List.filled(cells.size, none) }

  names = stand_ins.map(stand_in => stand_in.trim())
  units = common_units(stand_ins.map(stand_in => stand_in[..]) + cells)
  List.filled_by(cells.size, row => {
    if cells[row].is_blank() { return none }
    number = units[names.size + row]
    if number is none { names.find(cells[row].trim()) } else { units[..names.size].find(number) }
  })
}

// Returns each text's number as a count of one unit, so that equal numbers are the same however
// they were spelled. It's none for a text that isn't a number.
fn common_units(texts: [Str]) -> List<big.Integer?> {
  claim result.size == texts.size
  claim every at, text in texts { (result[at] is not none) == is_readable_number(text.trim()) }
  claim every a, first in texts {
    every b, second in texts {
      is_same_number(first.trim(), second.trim())
        == (result[a] is not none and result[a] == result[b])
    }
  }

  numerals = texts.map(text => Numeral.read(text))
  numbers = Numbers.of(numerals)
  prove every at, text in texts {
    if numbers.cells[at] is some(units) { spells(text.trim(), units.value(), numbers.places) }
  } by {
    if numerals[at] is some(numeral) {
      smaller_units_spell_too(text.trim(), numeral.units.value(), numeral.places, numbers.places)
    }
  }

  prove every a, first in texts {
    every b, second in texts {
      is_same_number(first.trim(), second.trim())
        == (numbers.cells[a] is not none and numbers.cells[a] == numbers.cells[b])
    }
  } by {
    if numbers.cells[a] is some(ours) and numbers.cells[b] is some(theirs) {
      same_numbers_have_same_units(
        first.trim(),
        ours.value(),
        second.trim(),
        theirs.value(),
        numbers.places,
      )
      ours.equals_by_value(theirs)
    }
  }

  numbers.cells
}
