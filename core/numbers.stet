// A column of numbers, and the ranges and averages that its groups share.

import big
import ./notation { spells }
import ./numeral { Numeral }

// An average has this many more decimal places than the column's most precise cell.
const extra_places = 2

// Every cell is a count of the same unit, which has `places` decimal places. A blank one is none.
pub data Numbers { cells: List<big.Integer?>, places: Size }

pub data Range { low: big.Integer, high: big.Integer }

internal fn Numbers.of(numerals: [Numeral?]) -> Numbers {
  claim result.cells.size == numerals.size
  claim every row, numeral in numerals {
    if numeral is some(number) {
      number.places <= result.places
        and result.cells[row] is some(cell)
        and cell.value() == number.units.value() * pow10(result.places - number.places)
    } else {
      result.cells[row] is none
    }
  }

  places = numerals.filter_map(numeral => numeral?.places).max() else 0
  Numbers { cells: numerals.map(numeral => numeral?.units_at(places)), places }
}

// Whether a row has the number that the caller's cell spells, or is blank as that cell is.
pub spec fn Numbers.holds(self, row: Int, cell: Str) -> Bool {
  0 <= row < @cells.size
    and if @cells[row] is some(units) {
      not cell.is_blank() and spells(cell.trim(), units.value(), @places)
    } else {
      cell.is_blank()
    }
}

// Returns the narrowest range that covers these rows' numbers, or none if they're all blank.
internal fn Numbers.range(self, rows: [Size]) -> Range? {
  claim every row in rows {
    if @cells[row] is some(cell) {
      result is some(range) and range.low.value() <= cell.value() <= range.high.value()
    }
  }

  claim if result is some(range) {
    rows.any(row => @cells[row] == range.low) and rows.any(row => @cells[row] == range.high)
  }

  var found: Range? = none
  for row in rows {
    cell = @cells[row] else continue
    if edit found is some(range) {
      if cell.compare(range.low) < 0 { range.low = cell }
      if cell.compare(range.high) > 0 { range.high = cell }
    } else {
      found = Range { low: cell, high: cell }
    }
  }

  found
}

// Writes a range as "23..31", since a dash could be a minus sign. If its ends are equal, it's just
// that number.
internal fn Numbers.range_text(self, rows: [Size]) -> Text {
  range = @range(rows) else return ""
  low = Numeral { units: range.low, places: @places }.written()
  if range.low == range.high { return low }
  "{low}..{Numeral { units: range.high, places: @places }.written()}"
}

internal fn Numbers.average_text(self, rows: [Size]) -> Text {
  values = rows.filter_map(row => @cells[row])
  if values.is_empty() { return "" }

  var total = Numeral { units: big.Integer.from_int(0), places: @places }
  for value in values { total.units = total.units.add(value) }

  places = @places + extra_places
  units = total.units_at(places).div_rounded(big.Integer.from_int(values.size), :half_even)
    else panic("there's at least one value")
  Numeral { units, places }.written()
}
