// A column of numbers, and the ranges and averages that its groups share.

import big
import ./notation { ends_of, is_blank, plain_ends_read_back, spells }
import ./numeral { Numeral, max_places, shifted }

// An average has this many more decimal places than the column's most precise released cell.
const extra_places = 2

// Every cell is a count of the same unit, which has `places` decimal places. A blank one is none.
// A cell's *precision* is how many decimal places it was written with.
pub data Numbers { cells: List<big.Integer?>, places: Places, precisions: List<Places> }
  where precisions.size == cells.size

pub type Places = Int where 0 <= it <= max_places

pub data Range { low: big.Integer, high: big.Integer }

internal fn Numbers.of(numerals: [Numeral?]) -> Numbers {
  proved require every numeral in numerals {
    if numeral is some(number) { number.places <= max_places }
  }

  claim result.cells.size == numerals.size
  claim every row, numeral in numerals {
    if numeral is some(number) {
      number.places <= result.places
        and result.cells[row] is some(cell)
        and cell.value() == number.units.value() * pow10(result.places - number.places)
    } else {
      result.cells[row] is none
    }
  }

  precisions = numerals.map(numeral => Places(numeral?.places else 0))
  places = precisions.max() else 0
  Numbers { cells: numerals.map(numeral => numeral?.units_at(places)), places, precisions }
}

// Returns the precision of the most precise of these rows' cells.
internal fn Numbers.precision(self, rows: [Size]) -> Places {
  proved require every row in rows { row < @cells.size }
  claim @is_precision_of(result, rows)

  rows.map(row => @precisions[row]).max() else 0
}

// Whether a row has the number that the caller's cell spells, or is blank as that cell is.
pub spec fn Numbers.holds(self, row: Int, cell: Str) -> Bool {
  0 <= row < @cells.size
    and if @cells[row] is some(units) {
      not is_blank(cell) and spells(cell.trim(), units.value(), @places)
    } else {
      is_blank(cell)
    }
}

// Returns the narrowest range that covers these rows' numbers, or none if they're all blank.
internal fn Numbers.range(self, rows: [Size]) -> Range? {
  proved require every row in rows { row < @cells.size }
  claim every row in rows {
    if @cells[row] is some(cell) {
      result is some(range) and range.low.value() <= cell.value() <= range.high.value()
    }
  }

  claim if result is some(range) {
    rows.any(row => @cells[row] == range.low) and rows.any(row => @cells[row] == range.high)
  }

  var found: Range? = none
  for row in rows {
    cell = @cells[row] else continue
    if edit found is some(range) {
      if cell.compare(range.low) < 0 { range.low = cell }
      if cell.compare(range.high) > 0 { range.high = cell }
    } else {
      found = Range { low: cell, high: cell }
    }
  }

  found
}

// Writes a range as "23..31", since a dash could be a minus sign. If its ends are equal, it's just
// that number.
internal fn Numbers.range_text(self, rows: [Size]) -> Text {
  proved require every row in rows { row < @cells.size }
  claim @is_range_of(result, rows)

  range = @range(rows) else return ""
  prove rows.any(row => @units_of(row) == range.low.value())
    and rows.any(row => @units_of(row) == range.high.value())
  low = Numeral { units: range.low, places: @places }.written()
  if range.low == range.high { return low }
  high = Numeral { units: range.high, places: @places }.written()
  proof plain_ends_read_back(low, high)
  "{low}..{high}"
}

internal fn Numbers.average_text(self, rows: [Size], precision: Places) -> Text {
  proved require every row in rows { row < @cells.size }
  claim @is_average_of(result, rows, precision)

  values = rows.filter_map(row => @cells[row])
  prove values.size == rows.count(row => @units_of(row) is not none)
  prove values.sum(value => value.value()) == rows.sum(row => @units_of(row) else 0)
  if values.is_empty() { return "" }

  var total = big.Integer.from_int(0)
  for at, value in values {
    invariant total.value() == values[..at].sum(done => done.value())

    total = total.add(value)
  }

  places = precision + extra_places
  divisor = shifted(big.Integer.from_int(values.size), @places)
  units = shifted(total, places).div_rounded(divisor, :half_even) else never
  Numeral { units, places }.written()
}

// A row's count of units, or none if it's blank.
pub spec fn Numbers.units_of(self, row: Size) -> Int? {
  if row < @cells.size and @cells[row] is some(cell) { cell.value() } else { none }
}

// Whether a text's two ends are the least and greatest of these rows' numbers.
pub spec fn Numbers.is_range_of(self, text: [u8], rows: [Size]) -> Bool {
  if every row in rows { @units_of(row) is none } { return text.is_empty() }
  (low_end, high_end) = ends_of(text)
  any least in rows {
    any most in rows {
      @units_of(least) is some(low)
        and spells(low_end, low, @places)
        and @units_of(most) is some(high)
        and spells(high_end, high, @places)
        and every row in rows {
          if @units_of(row) is some(units) { low <= units <= high }
        }
    }
  }
}

pub spec fn Numbers.is_precision_of(self, precision: Int, rows: [Size]) -> Bool {
  (every row in rows { row < @precisions.size and @precisions[row] <= precision })
    and (precision == 0 or any row in rows { @precisions.get(row) == precision })
}

// Whether a text is the mean of these rows' numbers, rounded to two more places than `precision`.
pub spec fn Numbers.is_average_of(self, text: [u8], rows: [Size], precision: Places) -> Bool {
  count = rows.count(row => @units_of(row) is not none)
  total = rows.sum(row => @units_of(row) else 0)
  if count == 0 { return text.is_empty() }
  any mean: big.Integer {
    spells(text, mean.value(), precision + 2)
      and big.is_rounded_quotient(
        mean.value(),
        total * pow10(precision + 2),
        count * pow10(@places),
        :half_even,
      )
  }
}
