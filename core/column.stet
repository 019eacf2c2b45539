// A chosen column, once its cells have been read.

part proofs/column

import big
import ./categories { Categories }
import ./hierarchy { Category, Hierarchy, blank, relatives_share_a_top }
import ./notation {
  a_blank_is_no_number, ends_of, is_at_most, is_blank, is_in_range, number_in, units_keep_order,
  is_readable_number, smaller_units_spell_too, spells,
}
import ./numbers { Numbers, Places }
import ./numeral { Numeral, max_places }
import ./problem { Cell, Problem }
import ./stand_ins { category_match, match_categories, match_numbers, number_match }

// What a group's values in a column are replaced with.
pub type Method = average | range | ancestor(Hierarchy)

pub spec fn Method.accepts(self, cell: Str) -> Bool {
  match self {
    :average | :range => is_blank(cell) or is_readable_number(cell.trim())
    :ancestor(hierarchy) => hierarchy.has(cell.trim())
  }
}

// Whether one value could stand for both cells.
pub spec fn Method.can_blend(self, a: Str, b: Str) -> Bool {
  match self {
    :average | :range => is_blank(a) == is_blank(b)
    :ancestor(hierarchy) => hierarchy.are_related(a.trim(), b.trim())
  }
}

// Whether a released cell says nothing false of the cell that it replaced.
pub spec fn Method.covers(self, released: Str, original: Str) -> Bool {
  match self {
    :ancestor(hierarchy) => hierarchy.is_within(original.trim(), released)
    _ if is_blank(original) => released.is_empty()
    :range => is_in_range(original.trim(), released)
    :average => number_in(released) is not none
  }
}

// The position of the stand-in that a cell matches, if there's one.
pub spec fn Method.match_of(self, cell: Str, stand_ins: [Text]) -> Int? {
  match self {
    :average | :range => number_match(cell, stand_ins)
    :ancestor(_) => category_match(cell, stand_ins)
  }
}

// `matches` has the position of the stand-in that each row's cell matched. Such a cell is blank in
// `contents`, so it has no part in any measure of the column.
pub type Column { pub readonly contents: Contents, stand_ins: List<Text>, matches: List<Size?> }
  claim @matches.size == @contents.size()
  claim every row, matched in @matches {
    if matched is some(at) { at < @stand_ins.size and @contents.is_blank_at(row) }
  }

pub type Contents = averaged(Numbers) | ranged(Numbers) | categorized(Categories)

spec fn Contents.size(self) -> Int {
  match self {
    :averaged(numbers) | :ranged(numbers) => numbers.cells.size
    :categorized(categories) => categories.cells.size
  }
}

spec fn Contents.is_blank_at(self, row: Int) -> Bool {
  0 <= row < @size() and match self {
    :averaged(numbers) | :ranged(numbers) => numbers.cells[row] is none
    :categorized(categories) => categories.cells[row] == blank
  }
}

// Whether a row of the column is the caller's cell, as the caller's method and stand-ins read it.
pub spec fn Column.holds(self, row: Int, cell: Str, method: Method, stand_ins: [Text]) -> Bool {
  0 <= row < @matches.size
    and @stand_ins == stand_ins
    and @matches[row] == method.match_of(cell, stand_ins)
    and (@matches[row] is not none or @contents.holds(row, cell, method))
}

spec fn Contents.holds(self, row: Int, cell: Str, method: Method) -> Bool {
  match self {
    :averaged(numbers) => method is :average and numbers.holds(row, cell)
    :ranged(numbers) => method is :range and numbers.holds(row, cell)
    :categorized(categories) => method is :ancestor(hierarchy)
      and identical(categories.hierarchy.value, hierarchy)
      and 0 <= row < categories.cells.size
      and hierarchy.is_called(categories.cells[row], cell.trim())
  }
}

pub fn Column.read(name: Str, cells: [Str], method: Method, stand_ins: [Text] = []) -> Column
    fails Problem {
  claim succeeds == every cell in cells {
    method.match_of(cell, stand_ins) is not none or method.accepts(cell)
  }

  claim if succeeds {
    every row, cell in cells { result.holds(row, cell, method, stand_ins) }
  }

  matches = match method {
    :average | :range => match_numbers(cells, stand_ins)
    :ancestor(_) => match_categories(cells, stand_ins)
  }

  real_cells = List.filled_by(cells.size, row => if matches[row] is none { cells[row] } else { "" })
  Column { contents: Contents.read(name, real_cells, method), stand_ins, matches }
}

fn Contents.read(name: Str, cells: [Str], method: Method) -> Contents fails Problem {
  claim succeeds == every cell in cells { method.accepts(cell) }
  claim if succeeds {
    result.size() == cells.size and every row, cell in cells { result.holds(row, cell, method) }
  }

  match method {
    :average => :averaged(read_numbers(name, cells))
    :range => :ranged(read_numbers(name, cells))
    :ancestor(hierarchy) => :categorized(read_categories(name, cells, hierarchy))
  }
}

fn read_numbers(name: Str, cells: [Str]) -> Numbers fails Problem {
  claim succeeds == every cell in cells { is_blank(cell) or is_readable_number(cell.trim()) }
  claim if succeeds {
    every row, cell in cells { result.holds(row, cell) }
  }

  var numerals = List<Numeral?>()
  for row, cell in cells {
    invariant numerals.size == row
    invariant every done, numeral in numerals {
      if numeral is some(number) {
        number.places <= max_places
          and not is_blank(cells[done])
          and is_readable_number(cells[done].trim())
          and spells(cells[done].trim(), number.units.value(), number.places)
      } else {
        is_blank(cells[done])
      }
    }

    proof a_blank_is_no_number(cell)
    numeral = Numeral.read(cell)
    if numeral is none and not cell.is_blank() { fail :not_a_number(Cell { row, column: name }) }
    numerals.push(numeral)
  }

  numbers = Numbers.of(numerals)
  prove every row, cell in cells { numbers.holds(row, cell) } by {
    if numerals[row] is some(numeral) {
      smaller_units_spell_too(cell.trim(), numeral.units.value(), numeral.places, numbers.places)
    }
  }

  numbers
}

fn read_categories(name: Str, cells: [Str], hierarchy: Hierarchy) -> Categories fails Problem {
  categories = List.filled_by(cells.size, row => {
    hierarchy.find(cells[row]) else fail Problem.unknown_category(Cell { row, column: name })
  })

  Categories { cells: categories, hierarchy: Frozen.of(hierarchy) }
}

// One value can cover two rows' cells exactly when they're in the same family. Blanks are one
// family, numbers are another, and so is each tree of categories and each stand-in. Only the
// stand-ins' families are negative.
pub fn Column.family(self, row: Size) -> Int {
  proved require @family_of(row) is not none
  claim result == @family_of(row)

  if @matches[row] is some(at) { return -1 - at }
  match @contents {
    :averaged(numbers) | :ranged(numbers) => Int(numbers.cells[row] is not none)
    :categorized(categories) => categories.hierarchy.root(categories.cells[row])
  }
}

// What `family` returns, or none for a row that the column doesn't have.
pub spec fn Column.family_of(self, row: Size) -> Int? {
  if row >= @matches.size { return none }
  if @matches[row] is some(at) { return -1 - at }
  match @contents {
    :averaged(numbers) | :ranged(numbers) => Int(numbers.cells[row] is not none)
    :categorized(categories) => categories.tree_of(row)
  }
}

// What tells a cell from the others of its family, however it was spelled.
pub type Value = number(big.Integer?) | category(Category)

pub fn Column.value(self, row: Size) -> Value {
  proved require @family_of(row) is not none

  match @contents {
    :averaged(numbers) | :ranged(numbers) => :number(numbers.cells[row])
    :categorized(categories) => :category(categories.cells[row])
  }
}

// Returns the decimal places of the most precise released cell. Only averages depend on it.
pub fn Column.precision(self, released: [Size]) -> Places {
  proved require every row in released { @family_of(row) is not none }
  claim @is_precision_of(result, released)

  if @contents is :averaged(numbers) { numbers.precision(released) } else { 0 }
}

pub spec fn Column.is_precision_of(self, precision: Places, released: [Size]) -> Bool {
  if @contents is :averaged(numbers) { numbers.is_precision_of(precision, released) }
}

// Returns what's released in place of these rows' cells, which have to be of one family.
pub fn Column.shared_cell(self, rows: [Size], precision: Places) -> Text {
  proved require not rows.is_empty() and @is_one_family(rows)
  claim @is_shared_cell(result, rows, precision)

  if @matches[rows[0]] is some(at) { return @stand_ins[at].trim() }
  match @contents {
    :averaged(numbers) => numbers.average_text(rows, precision)
    :ranged(numbers) => numbers.range_text(rows)
    :categorized(categories) => categories.hierarchy.name(categories.ancestor(rows))
  }
}

// Whether a text is these rows' stand-in, their mean, their narrowest range or their lowest common
// ancestor.
pub spec fn Column.is_shared_cell(self, text: Str, rows: [Size], precision: Places) -> Bool {
  if rows.first() is some(first) and @matches.get(first) is some(some(at)) {
    return text == @stand_ins[at].trim()
  }

  match @contents {
    :averaged(numbers) => numbers.is_average_of(text, rows, precision)
    :ranged(numbers) => numbers.is_range_of(text, rows)
    :categorized(categories) => any ancestor: Category {
      categories.hierarchy.is_called(ancestor, text) and categories.is_ancestor_of(ancestor, rows)
    }
  }
}

pub spec fn Column.is_one_family(self, rows: [Size]) -> Bool {
  every a in rows {
    every b in rows { @family_of(a) is not none and @family_of(a) == @family_of(b) }
  }
}
