// A chosen column, once its cells have been read.

import ./categories { Categories }
import ./hierarchy { Hierarchy }
import ./numbers { Numbers }
import ./numeral { Numeral }
import ./problem { Cell, Problem }

// What a group's values in a column are replaced with.
pub type Method = average | range | ancestor(Hierarchy)

pub type Column = averaged(Numbers) | ranged(Numbers) | categorized(Categories)

pub fn Column.read(name: Str, cells: [Str], method: Method) -> Column fails Problem {
  match method {
    :average => :averaged(read_numbers(name, cells))
    :range => :ranged(read_numbers(name, cells))
    :ancestor(hierarchy) => :categorized(read_categories(name, cells, hierarchy))
  }
}

fn read_numbers(name: Str, cells: [Str]) -> Numbers fails Problem {
  var numerals = List<Numeral?>()
  for row, cell in cells {
    numeral = Numeral.read(cell)
    if numeral is none and not cell.is_blank() { fail :not_a_number(Cell { row, column: name }) }
    numerals.push(numeral)
  }

  Numbers.of(numerals)
}

fn read_categories(name: Str, cells: [Str], hierarchy: Hierarchy) -> Categories fails Problem {
  categories = List.filled_by(cells.size, row => {
    hierarchy.find(cells[row]) else fail Problem.unknown_category(Cell { row, column: name })
  })

  Categories { cells: categories, hierarchy }
}

// One value can cover two rows' cells exactly when they're in the same family. Blanks are one
// family, numbers are another, and so is each tree of categories.
pub fn Column.family(self, row: Size) -> Int {
  match self {
    :averaged(numbers) | :ranged(numbers) => Int(numbers.cells[row] is not none)
    :categorized(categories) => categories.hierarchy.root(categories.cells[row])
  }
}

// Returns what's released in place of these rows' cells, which have to be of one family.
pub fn Column.shared_cell(self, rows: [Size]) -> Text {
  match self {
    :averaged(numbers) => numbers.average_text(rows)
    :ranged(numbers) => numbers.range_text(rows)
    :categorized(categories) => categories.hierarchy.name(categories.ancestor(rows))
  }
}
