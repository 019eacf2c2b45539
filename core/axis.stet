// Measures the detail that a column loses when rows are blended. Every kind of column is scaled so
// that a cell loses 1, on average, if nothing is left to tell it from the others. That's what lets
// losses in different columns be added up.

import big
import ./categories { Categories }
import ./column { Column }
import ./groups { is_grouped, times_grouped }
import ./hierarchy { blank }
import ./numbers { Numbers }

// The lists have an item for each row of the table.
pub type Axis =
  // For averages, in standard deviations. A cell loses the square of how far it moves.
  | spread(List<F64>)
  // For ranges, as fractions of the column's span. A cell loses its range's width.
  | width(List<F64>)
  // For categories. A cell loses the breadth that it gains.
  | tree(Tree)

// A category's breadth counts the column's different values that it covers, and is scaled so that
// rising from one of them to all of them gains 1. So branches that no row uses make no difference.
pub data Tree { categories: Categories, breadths: List<F64> }

// Rows can be measured together if they have the same family. This is none for a row that the axis
// doesn't have.
pub spec fn Axis.family_of(self, row: Size) -> Int? {
  match self {
    :spread(values) | :width(values) => if row < values.size { 0 } else { none }
    :tree(tree) => if tree.is_complete() { tree.categories.tree_of(row) } else { none }
  }
}

pub spec fn Tree.is_complete(self) -> Bool { @breadths.size == @categories.hierarchy.size() }

pub spec fn Axis.is_one_family(self, rows: [Size]) -> Bool {
  every a in rows {
    every b in rows { @family_of(a) is not none and @family_of(a) == @family_of(b) }
  }
}

// Whether the axis can measure any two rows that are of one family in the column.
pub spec fn Axis.measures(self, column: Column) -> Bool {
  every a: Size, b: Size {
    if column.family_of(a) is not none and column.family_of(a) == column.family_of(b) {
      @family_of(a) is not none and @family_of(a) == @family_of(b)
    }
  }
}

// Whether any of these rows can be put with any other, in every column.
pub spec fn can_mix(rows: [Size], axes: [Axis]) -> Bool {
  every axis in axes { axis.is_one_family(rows) }
}

// Whether any two rows of these groups can be put together.
pub spec fn can_mix_groups(groups: [List<Size>], axes: [Axis]) -> Bool {
  every axis in axes {
    every a: Size, b: Size {
      if is_grouped(a, groups) and is_grouped(b, groups) {
        axis.family_of(a) is not none and axis.family_of(a) == axis.family_of(b)
      }
    }
  }
}

pub proof fn parts_can_mix(parts: [List<Size>], groups: [List<Size>], axes: [Axis]) {
  require can_mix_groups(groups, axes)
  require every row: Size {
    if times_grouped(row, parts) > 0 { times_grouped(row, groups) > 0 }
  }

  claim can_mix_groups(parts, axes) and every part in parts { can_mix(part, axes) }
}

// The scale comes only from the rows that will be released, or else one outlier that's withheld
// would make the others' losses look small.
pub fn Axis.of(column: Column, released: [Size]) -> Axis {
  proved require every row in released { column.family_of(row) is not none }
  claim result.measures(column)

  match column.contents {
    :averaged(numbers) => :spread(standard_scores(numbers, released))
    :ranged(numbers) => :width(fractions_of_span(numbers, released))
    :categorized(categories) => :tree(Tree { categories, breadths: breadths(categories, released) })
  }
}

// Missing cells are all at 0. They only meet each other, so they lose nothing.
fn fractions_of_span(numbers: Numbers, released: [Size]) -> List<F64> {
  proved require every row in released { row < numbers.cells.size }
  claim result.size == numbers.cells.size

  var fractions = List.filled(numbers.cells.size, 0.0)
  whole = numbers.range(released) else return fractions
  span = whole.high.sub(whole.low)
  if span.is_zero() { return fractions }

  // Floats are finest near 0, so this measures from the point of the span that's nearest to 0. From
  // a far-off end, all the other numbers would round to the same fraction.
  origin = if whole.high.negative {
    whole.high
  } else if whole.low.negative {
    big.Integer.from_int(0)
  } else {
    whole.low
  }

  for row in released {
    cell = numbers.cells[row] else continue
    fractions[row] = cell.sub(origin).divide_to_float(span) else panic("it's from -1 to 1")
  }

  fractions
}

fn standard_scores(numbers: Numbers, released: [Size]) -> List<F64> {
  proved require every row in released { row < numbers.cells.size }

  fractions = fractions_of_span(numbers, released)
  filled = released.filter(row => numbers.cells[row] is not none)
  if filled.all(row => fractions[row] == 0.0) { return fractions }

  deviation = (squared_error(fractions, filled) / F64(filled.size)).sqrt()
  fractions.map(fraction => fraction / deviation)
}

fn breadths(categories: Categories, released: [Size]) -> List<F64> {
  proved require every row in released { categories.tree_of(row) is not none }

  var counts = List.filled(categories.hierarchy.size(), 0)
  for row in released { counts[categories.cells[row]] = 1 }
  counts[blank] = 0
  others = counts.sum() - 1
  if others < 1 { return List.filled(counts.size, 0.0) }

  // Children come after their parents, so each count is complete before it's passed up.
  for category in reverse 0..counts.size {
    invariant counts.all(count => count >= 0) and counts[..category].sum() <= counts.size

    if categories.hierarchy.parent(category) is some(parent) { counts[parent] += counts[category] }
  }

  counts.map(count => F64(count) / F64(others))
}

// Returns what a group's cells lose in all, if they're blended.
pub fn Axis.loss(self, group: [Size]) -> F64 {
  require not group.is_empty()
  proved require @is_one_family(group)
  claim never panics

  match self {
    :spread(scores) => squared_error(scores, group)
    :width(fractions) => width(fractions, group) * F64(group.size)
    :tree(tree) => tree.breadth_gained(group)
  }
}

// Returns what a group's cells lose in all the columns.
pub fn cells_lost(group: [Size], axes: [Axis]) -> F64 {
  proved require not group.is_empty() and can_mix(group, axes)
  claim never panics

  axes.sum(axis => axis.loss(group))
}

// Returns what the groups' cells lose on average, from 0 to 1.
pub fn Axis.distortion(self, groups: [List<Size>]) -> F64 {
  proved require every group in groups { not group.is_empty() and @is_one_family(group) }

  if groups.is_empty() { return 0.0 }
  mean = groups.sum(group => @loss(group)) / groups.sum(group => F64(group.size))

  // Rounding can take a total loss a hair past 1.
  min(mean, 1.0)
}

fn squared_error(positions: [F64], group: [Size]) -> F64 {
  proved require not group.is_empty() and every row in group { row < positions.size }

  // Measuring from one of the group makes the answer exactly 0 if they're all equal.
  origin = positions[group[0]]
  mean = group.sum(row => positions[row] - origin) / F64(group.size)
  group.sum(row => (positions[row] - origin - mean).powi(2))
}

fn width(positions: [F64], group: [Size]) -> F64 {
  proved require every row in group { row < positions.size }

  var low = F64.infinity(), high = -F64.infinity()
  for row in group {
    (low, high) = (lower(low, positions[row]), higher(high, positions[row]))
  }

  high - low
}

// `min` and `max` look out for NaNs, which makes them much slower. No position is one.
pub inline fn lower(a: F64, b: F64) -> F64 {
  if b < a { b } else { a }
}

pub inline fn higher(a: F64, b: F64) -> F64 {
  if b > a { b } else { a }
}

fn Tree.breadth_gained(self, group: [Size]) -> F64 {
  proved require not group.is_empty() and @is_complete() and @categories.are_in_one_tree(group)

  shared = @breadths[@categories.ancestor(group)]
  group.sum(row => shared - @breadths[@categories.cells[row]])
}
