import ./column { Method }
import ./hierarchy { Hierarchy }

fn places() -> Method {
  :ancestor(Hierarchy.of([
    ["Leeds", "Yorkshire", "England"],
    ["York", "Yorkshire"],
    ["Hull", "Yorkshire"],
    ["Dover", "England"],
  ]))
}

fn axis_of(cells: [Str], method: Method) -> Axis {
  Axis.of(Column.read("x", cells, method), List.filled_by(cells.size, row => Size(row)))
}

fn is_near(a: F64, b: F64) -> Bool { (a - b).abs() < 1e-12 }

test "a cell loses its range's share of the column's span" {
  axis = axis_of(["10", "20", "50", "15"], :range)
  expect axis.loss([0, 1]) == 2.0 * 0.25
  expect axis.loss([0, 1, 3]) == 3.0 * 0.25
  expect axis.loss([0, 1, 2, 3]) == 4.0
}

test "an averaged cell loses its squared change, over the column's variance" {
  axis = axis_of(["1", "3", "5", "7", ""], :average)  // The variance is 5.
  expect is_near(axis.loss([0, 1]), 2.0 / 5.0)
  expect is_near(axis.loss([0, 1, 2, 3]), 4.0)
}

test "a category loses the share of the column's other values that it comes to cover" {
  axis = axis_of(["Leeds", "York", "Dover", "York", ""], places())  // No row is from Hull.
  expect axis.loss([1, 3]) == 0.0
  expect axis.loss([0, 1]) == 2.0 * 0.5
  expect axis.loss([0, 2]) == 2.0
}

test "a cell that already names the ancestor loses nothing" {
  expect axis_of(["Yorkshire", "York", "Dover"], places()).loss([0, 1]) == 0.5
}

test "blanks lose nothing, and nor does a column with one value" {
  (method, cell) = each((Method.average, "0.1"), (Method.range, "0.1"), (places(), "York"))
  axis = axis_of([cell, "", cell, "", cell], method)
  expect axis.loss([0, 2, 4]) == 0.0 and axis.loss([1, 3]) == 0.0
  expect axis_of(["", ""], method).loss([0, 1]) == 0.0
}

test "a withheld row doesn't set the scale" {
  column = Column.read("x", ["1", "2", "1000000"], each(Method.average, Method.range))
  expect is_near(Axis.of(column, [0, 1]).loss([0, 1]), 2.0)
}

test "numbers that are too large, small or close for a float are still measured" {
  cells = each(
    ["1e999", "3e999"],
    ["1e-999", "3e-999"],
    ["1e22", "10000000000000000000001"],
    ["-1e22", "-10000000000000000000001"],
  )

  expect is_near(axis_of(cells, each(Method.average, Method.range)).loss([0, 1]), 2.0)
}

type Exponent = Int where 0 <= it <= 100

// The error is relative to each pair's own loss, since pairs are ranked however little they lose.
test "a pair's loss is right, however far the column's other numbers are" (
  drawn: List<(i16, Exponent)>,
) {
  cells = drawn.first_items(6).map(((digits, exponent)) => "{digits}e{exponent}")
  values = cells.map(cell => cell.to_float() else panic("it's a number"))
  span = (values.max() else 0.0) - (values.min() else 0.0)
  if span == 0.0 { return }
  mean = values.sum() / F64(values.size)
  variance = values.sum(value => (value - mean).powi(2)) / F64(values.size)

  ranged = axis_of(cells.map(cell => cell[..]), :range)
  averaged = axis_of(cells.map(cell => cell[..]), :average)
  for a in 0..values.size {
    for b in 0..a {
      gap = (values[a] - values[b]).abs()
      expect is_relatively_near(ranged.loss([a, b]), 2.0 * gap / span)
      expect is_relatively_near(averaged.loss([a, b]), 2.0 * (gap / 2.0).powi(2) / variance)
    }
  }
}

fn is_relatively_near(found: F64, right: F64) -> Bool { (found - right).abs() <= 1e-9 * right }
