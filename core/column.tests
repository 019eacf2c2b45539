fn places() -> Method {
  :ancestor(Hierarchy.of([
    ["Leeds", "Yorkshire", "England"],
    ["York", "Yorkshire"],
    ["Dover", "England"],
    ["Lyon", "France"],
  ]))
}

fn shared_by_all(cells: [Str], method: Method) -> Text {
  column = Column.read("x", cells, method)
  rows = List.filled_by(cells.size, row => Size(row))
  column.shared_cell(rows, column.precision(rows))
}

test "a range runs from the least number to the greatest" {
  expect shared_by_all(["31", "9", "23"], :range) == "9..31"
  expect shared_by_all(["-1.5", "-10", "-1.25"], :range) == "-10..-1.25"
  expect shared_by_all(["7", "7.0", "+07"], :range) == "7"
}

test "a range tells apart numbers that a float can't" {
  expect shared_by_all(["1e22", "10000000000000000000001"], :range)
    == "10000000000000000000000..10000000000000000000001"
}

test "an average has two more places than the column" {
  expect shared_by_all(["1", "2", "2"], :average) == "1.67"
  expect shared_by_all(["-1", "-2", "-2.0"], :average) == "-1.667"
  expect shared_by_all(["0.0001", "0.0002"], :average) == "0.00015"
  expect shared_by_all(["9223372036854775807", "9223372036854775807"], :average)
    == "9223372036854775807"
}

test "an average that's halfway goes to the even digit" {
  expect shared_by_all(["1", "0", "0", "0", "0", "0", "0", "0"], :average) == "0.12"
  expect shared_by_all(["3", "0", "0", "0", "0", "0", "0", "0"], :average) == "0.38"
}

test "categories rise to their common ancestor" {
  expect shared_by_all(["York", "York"], places()) == "York"
  expect shared_by_all(["York", "Leeds"], places()) == "Yorkshire"
  expect shared_by_all(["York", "Leeds", "Dover"], places()) == "England"
}

test "only the group's own rows count" {
  expect Column.read("x", ["1", "50", "3"], :range).shared_cell([2, 0], 0) == "1..3"
  expect Column.read("x", ["1", "50", "3"], :average).shared_cell([2, 0], 0) == "2"
}

test "blanks stay blank" {
  expect shared_by_all(["", " "], each(Method.average, Method.range, places())) == ""
}

test "a number's cell is blank if it has only spaces of any kind, but a category's has to be ASCII" {
  expect shared_by_all(["", "\u{a0}", "\u{200b} "], each(Method.average, Method.range)) == ""
  expect Column.read("x", ["\u{a0}"], places()) fails :unknown_category(_)
}

test "blanks and separate trees are families of their own" {
  ages = Column.read("age", ["1", "", "0"], :range)
  expect ages.family(0) == ages.family(2) and ages.family(0) != ages.family(1)

  towns = Column.read("town", ["York", "Dover", "Lyon", ""], places())
  expect towns.family(0) == towns.family(1)
  expect Set.of([towns.family(0), towns.family(2), towns.family(3)]).size == 3
}

test "each stand-in is a family of its own, apart from blanks and real values" {
  (method, real) = each((Method.average, "1"), (Method.range, "1"), (places(), "York"))
  column = Column.read("x", ["NA", "9", "", real, " NA"], method, ["9", "NA"])
  expect column.family(0) == column.family(4)
  expect Set.of(List.filled_by(4, row => column.family(row))).size == 4
}

test "a stand-in comes back trimmed, and spelled as in the list" {
  column = Column.read("x", ["9", "9.0"], each(Method.average, Method.range), ["NA", " +09.00 "])
  expect column.shared_cell([0, 1], 0) == "+09.00"
  expect Column.read("x", ["York "], places(), [" York"]).shared_cell([0], 0) == "York"
}

test "a stand-in's decimal places aren't the column's" {
  expect Column.read("x", ["1.5", "-1.000"], :average, ["-1.00"]).precision([0, 1]) == 1
}

test "a cell that can't be read is reported by its place" {
  expect Column.read("age", ["1", "n/a"], :range) fails :not_a_number(Cell {
    row: 1,
    column: "age",
  })

  expect Column.read("town", ["Oz"], places()) fails :unknown_category(Cell {
    row: 0,
    column: "town",
  })
}
