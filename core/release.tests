const rows: List<List<Text>> = [
  ["30", "flu"],
  ["50", " gout"],
  ["99", "cold"],
  ["34", ""],
  ["52", "flu"],
]

fn columns() -> List<Column?> {
  [Column.read("age", rows.map(row => row[0][..]), :range), none]
}

test "rows keep their order and their other cells, and those with no group are withheld" {
  released = release(rows, columns(), [[4, 1], [3, 0]])
  expect released.rows
    == [["30..34", "flu"], ["50..52", " gout"], ["30..34", ""], ["50..52", "flu"]]
  expect released.sources == [0, 1, 3, 4]
  expect released.withheld == [2]
}

test "with no groups, nothing is released" {
  released = release(rows, columns(), [])
  expect released.rows.is_empty() and released.withheld == [0, 1, 2, 3, 4]
}
