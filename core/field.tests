fn ranges(names: [Text]) -> List<FieldWithStandIns> {
  names.map(column => FieldWithStandIns { column, method: :range })
}

test "only the chosen columns are read, each by its own method" {
  fields = [
    FieldWithStandIns { column: "pay", method: :average },
    FieldWithStandIns { column: "age", method: :range },
  ]
  columns = read_columns(["age", "note", "note", "pay"], [["30", "a", "b", "9"]], fields)
  expect columns.map(column => column?.contents)
    is [some(:ranged(_)), none, none, some(:averaged(_))]
}

test "each field has to name exactly one column" {
  expect read_columns(["age"], [], []) fails :no_fields
  expect read_columns(["age"], [], ranges(["age", "Pay"])) fails :missing_column("Pay")
  expect read_columns(["age", "age"], [], ranges(["age"])) fails :ambiguous_column("age")
  expect read_columns(["age"], [], ranges(["age", "age"])) fails :repeated_field("age")
}

test "each row has to be as wide as the header" {
  expect read_columns(["age", "note"], [["1", "a"], ["2"]], ranges(["age"])) fails :wrong_width(1)
  expect read_columns(["age"], [["1", "a"]], ranges(["age"])) fails :wrong_width(0)
}

test "a problem names the row that has it, wherever that is" {
  at = each(0..5)
  var rows = List<List<Text>>.filled(5, ["1", "2"])
  rows[at] = ["1", "two"]
  expect read_columns(["age", "pay"], rows, ranges(["age", "pay"])) fails :not_a_number(cell)
    and cell.row == at
    and cell.column == "pay"

  rows[at] = ["1"]
  expect read_columns(["age", "pay"], rows, ranges(["age"])) fails :wrong_width(row) and row == at
}
