// Tables with limits whose answers are known. limit_promises.tests checks drawn ones.

import crowds { Cell, Field, Hierarchy, Limit, Limited, Method }
import ./helpers { loses, rows_of }

fn on_illness(percent: Int) -> Limit { Limit { column: "illness", percent, harmless: ["none"] } }

fn by_age(lines: [Str], limits: [Limit], method: Method = :range, min_size: Int = 2) -> Limited {
  fields = [Field { column: "age", method }]
  crowds.blend_with_limits(["age", "illness"], rows_of(lines), fields, min_size, limits)
}

fn ages(limited: Limited) -> List<Text> { limited.blended.rows.map(row => row[0]) }

const two_illnesses: List<Str> = ["20,flu", "21,flu", "22,gout", "23,gout"]

test "rows with one illness are kept apart, unless the limit is 100" {
  limited = by_age(two_illnesses, [on_illness(50)], :average)
  expect ages(limited) == ["21", "22", "21", "22"] and loses(limited.blended, [0.8, 0.0])
  expect limited.blended.withheld == []
  expect ages(by_age(two_illnesses, [on_illness(100)], :average))
    == ["20.5", "20.5", "22.5", "22.5"]
}

test "a crowd that gives its secret away is mended, and the sensitive cells are untouched" {
  expect by_age(["20,flu", "20, flu ", "60,none", "60,none"], [on_illness(50)]).blended.rows
    == rows_of(["20..60,flu", "20..60, flu ", "20..60,none", "20..60,none"])
}

test "an invisible space doesn't make a secret another one, and comes back untouched" {
  space = each("\u{a0}", "\u{200b}", "\u{3000}")
  flu = each("flu{space}", "{space}flu")
  expect by_age(["20,flu", "20,{flu}", "60,none", "60,none"], [on_illness(50)]).blended.rows
    == rows_of(["20..60,flu", "20..60,{flu}", "20..60,none", "20..60,none"])
}

test "nor does it when rows are withheld" {
  limited = by_age(["20,flu", "21,\u{3000}flu", "22,flu\u{a0}", "23,none"], [on_illness(50)])
  expect limited.withheld_for_limits == [1, 2] and ages(limited) == ["20..23", "20..23"]
}

test "nor does it make a secret of a blank or a harmless value" {
  limit = Limit { column: "illness", percent: 50, harmless: [each("none", "\u{a0}none")] }
  expect ages(by_age(["20,none\u{a0}", "20,none\u{a0}", "60,\u{a0}", "60,\u{a0}"], [limit]))
    == ["20", "20", "60", "60"]
}

test "crowds that keep the limit keep their values" {
  (first, second) = each(("20,flu", "20,Flu"), ("20,flu", "20,"), ("20,", "20,"))
  expect ages(by_age([first, second, "60,none", "60,none"], [on_illness(50)]))
    == ["20", "20", "60", "60"]
}

test "the last rows with an illness that's too common are withheld, and leave no trace" {
  lines = ["20,flu", "21,flu", "22,none", "23,flu", "24,flu", "25,gout"]
  limited = by_age(lines, [on_illness(50)], :average)
  expect limited.blended.withheld == [3, 4] and limited.withheld_for_limits == [3, 4]
  expect ages(limited) == ["21", "23", "21", "23"] and loses(limited.blended, [5.0 / 7.0, 0.0])
}

test "a row isn't listed as withheld for a limit if it would have been withheld anyway" {
  towns = Hierarchy.of([["Leeds", "England"], ["York", "England"], ["Lyon", "France"]])
  fields = [
    Field { column: "age", method: :range },
    Field { column: "town", method: :ancestor(towns) },
  ]

  rows = rows_of([
    "20,Leeds,flu",
    "21,York,none",
    "22,Leeds,gout",
    "30,Lyon,flu",
    "31,Lyon,flu",
    "32,Lyon,none",
    "40,,flu",
  ])

  limited = crowds.blend_with_limits(["age", "town", "illness"], rows, fields, 3, [on_illness(50)])
  expect limited.blended.rows
    == rows_of(["20..22,England,flu", "20..22,England,none", "20..22,England,gout"])
  expect limited.blended.withheld == [3, 4, 5, 6] and limited.withheld_for_limits == [3, 4, 5]
}

test "a tighter limit makes a larger group, and at last withholds the row" {
  lines = ["20,flu", "21,none", "22,none", "23,none", "24,none", "60,none", "61,none"]
  expect ages(by_age(lines, [on_illness(20)]))
    == List<Text>.filled(5, "20..24") + List<Text>.filled(2, "60..61")
  expect ages(by_age(lines, [on_illness(19)])) == List<Text>.filled(7, "20..61")

  limited = by_age(lines, [on_illness(14)])
  expect limited.blended.withheld == [0] and limited.withheld_for_limits == [0]
  expect ages(limited) == ["21..22", "21..22", "23..24", "23..24", "60..61", "60..61"]
}

// Aiming at 1 in 3 would take in a sixth row, and lose a third more.
test "a limit is met as it stands, if that loses less than a simpler share" {
  lines = ["10,", "11,", "13,", "14,", "17,", "19,flu", "21,flu", "28,", "31,"]
  expect ages(by_age(lines, [on_illness(40)]))
    == List<Text>.filled(2, "10..11")
      + List<Text>.filled(5, "13..21")
      + List<Text>.filled(2, "28..31")
}

test "groups keep two limits at once" {
  rows = rows_of(["20,flu,no", "21,flu,yes", "22,none,no", "23,none,yes"])
  limits = [on_illness(50), Limit { column: "debt", percent: 50, harmless: ["no"] }]
  fields = [Field { column: "age", method: :range }]
  expect ages(crowds.blend_with_limits(["age", "illness", "debt"], rows, fields, 2, limits))
    == ["20..23", "21..22", "21..22", "20..23"]
}

test "a large table is mended at little cost" {
  rows: List<List<Text>> =
    List.filled_by(10_000, income => ["{income}", if income % 10 < 3 { "flu" } else { "none" }])
  fields = [Field { column: "income", method: :range }]
  blended =
    crowds.blend_with_limits(["income", "illness"], rows, fields, 3, [on_illness(50)]).blended
  expect blended.withheld == [] and blended.distortions[0] < 0.0004
  for _, crowd in blended.rows.group_by(row => row[0]) {
    expect crowd.size >= 3 and 2 * crowd.count(row => row[1] == "flu") <= crowd.size
  }
}

test "a limit is kept on the last of hundreds of secrets" {
  rows: List<List<Text>> = List.filled_by(600, at => ["{at / 2}", "{min(at, 598)}"])
  fields = [Field { column: "age", method: :range }]
  limits = [Limit { column: "code", percent: 50 }]
  limited = crowds.blend_with_limits(["age", "code"], rows, fields, 2, limits)
  expect ages(limited) == rows[..596].map(row => row[0]) + List<Text>.filled(4, "298..299")
  expect loses(limited.blended, [1.0 / 44_850.0, 0.0])
}

test "a limit that's kept anyway doesn't change how few rows a rare town blurs" {
  header: List<Text> = ["town", "illness"]
  rows: List<List<Text>> =
    List.filled_by(5001, at => ["{at / 5}", if at == 5000 { "flu" } else { "none" }])
  towns = Hierarchy.of(List.filled_by(1001, town => ["{town}", "England"]))
  fields = [Field { column: "town", method: :ancestor(towns) }]

  blended = crowds.blend_with_limits(header, rows, fields, 3, [on_illness(34)]).blended
  expect blended == crowds.blend(header, rows, fields, 3) and blended.withheld == []
  expect blended.rows.count(row => row[0] == "England") == 3 and loses(blended, [3.0 / 5001.0, 0.0])
}

test "a bad table is refused for its own problem, even if a limit is bad too" {
  expect by_age(["abc,flu"], [on_illness(0)]) fails :not_a_number(Cell { row: 0, column: "age" })
}

test "a bad limit is refused, even with no rows" {
  lines = two_illnesses[..each(0, 4)]
  expect by_age(lines, [on_illness(each(0, 101))]) fails :percent_out_of_range("illness")
  expect by_age(lines, [Limit { column: "ilness", percent: 50 }]) fails :column_not_in_header(
    "ilness"
  )
  expect by_age(lines, [Limit { column: "age", percent: 50 }]) fails :column_also_blended("age")
  expect by_age(lines, [on_illness(50), on_illness(50)]) fails :column_limited_twice("illness")
}

test "a limit that can't be met withholds every row, and isn't a failure" {
  limited = by_age(two_illnesses, [on_illness(1)])
  expect limited.blended.rows == [] and loses(limited.blended, [0.0, 0.0])
  expect limited.blended.withheld == [0, 1, 2, 3] and limited.withheld_for_limits == [0, 1, 2, 3]
}

test "a minimum that no table could reach withholds every row, but not for a limit" {
  limited = by_age(two_illnesses, [on_illness(50)], min_size: Int.max_value())
  expect limited.blended.withheld == [0, 1, 2, 3] and limited.withheld_for_limits == []
}

test "a limit hides a secret even with a minimum of one" {
  expect ages(by_age(["20,flu", "21,none", "30,none"], [on_illness(50)], min_size: 1))
    == ["20..21", "20..21", "30"]
}
