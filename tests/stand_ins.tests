// Tables with stand-ins whose answers are known. stand_in_promises.tests checks drawn ones.

import crowds { Blended, Cell, FieldWithStandIns, Hierarchy, Limit, Limited }
import ./helpers { loses, rows_of }

fn age() -> FieldWithStandIns {
  FieldWithStandIns { column: "age", method: :range, stand_ins: ["999", "NA"] }
}

fn income() -> FieldWithStandIns { FieldWithStandIns { column: "income", method: :average } }

fn score(stand_in: Str) -> FieldWithStandIns {
  FieldWithStandIns { column: "score", method: :average, stand_ins: [stand_in] }
}

fn town(paths: [Str], stand_in: Str) -> FieldWithStandIns {
  method = crowds.Method.ancestor(Hierarchy.of(rows_of(paths)))
  FieldWithStandIns { column: "town", method, stand_ins: [stand_in] }
}

// Blends a table that has only the chosen columns.
fn blend(lines: [Str], fields: [FieldWithStandIns], min_size: Int = 2) -> Blended {
  header = fields.map(field => field.column)
  crowds.blend_with_stand_ins(header, rows_of(lines), fields, min_size).blended
}

// Blends by one field, with a limit of 50 on the illness that follows it.
fn blend_patients(lines: [Str], field: FieldWithStandIns) -> Limited {
  limits = [Limit { column: "illness", percent: 50, harmless: ["none"] }]
  crowds.blend_with_stand_ins([field.column, "illness"], rows_of(lines), [field], 2, limits)
}

test "a stand-in comes back as it is, counts in the mean and has no part in the span" {
  blended = blend(["20", "24", "999", "60", "56", "999"], [age()])
  expect blended.rows == rows_of(["20..24", "20..24", "999", "56..60", "56..60", "999"])
  expect blended.withheld == [] and loses(blended, [1.0 / 15.0])
}

test "a lone stand-in is withheld" {
  blended = blend(["20", "24", "56", "60", "999"], [age()])
  expect blended.rows == rows_of(["20..24", "20..24", "56..60", "56..60"])
  expect blended.withheld == [4] and loses(blended, [0.1])
}

test "a number's other spellings match, and have no part in the decimal places or the variance" {
  blended = blend(["10", "11", "11", "-1.000", " -1 ", "-1e0"], [score("-1")], 3)
  expect blended.rows == rows_of(["10.67", "10.67", "10.67", "-1", "-1", "-1"])
  expect blended.withheld == [] and loses(blended, [0.5])
}

test "a stand-in applies to its own field, and its row's other fields are blended" {
  blended = blend(["20,999", "22,1001", "NA,1003", "NA,1005"], [age(), income()])
  expect blended.rows == rows_of(["20..22,1000", "20..22,1000", "NA,1004", "NA,1004"])
  expect blended.withheld == [] and loses(blended, [0.5, 0.2])
}

test "a word is refused if it's spelled otherwise, or is another field's stand-in" {
  (line, column) = each(("na,1003", "age"), ("NA,NA", "income"))
  expect blend(["20,999", "22,1001", line, "NA,1005"], [age(), income()]) fails :not_a_number(cell)
    and cell == Cell { row: 2, column }
}

test "a category's stand-in is one whether or not it's in the hierarchy" {
  paths: List<Str> = ["Leeds,England", "York,England", "unknown,England"]
  blended = blend(["Leeds", "unknown", "York", "unknown"], [town(paths[..each(2, 3)], "unknown")])
  expect blended.rows == rows_of(["England", "unknown", "England", "unknown"])
  expect blended.withheld == [] and loses(blended, [0.5])
}

test "missing rows that break a limit are withheld for it, and not diluted with real values" {
  limited = blend_patients(["20,flu", "21,none", "999,flu", "999,flu"], age())
  expect limited.blended.rows == rows_of(["20..21,flu", "20..21,none"])
  expect limited.blended.withheld == [2, 3] and limited.withheld_for_limits == [2, 3]
}

test "missing rows keep a limit among themselves, whatever spaces surround their secrets" {
  limited = blend_patients(["NA,flu", "NA,flu\u{a0}", "NA,none", "20,none", "22,none"], age())
  expect limited.blended.rows == rows_of(["NA,flu", "NA,none", "20..22,none", "20..22,none"])
  expect limited.blended.withheld == [1] and limited.withheld_for_limits == [1]
  expect loses(limited.blended, [0.5, 0.0])
}

test "real values may blend into something that reads like a stand-in" {
  blended = blend(["98", "100"], [score("99")])
  expect blended.rows == rows_of(["99", "99"])
  expect blended.withheld == [] and loses(blended, [1.0])
}

test "a stand-in may be the ancestor of real categories" {
  field = town(["Leeds,England", "York,England"], "England")
  blended = blend(["Leeds", "York", "England"], [field])
  expect blended.rows == rows_of(["England", "England"])
  expect blended.withheld == [2] and loses(blended, [1.0])
}

test "different stand-ins aren't blended with each other, or with blanks" {
  blended = blend(["999", "NA", "", "20", "24"], [age()])
  expect blended.rows == rows_of(["20..24", "20..24"]) and blended.withheld == [0, 1, 2]
}

test "a column with nothing but missing cells loses nothing" {
  lines: List<Str> = ["999", "NA", "", "NA", "", "999"]
  blended = blend(lines, [FieldWithStandIns { ..age(), method: each(:range, :average) }])
  expect blended.rows == rows_of(lines) and blended.distortions == [0.0]
}

// A reader sees one crowd, so here a stand-in's spelling does change the answer.
test "a blend that reads like a stand-in is one crowd with it, when limits are checked" {
  others: List<Str> = ["98,flu", "100,flu", "10,none", "12,none"]
  expect blend_patients(others + ["99,none", "99,none"], score("99")).blended.rows
    == rows_of(["99,flu", "99,flu", "11,none", "11,none", "99,none", "99,none"])
  expect blend_patients(others + ["NA,none", "NA,none"], score("NA")).blended.rows
    == rows_of(["54,flu", "56,flu", "54,none", "56,none", "NA,none", "NA,none"])
}
