import ./sensitive { keeps_limits }

const header: List<Text> = ["age", "illness", "debt", "note", "note"]

fn read(illnesses: [Text], limits: [Limit]) -> List<Sensitive> fails LimitProblem {
  rows: List<List<Text>> = illnesses.map(illness => ["20", illness, "", "", ""])
  read_limits(header, rows, [FieldWithStandIns { column: "age", method: :range }], limits)
}

fn on(column: Text, percent: Int) -> Limit { Limit { column, percent, harmless: [" none"] } }

fn is_kept(illnesses: [Text], percent: Int) -> Bool {
  rows = List.filled_by(illnesses.size, row => Size(row))
  keeps_limits(rows, read(illnesses, [on("illness", percent)]))
}

test "exactly the percentage is allowed, and blank and harmless rows count in the size" {
  illnesses: List<Text> = ["flu", "none", "", "none ", " "]
  expect is_kept(illnesses, 20) and not is_kept(illnesses, 19)
  expect is_kept(["none", "none", "", ""], 1) and is_kept([], 1)
  expect is_kept(["flu", "flu"], 100) and not is_kept(["flu", "flu"], 99)
}

test "cells are trimmed of every kind of space, and then compared exactly" {
  expect not is_kept(["flu", each(" flu\t", "flu\u{a0}", "\u{feff} flu\u{200b}\u{3000}")], 50)
  expect is_kept(each(["flu", "Flu"], ["1", "1.0"], ["a b", "a\u{a0}b"], ["\u{a0}", "\u{a0}"]), 50)
  expect not is_kept(["None", "None"], 50)
}

test "a refusal says what's wrong with a limit, and names its column" {
  (limit, message) = each(
    (on("debt", 0), `the limit on "debt" isn't a percentage from 1 to 100`),
    (on("debt", 101), `the limit on "debt" isn't a percentage from 1 to 100`),
    (on("ilness", 50), `the header has no column "ilness" to limit`),
    (on("note", 100), `the header has more than one column "note" to limit`),
    (on("illness", 100), `the column "illness" has more than one limit`),
    (on("age", 50), `the column "age" has a limit, and was chosen to be blended`),
  )

  _ = read(["flu"], [on("illness", 50), limit]) catch e {
    expect "{e}" == message
    return
  }

  expect false
}
