// Blends tables that take a second or two. These fail by running out of a test's time, if the work
// grows much faster than README.md says.

import crowds { Field, Hierarchy, Limit, Method }
import random

type Kind = range | average | ancestor

// Blends random rows with a column of each of these kinds, and returns how many were released.
fn released_count(kinds: [Kind], row_count: Size, min_size: Int) -> Size {
  // Every cell is a number, and a category under its tens and hundreds too.
  paths: List<List<Text>> = List.filled_by(1000, n => ["{n}", "{n / 10}x", "{n / 100}xx", "any"])
  hierarchy = Hierarchy.of(paths)

  var rng = random.new(1)
  rows: List<List<Text>> = List.filled_by(
    row_count,
    _ => kinds.map(kind => "{rng.below(if kind is :ancestor { 1000 } else { 1_000_000 })}"),
  )
  fields = List.filled_by(kinds.size, at => Field {
    column: "{at}",
    method: match kinds[at] {
      :range => :range
      :average => :average
      :ancestor => :ancestor(hierarchy)
    },
  })

  crowds.blend(fields.map(field => field.column), rows, fields, min_size).rows.size
}

test "a large minimum doesn't stall the exchanges" {
  expect released_count([:range, :range], 8000, 2000) == 8000
}

test "nor does it with any other kinds of column, for a few large groups or just two" {
  kinds = each(
    [Kind.range, Kind.average],
    [Kind.range, Kind.ancestor],
    [Kind.average, Kind.average],
    [Kind.average, Kind.ancestor],
    [Kind.ancestor, Kind.ancestor],
  )

  expect released_count(kinds, 8000, each(2000, 4000)) == 8000
}

test "nor do the moves stall, when one group starts with nearly twice the minimum" {
  kinds: List<Kind> = each([:average], [:range, :range], [:range, :average], [:average, :ancestor])
  expect released_count(kinds, 7999, 2000) == 7999
}

// A row at a time, this would take thousands of moves.
test "spare rows spread through many large groups in good time" {
  expect released_count([:average], 62_999, 3000) == 62_999
}

// The rows with flu have to reach past each other, to find as many again without it.
test "a limit doesn't stall, even if the top fifth of the rows all have one illness" {
  (min_size, method) = each((3, Method.range), (4, Method.average), (500, Method.average))
  rows: List<List<Text>> = List.filled_by(8000, at => ["{at}", if at < 6400 { "" } else { "flu" }])
  limits = [Limit { column: "illness", percent: 50 }]
  blended = crowds.blend_with_limits(
    ["pay", "illness"],
    rows,
    [Field { column: "pay", method }],
    min_size,
    limits,
  ).blended

  // Pairing each with the row that's a fifth of the span below it loses 0.08 or 0.048.
  expect blended.rows.size == 8000
  expect blended.distortions[0] < if method is :range { 0.085 } else { 0.06 }
}

// Each row has a score and says whether it has flu, which has a limit of 50. Returns the loss.
fn loss_by_score(people: [(Int, Bool)], method: Method, min_size: Int) -> F64 {
  rows: List<List<Text>> =
    people.map(((score, is_ill)) => ["{score}", if is_ill { "flu" } else { "none" }])
  fields = [Field { column: "score", method }]
  limits = [Limit { column: "illness", percent: 50, harmless: ["none"] }]
  blended = crowds.blend_with_limits(["score", "illness"], rows, fields, min_size, limits).blended
  expect blended.withheld == []
  blended.distortions[0]
}

test "a limit doesn't stall on five scores, where nobody stands out" {
  people = List.filled_by(each(100_000, 250_000), at => {
    (at % 5, (at / 5) % 40 < if at % 5 == 4 { 28 } else { 3 })
  })

  expect loss_by_score(people, :average, 5) <= 0.021
}

// Most of one score's rows have flu, and have to borrow from the crowds beside it.
test "nor does it on any few scores, in any order" {
  var rng = random.new(each(0..10))
  (scores, risk) = (rng.between(3, 12), 0.55 + 0.4 * rng.float())
  riskiest = rng.below(scores)
  people = List.filled_by(150_000, _ => {
    score = rng.below(scores)
    (score, rng.chance(if score == riskiest { risk } else { 0.1 }))
  })

  // It would do to blend all of that score with all of the next, or of the two beside it.
  variance = F64(scores * scores - 1) / 12.0
  expect loss_by_score(people, :average, rng.between(2, 10)) <= 2.0 / F64(scores) / variance
}

// Each band is a noisy fifth of the age, and the code is anything. A group that's left large loses
// much, and slows every change that it has a part in.
test "limits on columns that follow a chosen one don't stall, or leave a group large" {
  var rng = random.new(each(0..8))
  (noise, min_size) = (rng.between(1, 2), [5, 20, 100][rng.below(3)])
  rows: List<List<Text>> = List.filled_by(6000, _ => {
    age = rng.below(70)
    bands = List.filled_by(2, _ => (age / 14 + rng.between(-noise, noise)).clamp(0, 4))
    ([age, rng.below(100_000)] + bands + [rng.below(101)]).map(cell => "{cell}")
  })

  header: List<Text> = ["age", "income", "band1", "band2", "code"]
  age: Method = if rng.chance(0.5) { :range } else { :average }
  fields = [Field { column: "age", method: age }, Field { column: "income", method: :average }]
  limits = List.filled_by(rng.between(2, 3), at => Limit {
    column: header[2 + at],
    percent: if at < 2 { rng.between(25, 30) } else { rng.between(2, 5) },
  })

  blended = crowds.blend_with_limits(header, rows, fields, min_size, limits).blended
  expect blended.rows.group_by(row => copy row[..2]).all((_, crowd) => crowd.size <= 400)
}
