// Tables under each of a run of limits.

import crowds { Blended, Field, Limit, Method }

// Each row has an age, an income and an illness.
fn limited(rows: [List<Text>], method: Method, min_size: Int, percent: Int) -> Blended {
  fields = [Field { column: "age", method }, Field { column: "income", method }]
  limits = [Limit { column: "illness", percent, harmless: ["none"] }]
  crowds.blend_with_limits(["age", "income", "illness"], rows, fields, min_size, limits).blended
}

// The first `ill` of every `per` rows have flu.
fn patients(count: Size, ill: Int, per: Int) -> List<List<Text>> {
  List.filled_by(count, at => {
    ["{18 + at % 73}", "{at * 7919 % 100_003}", if at % per < ill { "flu" } else { "none" }]
  })
}

test "where a fifth have flu, no limit from 20 to 24 loses much" {
  (count, method, most) =
    each((500, Method.range, 0.27), (5000, Method.range, 0.07), (5000, Method.average, 0.0032))

  blended = limited(patients(count, 1, 5), method, 3, each(20..25))
  expect blended.withheld == [] and blended.distortions.sum() <= most
}

test "nor does a limit just over two fifths or a half, where that many have it" {
  (ill, per, most) = each((2, 5, 0.07), (1, 2, 0.063))
  blended = limited(patients(5000, ill, per), :range, 3, 100 * ill / per + each(0..3))
  expect blended.withheld == [] and blended.distortions.sum() <= most
}
