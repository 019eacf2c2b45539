// Tables under each of a run of limits.

import crowds { Blended, Field, Hierarchy, Limit, Method }
import random

// Each row has an age, an income and an illness.
fn limited(rows: [List<Text>], method: Method, min_size: Int, percent: Int) -> Blended {
  fields = [Field { column: "age", method }, Field { column: "income", method }]
  limits = [Limit { column: "illness", percent, harmless: ["none"] }]
  crowds.blend_with_limits(["age", "income", "illness"], rows, fields, min_size, limits).blended
}

// The first `ill` of every `per` rows have flu.
fn patients(count: Size, ill: Int, per: Int) -> List<List<Text>> {
  List.filled_by(count, at => {
    ["{18 + at % 73}", "{at * 7919 % 100_003}", if at % per < ill { "flu" } else { "none" }]
  })
}

test "where a fifth have flu, no limit from 20 to 24 loses much" {
  (count, method, most) =
    each((500, Method.range, 0.27), (5000, Method.range, 0.07), (5000, Method.average, 0.0032))

  blended = limited(patients(count, 1, 5), method, 3, each(20..25))
  expect blended.withheld == [] and blended.distortions.sum() <= most
}

test "nor does a limit just over two fifths or a half, where that many have it" {
  (ill, per, most) = each((2, 5, 0.07), (1, 2, 0.063))
  blended = limited(patients(5000, ill, per), :range, 3, 100 * ill / per + each(0..3))
  expect blended.withheld == [] and blended.distortions.sum() <= most
}

// Each illness is in `ill` of the rows, which are drawn from all the ages or from the oldest half.
fn drawn_patients(
  edit rng: random.Rng,
  count: Size,
  ill: Size,
  illnesses: Int,
) -> List<List<Text>> {
  ages = List.filled_by(count, _ => rng.between(18, 90)).sorted()
  var ranks = List.filled_by(count, at => count - 1 - at)
  rng.shuffle(edit ranks[..if rng.chance(0.3) { count / 2 } else { count }])
  List.filled_by(count, at => {
    illness = if at / ill < illnesses { "illness {at / ill}" } else { "none" }
    ["{ages[ranks[at]]}", "{rng.below(100_000)}", illness]
  })
}

test "if the same rows are released, no limit loses much more than a tighter one" {
  var rng = random.new(each(0..24))
  (per, min_size) = (rng.between(3, 10), rng.between(2, 8))
  method: Method = if rng.chance(0.5) { :range } else { :average }
  rows = drawn_patients(edit rng, 200 * per + rng.below(per), 200, rng.between(1, 2))

  var least = F64.infinity()
  for percent in 100.ceil_div(per)..100 / per + 9 {
    blended = limited(rows, method, min_size, percent)
    expect blended.withheld == [] and blended.distortions.sum() <= 1.15 * least
    least = min(least, blended.distortions.sum())
  }
}

// The one row too many is withheld under the tightest limit, which saves next to nothing.
test "nor does it if there's a row too many for the tighter one" {
  (ill, per) = each((1, 5), (2, 5), (1, 4))
  (rows, method) = (patients(3001, ill, per), each(Method.range, Method.average))
  tightest = limited(rows, method, 3, 100 * ill / per)
  looser = limited(rows, method, 3, 100 * ill / per + each(1, 2))
  expect tightest.withheld.size > 0 and looser.withheld == []
  expect looser.distortions.sum() <= 1.15 * tightest.distortions.sum()
}

// These rows keep 1 in 3 with next to no room, so aiming at that alone would merge nearly all.
test "nor does it if the simplest share is too tight to aim at" {
  var rng = random.new(each(0..4))
  rows: List<List<Text>> = List.filled_by(2000, at => {
    ["{rng.below(70)}", "{rng.below(10)}", if at < 650 { "flu" } else { "" }]
  })

  towns = Hierarchy.of(List.filled_by(10, town => ["{town}", "county {town / 2}", "England"]))
  fields = [
    Field { column: "age", method: :average },
    Field { column: "town", method: :ancestor(towns) },
  ]
  losses = [40, 41, 42].map(percent => {
    limits = [Limit { column: "illness", percent }]
    crowds.blend_with_limits(
      ["age", "town", "illness"],
      rows,
      fields,
      2,
      limits,
    ).blended.distortions.sum()
  })

  expect losses.all(loss => loss <= 1.15 * losses[0])
}
