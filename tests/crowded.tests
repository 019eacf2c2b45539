// Tables in which most rows are in crowds already, and only a few stand out.

import crowds { Blended, Field, Hierarchy, Method }
import random

// Blends one column, in the order given or shuffled by a seed. Each town is directly under England.
fn blended(cells: [Int], method: Method, min_size: Int, seed: Int?) -> Blended {
  var rows: List<List<Text>> = cells.map(cell => ["{cell}"])
  if seed is some(number) {
    var rng = random.new(number)
    rng.shuffle(edit rows)
  }

  crowds.blend(["x"], rows, [Field { column: "x", method }], min_size)
}

fn by_town(towns: [Int], min_size: Int, seed: Int?) -> Blended {
  paths: List<List<Text>> = Set.of(towns).map(town => ["{town}", "England"])
  blended(towns, :ancestor(Hierarchy.of(paths)), min_size, seed)
}

fn in_england(blended: Blended) -> Int { blended.rows.count(row => row[0] == "England") }

test "one rare town costs only the minimum of rows their town" {
  (row_count, town_size, min_size) = each((5001, 5, 3), (3801, 19, 10))
  found = by_town(List.filled_by(row_count, at => at / town_size), min_size, each(none, 1))
  expect in_england(found) == min_size
  expect (found.distortions[0] - F64(min_size) / F64(row_count)).abs() < 1e-12
}

test "rare towns that are enough for a crowd cost no other row its town" {
  towns = List.filled_by(1000, town => List.filled(1 + town % 25, town)).flat_map(rows => rows)
  found = by_town(towns, 10, each(none, 1))
  expect in_england(found) == 1800
  expect found.rows.all(row => not (row[0].to_int() is some(town) and 1 + town % 25 < 10))
}

test "one rare age blurs only the next, if the others have too few rows to spare" {
  found = blended(List.filled_by(661, at => 18 + at / 11), :range, 10, none)
  for at, row in found.rows {
    expect row[0] == if at < 649 { "{18 + at / 11}" } else { "77..78" }
  }

  expect (found.distortions[0] - 1.0 / 3305.0).abs() < 1e-12
}
