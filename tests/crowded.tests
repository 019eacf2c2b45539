// Tables in which most rows are in crowds already, and only a few stand out.

import crowds { Blended, Field, Hierarchy, Method }
import random
import ./helpers { squared_error, width }

// Blends one column, in the order given or shuffled by a seed. Each town is directly under England.
fn blended(cells: [Int], method: Method, min_size: Int, seed: Int?) -> Blended {
  var rows: List<List<Text>> = cells.map(cell => ["{cell}"])
  if seed is some(number) {
    var rng = random.new(number)
    rng.shuffle(edit rows)
  }

  crowds.blend(["x"], rows, [Field { column: "x", method }], min_size)
}

fn by_town(towns: [Int], min_size: Int, seed: Int?) -> Blended {
  paths: List<List<Text>> = Set.of(towns).map(town => ["{town}", "England"])
  blended(towns, :ancestor(Hierarchy.of(paths)), min_size, seed)
}

fn in_england(blended: Blended) -> Int { blended.rows.count(row => row[0] == "England") }

test "one rare town costs only the minimum of rows their town" {
  (row_count, town_size, min_size) = each((5001, 5, 3), (3801, 19, 10))
  found = by_town(List.filled_by(row_count, at => at / town_size), min_size, each(none, 1))
  expect in_england(found) == min_size
  expect (found.distortions[0] - F64(min_size) / F64(row_count)).abs() < 1e-12
}

test "rare towns that are enough for a crowd cost no other row its town" {
  towns = List.filled_by(1000, town => List.filled(1 + town % 25, town)).flat_map(rows => rows)
  found = by_town(towns, 10, each(none, 1))
  expect in_england(found) == 1800
  expect found.rows.all(row => not (row[0].to_int() is some(town) and 1 + town % 25 < 10))
}

test "one rare age blurs only the next, if the others have too few rows to spare" {
  found = blended(List.filled_by(661, at => 18 + at / 11), :range, 10, none)
  for at, row in found.rows {
    expect row[0] == if at < 649 { "{18 + at / 11}" } else { "77..78" }
  }

  expect (found.distortions[0] - 1.0 / 3305.0).abs() < 1e-12
}

// The fewest rows that can lose their town, if each town has this many rows.
fn fewest_blurred(sizes: [Int], min_size: Int) -> Int {
  standing_out = sizes.filter(size => size < min_size).sum()
  if standing_out == 0 or standing_out >= min_size { return standing_out }

  full = sizes.filter(size => size >= min_size)
  if standing_out + full.sum(size => size - min_size) >= min_size { return min_size }
  standing_out + (full.min() else panic("some town is a crowd"))
}

// Draws the sizes of many crowds, which may have few rows to spare or none.
fn crowd_sizes(edit rng: random.Rng, min_size: Int) -> List<Int> {
  (least, choices) = (min_size + rng.below(2), 1 + rng.below(2) * rng.below(3 * min_size))
  List.filled_by(rng.between(2, 120), _ => least + rng.below(choices))
}

test "whatever the towns' sizes and order, as few rows as possible lose their town" {
  var rng = random.new(each(0..40))
  min_size = each(2, 3, 5, 10)
  rare = List.filled_by(1 + rng.below(2) * rng.below(30), _ => 1 + rng.below(min_size - 1))
  sizes = crowd_sizes(edit rng, min_size) + rare
  towns = List.filled_by(sizes.size, town => List.filled(sizes[town], town)).flat_map(rows => rows)
  expect in_england(by_town(towns, min_size, rng.below(1000))) == fewest_blurred(sizes, min_size)
}

// What these numbers lose if they're blended, before that's scaled by their column.
fn unscaled_loss(numbers: [Int], method: Method) -> F64 {
  values = numbers.map(number => F64(number))
  if method is :range { F64(values.size) * width(values) } else { squared_error(values) }
}

test "rare numbers cost no more than if each joined the crowd that it's next to" {
  var rng = random.new(each(0..20))
  (min_size, method) = (each(2, 3, 5, 10), each(Method.range, Method.average))
  var groups = List<List<Int>>()
  for at, size in crowd_sizes(edit rng, min_size) {
    rare: List<Int> = if at == 0 or rng.chance(0.1) { [10 * at + rng.between(1, 4)] } else { [] }
    groups.push(List.filled(size, 10 * at) + rare)
  }

  numbers = groups.flat_map(group => group)
  most = groups.sum(group => unscaled_loss(group, method)) / unscaled_loss(numbers, method)
  expect blended(numbers, method, min_size, rng.below(1000)).distortions[0] <= most * (1.0 + 1e-9)
}
