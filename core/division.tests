import random
import ./samples {
  Person, Town, axes_of, first_rows, has_division, in_order, is_allowed, numbers_axis,
  random_sensitive, sensitive_of, values_of,
}

fn divided(numbers: [Int], sensitives: [Sensitive], min_size: Size) -> List<List<Size>> {
  rules = Rules { min_size, sensitives, values: values_of(numbers) }
  in_order(divide_fully(first_rows(numbers.size), [numbers_axis(numbers, :average)], rules))
}

test "the most remote row takes the closest companions that the limit allows" {
  expect divided([0, 1, 2, 3], [sensitive_of("ffgg", 50)], 2) == [[0, 2], [1, 3]]
  expect divided([0, 1, 2, 3, 4, 40, 41], [sensitive_of("f......", 20)], 2)
    == [[0, 1, 2, 3, 4], [5, 6]]
}

test "it leaves the others enough rows to keep the limit" {
  expect divided([0, 10, 11, 12], [sensitive_of("..ff", 50)], 2) == [[0, 2], [1, 3]]
}

test "a group stays whole if it can't be divided, or its rows are equal" {
  expect divided([0, 1, 2, 3, 4, 40, 41], [sensitive_of("f......", 19)], 2) == [first_rows(7)]
  expect divided([0, 1, 2, 3, 4, 5], [sensitive_of("fff...", 50)], 3) == [first_rows(6)]
  expect divided([7, 7, 7, 7], [sensitive_of("f...", 50)], 2) == [first_rows(4)]
}

test "a crowd that's too large is halved evenly, however its rows are ordered" {
  sensitives = [sensitive_of("f".repeat(200) + ".".repeat(600), 50)]
  numbers = List.filled(800, 7)
  rules = Rules { min_size: 2, sensitives, values: values_of(numbers) }
  parts = divide_fully(first_rows(800), [numbers_axis(numbers, :average)], rules, most_equals: 200)
  expect parts.map(part => (part.size, part.count(row => row < 200))) == List.filled(4, (200, 50))
}

test "both parts keep every one of several limits" {
  expect divided([0, 1, 2, 3], [sensitive_of("ff..", 50), sensitive_of(".y.y", 50)], 2)
    == [[0, 3], [1, 2]]
}

test "every row ends in one allowed part, and with one limit no mixed part could be divided" {
  var rng = random.new(each(0..12)), tried = 0
  (min_size, limit_count) = (each(1, 2, 3), each(1, 2))
  while tried < 20 {
    numbers = List.filled_by(if tried == 0 { 150 } else { rng.below(14) }, _ => rng.below(30))
    sensitives = List.filled_by(limit_count, _ => random_sensitive(edit rng, numbers.size))
    if not is_allowed(first_rows(numbers.size), sensitives, min_size) { continue }
    tried += 1

    parts = divided(numbers, sensitives, min_size)
    expect parts.flat_map(part => part).sorted() == first_rows(numbers.size)
    for part in parts {
      expect is_allowed(part, sensitives, min_size)
      if limit_count == 1 and part.size < 14 and part.any(row => numbers[row] != numbers[part[0]]) {
        expect not has_division(part, sensitives, min_size)
      }
    }
  }
}

test "a large group with no room to spare is divided in good time, and in order" {
  numbers = List.filled_by(20_000, row => row)
  parts = divided(numbers, [sensitive_of("f".repeat(10_000) + ".".repeat(10_000), 50)], 3)
  for part in parts {
    run = List.filled_by(part.size / 2, at => part[0] + at)
    expect part.size <= 6 and part == run + run.map(row => row + 10_000)
  }
}

// Every part has to span half of the first column, so it should span little of the second.
test "a large group whose secrets follow one column is cut across the other" {
  rows = first_rows(1024)
  others = rows.map(row => row * 397 % 1024)
  axes = [numbers_axis(rows, :range), numbers_axis(others, :range)]
  sensitives = [sensitive_of("f".repeat(512) + "g".repeat(512), 50)]
  rules = Rules { min_size: 4, sensitives, values: values_of(rows) }
  (near, far) = cut_mixed(rows, axes, rules) else panic("it can be halved")
  expect near.size == 512
  expect cells_lost(near, axes) + cells_lost(far, axes) < 1.55 * 1024.0
}

// Half of the rows are from two towns and a half, so the first cut by town gains little.
test "a large group is divided by its categories, even if a cut by its numbers gains more at first" {
  towns: List<Town> = [:leeds, :dover, :bath, :york, :deal]
  people = List.filled_by(1200, at => Person { age: u8(at % 251), income: 0, town: towns[at % 5] })
  (rows, axes) = (first_rows(1200), axes_of(people))
  rules = Rules {
    min_size: 2,
    sensitives: [sensitive_of(".".repeat(1200), 50)],
    values: values_of(rows),
  }

  expect axes[2].distortion(divide_fully(rows, axes, rules)) < 0.03
}

// Each limit's secret is in half of the rows, in stripes half as wide as the last one's.
test "so is one with no room to spare under any of four limits" {
  sensitives = List.filled_by(4, at => {
    stripe = 4000 >> at
    sensitive_of(("f".repeat(stripe) + ".".repeat(stripe)).repeat(1 << at), 50)
  })

  parts = divided(List.filled_by(8000, row => row), sensitives, 3)
  expect parts.all(part => part.size <= 32 and is_allowed(part, sensitives, 3))
}
