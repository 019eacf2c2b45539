import random
import ./samples { first_rows, is_over, random_sensitive, sensitive_of }

fn left_of(cells: Str, percent: Int) -> List<Size> {
  rows_within_limits(first_rows(cells.size), [sensitive_of(cells, percent)])
}

test "the last rows with a secret go, until it's within its limit" {
  expect left_of("ff.ffg", 50) == [0, 1, 2, 5]
  expect left_of("ff.g", 50) == [0, 1, 2, 3]
  expect left_of("ffgg", 1) == [] and left_of("", 1) == []
}

test "withholding one secret's rows can put another over its limit" {
  expect left_of("ggfff.", 34) == [0, 2, 5]
}

test "the row that goes is the last with any secret that's over, in any column" {
  // Withholding the last row with both secrets would be enough, but it isn't the last with either.
  (illness, debt) = (sensitive_of("f.f.f..", 40), sensitive_of("y.y..y.", 40))
  expect rows_within_limits(first_rows(7), each([illness, debt], [debt, illness]))
    == [0, 1, 2, 3, 6]
}

test "the rows that are left are those of a plain model" {
  var rng = random.new(each(0..300))
  row_count = rng.below(80)
  sensitives = List.filled_by(each(1, 2, 3), _ => random_sensitive(edit rng, row_count))
  cohort = first_rows(row_count).filter(_ => rng.chance(0.9))

  var left = copy cohort
  while left.find_last_where(row => is_over(row, left, sensitives)) is some(at) {
    _ = left.remove(at)
  }

  expect rows_within_limits(cohort, sensitives) == left
}

test "many rows are withheld in good time, among many secrets that take turns to be over" {
  secrets =
    List.filled_by(100_000, row => some(Size(if row < 50_000 { 20 + row } else { row % 20 })))
  expect rows_within_limits(first_rows(100_000), [
    Sensitive { most: 1, secrets: Frozen.of(secrets) },
  ]).size == 62_500
}
