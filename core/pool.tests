import ./samples { Person, Town, axes_of, first_rows, numbers_axis }

test "the most remote number is the furthest from the mean of those that are left" {
  axes = [numbers_axis([0, 40, 41, 42, 55, 100], each(:average, :range))]
  var pool = Pool.of(first_rows(6), axes)
  expect pool.remove(pool.most_remote()) == 5
  expect pool.remove(pool.most_remote()) == 0
  expect pool.remove(pool.most_remote()) == 4
}

test "the most remote category is the furthest from the commonest of those that are left" {
  towns: List<Town> = [:york, :york, :york, :leeds, :dover, :dover]
  axes = axes_of(towns.map(town => Person { age: 0, income: 0, town }))
  var pool = Pool.of(first_rows(6), axes)
  expect pool.rows[pool.most_remote()] == 4
  for row in 0..2 { _ = pool.remove(row) }
  expect pool.rows[pool.most_remote()] is 2 | 3
}

test "the central row is the nearest to the mean, and is given as a row and not a position" {
  axes = [numbers_axis([7, 0, 100, 45, 30, 55], each(:average, :range))]
  expect Pool.of([5, 4, 3, 2, 1], axes).central_row() == 3
}

test "a pool of centers has each group's central row, at that group's index" {
  axes = [numbers_axis([7, 0, 100, 45, 30, 55], each(:average, :range))]
  expect Pool.of_centers([[2, 5, 3], [1, 0, 4]], axes).rows == [5, 0]
}

test "the closest rows are those that lose least as a pair" (people: List<Person>, count: u8) {
  if people.size < 2 { return }
  axes = axes_of(people)
  var pool = Pool.of(first_rows(people.size), axes)
  _ = pool.remove(0)

  wanted = 1 + Int(count) % pool.rows.size
  expect pool.closest_to_each(wanted)
    == first_rows(pool.rows.size).map(at => pool.closest(at, wanted))
  for origin, origin_row in pool.rows {
    losses = pool.rows.map(row => axes.sum(axis => axis.loss([origin_row, row])))
    closest = pool.closest(origin, wanted)
    expect Set.of(closest).size == closest.size

    for other, loss in losses {
      expect closest.has(other) or closest.all(chosen => losses[chosen] <= loss + 1e-9)
    }
  }
}
