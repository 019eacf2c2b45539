import random
import ./division { divide_fully }
import ./gather { gather }
import ./improve { improve }
import ./neighbors { neighboring_pairs }
import ./samples {
  Person, Town, axes_of, first_rows, has_division, is_allowed, numbers_axis, plain_loss,
  random_sensitive, values_of, without_limits,
}
import ./sensitive { Sensitive }

fn check_pair(ours: List<Size>, theirs: List<Size>, axes: [Axis], rules: Rules) {
  for at, row in ours {
    var changes = [[ours.filter(other => other != row), theirs + [row]]].map(pair => pair)
    for other in 0..theirs.size {
      var a = copy ours, b = copy theirs
      swap(edit a[at], edit b[other])
      changes.push([a, b])
    }

    for pair in changes {
      if pair.all(group => is_allowed(group, rules.sensitives, rules.min_size)) {
        expect plain_loss(pair, axes) > plain_loss([ours, theirs], axes) - 1e-7
      }
    }
  }
}

// With no more than 17 groups, they're all neighbors.
fn check_regrouping(people: [Person], min_size: Size) {
  axes = axes_of(people)
  var groups = gather(first_rows(people.size), axes, min_size)
  pairs = neighboring_pairs(groups, axes)
  improve(edit groups, pairs, axes)
  exchanged = copy groups

  regroup(edit groups, pairs, axes, without_limits(min_size))
  expect groups == exchanged or plain_loss(groups, axes) < plain_loss(exchanged, axes)
  expect groups.flat_map(group => group).sorted() == first_rows(people.size)
  expect groups.all(group => min_size <= group.size < 2 * min_size)
  for a, ours in groups {
    for b, theirs in groups {
      if a != b { check_pair(ours, theirs, axes, without_limits(min_size)) }
    }
  }
}

test "a small table loses no more than by exchanges alone, and no exchange or move is left" (
  drawn: List<Person>,
  extra: Bool,
) {
  min_size = 2 + Int(extra)
  if drawn.size >= min_size { check_regrouping(drawn.first_items(24), min_size) }
}

test "so does a table of clusters, whose groups grow until they're split" {
  var rng = random.new(each(0..25))
  min_size = each(1, 2, 3, 6)
  people = List.filled_by(rng.between(8 * min_size, 17 * min_size), _ => Person {
    age: u8(60 * rng.below(3) + rng.below(2)),
    income: i8(50 * rng.below(2)),
    town: if rng.chance(0.8) { :leeds } else { Town.all[rng.below(6)] },
  })

  check_regrouping(people, min_size)
}

test "in a large table, no exchange, move or break-up is left between neighbors" {
  var rng = random.new(each(0..3))
  (min_size, ages) = (each(2, 3, 5), each(15, 200))
  people = List.filled_by(rng.between(300, 400), _ => Person {
    age: u8(rng.below(ages)),
    income: i8(rng.below(3).pow(3)),
    town: Town.all[rng.below(2)],
  })

  axes = axes_of(people)
  groups = gather(first_rows(people.size), axes, min_size)
  pairs = neighboring_pairs(groups, axes)
  var regrouping = Regrouping.of(groups, pairs, axes, without_limits(min_size))
  expect regrouping.finish()

  for (a, b) in pairs {
    expect regrouping.neighbors[a].has(b) and regrouping.neighbors[b].has(a)
  }

  for a, ours in regrouping.groups {
    if ours.is_empty() { continue }
    expect regrouping.share_out(a) is none
    for b in regrouping.neighbors[a] {
      if not regrouping.groups[b].is_empty() {
        check_pair(ours, regrouping.groups[b], axes, without_limits(min_size))
      }
    }
  }
}

test "with limits, none that keeps them is left between neighbors, and no group could be divided" {
  var rng = random.new(each(0..8))
  (min_size, limit_count) = (each(1, 2, 3), each(1, 2))
  rows = first_rows(rng.between(20, 120))
  var sensitives = List<Sensitive>()
  while sensitives.size < limit_count {
    sensitive = random_sensitive(edit rng, rows.size)
    if is_allowed(rows, [sensitive], 1) { sensitives.push(sensitive) }
  }

  axes = axes_of(rows.map(row => Person {
    age: u8(row),
    income: i8(rng.below(100)),
    town: Town.all[rng.below(6)],
  }))

  values = values_of(rows)
  rules = Rules { min_size, sensitives, values }
  groups = divide_fully(rows, axes, rules)
  var regrouping = Regrouping.of(groups, neighboring_pairs(groups, axes), axes, rules)
  _ = regrouping.finish()

  for a, ours in regrouping.groups {
    if ours.is_empty() { continue }
    expect is_allowed(ours, sensitives, min_size)
    if limit_count == 1 and ours.size < 12 { expect not has_division(ours, sensitives, min_size) }
    for b in regrouping.neighbors[a] {
      if not regrouping.groups[b].is_empty() { check_pair(ours, regrouping.groups[b], axes, rules) }
    }
  }
}

test "the parts of a group that's split have its neighbors, and each other" {
  var neighbors: List<List<Size>> = [[1], [0, 2], [1]]
  add_part(edit neighbors, 0)
  add_part(edit neighbors, 0)
  expect neighbors == [[1, 3, 4], [0, 2, 3, 4], [1], [1, 0, 4], [1, 3, 0]]
}

// A second try seldom helps. It does for the seed 132, with a minimum of 2.
test "a group is tried for breaking up again once its neighbors have changed" {
  var rng = random.new(each(130..135))
  axes = List.filled_by(2, _ => numbers_axis(List.filled_by(300, _ => rng.below(1000)), :average))
  min_size = each(2, 3, 5)
  groups = gather(first_rows(300), axes, min_size)
  var regrouping =
    Regrouping.of(groups, neighboring_pairs(groups, axes), axes, without_limits(min_size))
  _ = regrouping.finish()
  for at, group in regrouping.groups { expect group.is_empty() or regrouping.share_out(at) is none }
}
