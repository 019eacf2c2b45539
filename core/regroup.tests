import random
import ./gather { gather }
import ./improve { improve, neighboring_pairs }
import ./samples { Person, Town, axes_of, first_rows }

fn plain_loss(groups: [List<Size>], axes: [Axis]) -> F64 {
  groups.sum(group => axes.sum(axis => axis.loss(group)))
}

fn check_pair(ours: List<Size>, theirs: List<Size>, axes: [Axis], min_size: Size) {
  least = plain_loss([ours, theirs], axes) - 1e-7
  for at, row in ours {
    staying = ours.filter(other => other != row)
    expect staying.size < min_size or plain_loss([staying, theirs + [row]], axes) > least
    for other in 0..theirs.size {
      var a = copy ours, b = copy theirs
      swap(edit a[at], edit b[other])
      expect plain_loss([a, b], axes) > least
    }
  }
}

// With no more than 17 groups, they're all neighbors.
fn check_regrouping(people: [Person], min_size: Size) {
  axes = axes_of(people)
  var groups = gather(first_rows(people.size), axes, min_size)
  pairs = neighboring_pairs(groups, axes)
  improve(edit groups, pairs, axes)
  exchanged = copy groups

  regroup(edit groups, pairs, axes, min_size)
  expect groups == exchanged or plain_loss(groups, axes) < plain_loss(exchanged, axes)
  expect groups.flat_map(group => group).sorted() == first_rows(people.size)
  expect groups.all(group => min_size <= group.size < 2 * min_size)
  for a, ours in groups {
    for b, theirs in groups {
      if a != b { check_pair(ours, theirs, axes, min_size) }
    }
  }
}

test "a small table loses no more than by exchanges alone, and no exchange or move is left" (
  drawn: List<Person>,
  extra: Bool,
) {
  min_size = 2 + Int(extra)
  if drawn.size >= min_size { check_regrouping(drawn.first_items(24), min_size) }
}

test "so does a table of clusters, whose groups grow until they're split" {
  var rng = random.new(each(0..25))
  min_size = each(2, 3, 6)
  people = List.filled_by(rng.between(8 * min_size, 17 * min_size), _ => Person {
    age: u8(60 * rng.below(3) + rng.below(2)),
    income: i8(50 * rng.below(2)),
    town: if rng.chance(0.8) { :leeds } else { Town.all[rng.below(6)] },
  })

  check_regrouping(people, min_size)
}
