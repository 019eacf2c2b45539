import random
import ./samples { Person, Town, axes_of, first_rows, numbers_axis }

fn loss_of(a: [Size], b: [Size], axes: [Axis]) -> F64 {
  axes.sum(axis => axis.loss(a) + axis.loss(b))
}

fn Side.moves(self, other: Side, most: Size) -> List<Size> {
  order = @move_order(other)
  if order.is_empty() { [] } else { @best_moves(other, order, most) }
}

test "the best offer is the one that trying every exchange finds, and none is above its ceiling" (
  first: [Person; 4],
  more: List<Person>,
  split: u8,
) {
  people = List.filled_by(4, at => first[at]) + more.first_items(12)
  axes = axes_of(people)
  rows = first_rows(people.size)
  our_size = 1 + Int(split) % (people.size - 1)
  (ours, theirs) = (rows[..our_size], rows[our_size..])

  ceilings = Side.of(ours, axes).ceilings(Side.of(theirs, axes))
  for member in 0..ours.size {
    gains = List.filled_by(theirs.size, other => {
      var a = copy ours, b = copy theirs
      swap(edit a[member], edit b[other])
      loss_of(ours, theirs, axes) - loss_of(a, b, axes)
    })

    offer = Side.of(ours, axes).best_offer(member, Side.of(theirs, axes))
    expect (offer.gain - gains[offer.member]).abs() < 1e-9
    expect gains.all(gain => gain < offer.gain + 1e-9)
    expect gains.all(gain => gain < ceilings[member] + 1e-9)
  }
}

// One column's slack could hide another's ceiling that's too low.
test "a ceiling holds in each column alone" (ours: [Person; 3], theirs: [Person; 4]) {
  people = List.filled_by(7, at => if at < 3 { ours[at] } else { theirs[at - 3] })
  (rows, cut) = (first_rows(7), each(1, 3))
  for axis in axes_of(people) {
    for (a, b) in [(rows[..cut], rows[cut..]), (rows[cut..], rows[..cut])] {
      (side, other) = (Side.of(a, [axis]), Side.of(b, [axis]))
      for member, ceiling in side.ceilings(other) {
        expect side.best_offer(member, other).gain < ceiling + 1e-9
      }
    }
  }
}

test "the best offer among some partners is the best of theirs, and the first if they tie" {
  axes = [numbers_axis([0, 90, 100, 40, 10, 10], each(:range, :average))]
  (ours, theirs) = (Side.of([0, 1], axes), Side.of([2, 3, 4, 5], axes))
  expect ours.best_offer_among(1, theirs, [0, 1, 2, 3]) == ours.best_offer(1, theirs)
  expect ours.best_offer_among(1, theirs, [0, 1])?.member == 1
  expect ours.best_offer_among(1, theirs, [1, 3, 2])?.member == 3
  expect ours.best_offer_among(1, theirs, []) is none
  expect Side.of([0, 4], axes).best_offer_among(0, Side.of([1, 2], axes), [0, 1]) is none
}

test "each of the best moves gains in its turn, and there's one if any move would gain" (
  first: [Person; 5],
  more: List<Person>,
  split: u8,
) {
  people = List.filled_by(5, at => first[at]) + more.first_items(12)
  axes = axes_of(people)
  rows = first_rows(people.size)
  our_size = 3 + Int(split) % (people.size - 4)
  var ours = copy rows[..our_size], theirs = copy rows[our_size..]

  before = loss_of(ours, theirs, axes)
  gains =
    ours.map(row => before - loss_of(ours.filter(other => other != row), theirs + [row], axes))
  leaving = Side.of(ours, axes).moves(Side.of(theirs, axes), our_size - 2)
  expect leaving.size <= our_size - 2
  expect gains.all(gain => gain < (leaving.first().map(row => gains[row]) else 1e-8) + 1e-9)

  for row in leaving {
    loss = loss_of(ours, theirs, axes)
    ours.retain(other => other != row)
    theirs.push(row)
    expect loss_of(ours, theirs, axes) < loss
  }
}

test "rows that belong in the other group move together, up to the most that may go" {
  axes = [numbers_axis([0, 0, 98, 99, 97, 100, 100], each(:range, :average))]
  (most, leaving) = each((1, List<Size>.filled(1, 3)), (3, [3, 2, 4]))
  expect Side.of([0, 1, 2, 3, 4], axes).moves(Side.of([5, 6], axes), most) == leaving
}

test "each member of a broken group joins the host where it adds least, if that gains in all" (
  people: [Person; 9],
  is_one_column: Bool,
) {
  axes = copy axes_of(people)[Int(is_one_column) * 2..]
  groups: List<List<Size>> = [[0, 1], [2, 3, 4], [5, 6, 7, 8]]
  sides = groups.map(group => Side.of(group, axes))
  homes = sides[2].share_out([0, 1], sides) else return

  var hosts = copy groups[..2]
  for member, home in homes {
    (row, other) = (groups[2][member], hosts[1 - home])
    elsewhere = loss_of(hosts[home], other + [row], axes)
    hosts[home].push(row)
    expect loss_of(hosts[0], hosts[1], axes) < elsewhere + 1e-9
  }

  expect homes.size == 4
  expect loss_of(hosts[0], hosts[1], axes)
    < loss_of(groups[0], groups[1], axes) + axes.sum(axis => axis.loss(groups[2]))
}

// The groups are drawn close to two points, so that they're often out of each other's reach.
test "no exchange or move helps between groups that are out of reach" {
  var rng = random.new(1), out_of_reach = 0
  columns: List<Int> = each([0], [1], [2], [0, 1], [0, 2], [1, 2], [0, 1, 2])
  least = each(1, 2)
  for _ in 0..400 {
    (our_size, their_size, gap) = (least + rng.below(4), least + rng.below(4), rng.below(30))
    people = List.filled_by(our_size + their_size, row => {
      is_ours = row < our_size
      Person {
        age: u8(rng.below(20) + gap * Int(is_ours)),
        income: i8(rng.below(20) + gap * Int(is_ours)),
        town: Town.all[
          if rng.chance(0.1) { rng.below(6) } else { rng.below(2) + 3 * Int(is_ours) }
        ],
      }
    })

    axes = List.filled_by(columns.size, at => axes_of(people)[columns[at]])
    rows = first_rows(people.size)
    for (a, b) in [(rows[..our_size], rows[our_size..]), (rows[our_size..], rows[..our_size])] {
      (side, other) = (Side.of(a, axes), Side.of(b, axes))
      if side.is_within_reach(other) { continue }
      out_of_reach += 1
      expect a.size == 1 or side.moves(other, 1).is_empty()
      for member in 0..a.size { expect side.best_offer(member, other).gain < 1e-8 }
    }
  }

  expect out_of_reach > 50
}
