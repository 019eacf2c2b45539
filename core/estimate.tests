import ./samples { Person, axes_of, first_rows }

fn loss_of(a: [Size], b: [Size], axes: [Axis]) -> F64 {
  axes.sum(axis => axis.loss(a) + axis.loss(b))
}

test "the best offer is the one that trying every exchange finds" (
  first: [Person; 4],
  more: List<Person>,
  split: u8,
) {
  people = List.filled_by(4, at => first[at]) + more.first_items(12)
  axes = axes_of(people)
  rows = first_rows(people.size)
  our_size = 2 + Int(split) % (people.size - 3)
  (ours, theirs) = (rows[..our_size], rows[our_size..])

  for member in 0..ours.size {
    gains = List.filled_by(theirs.size, other => {
      var a = copy ours, b = copy theirs
      swap(edit a[member], edit b[other])
      loss_of(ours, theirs, axes) - loss_of(a, b, axes)
    })

    offer = Side.of(ours, axes).best_offer(member, Side.of(theirs, axes))
    expect (offer.gain - gains[offer.member]).abs() < 1e-9
    expect gains.all(gain => gain < offer.gain + 1e-9)
  }
}
