import random
import ./samples { first_rows, is_allowed, random_sensitive }

// Draws two groups that keep some limits.
fn draw(edit rng: random.Rng, limit_count: Size) -> (List<Size>, List<Size>, List<Sensitive>) {
  loop {
    (our_size, their_size) = (1 + rng.below(8), 1 + rng.below(8))
    rows = first_rows(our_size + their_size)
    sensitives = List.filled_by(limit_count, _ => random_sensitive(edit rng, rows.size))
    (ours, theirs) = (rows[..our_size], rows[our_size..])
    if is_allowed(ours, sensitives, 1) and is_allowed(theirs, sensitives, 1) {
      return (ours, theirs, sensitives)
    }
  }
}

test "an exchange is allowed exactly if both groups would keep the limits, and is under its ceiling" {
  var rng = random.new(each(0..200))
  limit_count = each(1, 2)
  (ours, theirs, sensitives) = draw(edit rng, limit_count)
  permits = Permits.of(ours, theirs, sensitives)
  prospects = theirs.map(_ => rng.float())

  for member, ceiling in permits.ceilings(ours.map(row => F64(row)), prospects) {
    var best = -F64.infinity()
    partners = permits.partners(member, theirs.size)
    for partner in 0..theirs.size {
      var a = copy ours, b = copy theirs
      swap(edit a[member], edit b[partner])
      expect partners.has(partner)
        == (is_allowed(a, sensitives, 1) and is_allowed(b, sensitives, 1))
      if partners.has(partner) { best = max(best, F64(member) + prospects[partner]) }
    }

    expect if limit_count == 1 { ceiling == best } else { ceiling >= best }
  }
}

test "a move is permitted exactly if both groups would keep the limits, after those before it" {
  var rng = random.new(each(0..200))
  (from, to, sensitives) = draw(edit rng, each(1, 2))
  most = rng.below(from.size)

  var staying = copy from, joined = copy to, leaving = List<Size>()
  for row in from {
    others = staying.filter(other => other != row)
    if leaving.size < most
        and is_allowed(others, sensitives, 1)
        and is_allowed(joined + [row], sensitives, 1) {
      staying = others
      joined.push(row)
      leaving.push(row)
    }
  }

  expect permitted_moves(first_rows(from.size), most, from, to, sensitives) == leaving
}
