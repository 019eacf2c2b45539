// Works out which exchanges and moves between two groups would keep the limits, so that the search
// can pick the best of those. The change that's picked is checked again before it's kept.

import ./axis { higher, lower }
import ./by_secret { BySecret }
import ./census { Census }
import ./sensitive { Secret, Sensitive, are_known }

// A member's secret under one limit, and whether the other group has all it may of that secret.
data Badge { secret: Secret?, is_barred: Bool }

// For each limit, the badges of each group's members. It's out of date once either group changes.
pub type Permits { badges: List<(List<Badge>, List<Badge>)> }

pub spec fn Permits.have_sizes(self, ours: Int, theirs: Int) -> Bool {
  every pair in @badges { pair.0.size == ours and pair.1.size == theirs }
}

pub fn Permits.of(ours: [Size], theirs: [Size], sensitives: [Sensitive]) -> Permits {
  proved require are_known(ours, sensitives) and are_known(theirs, sensitives)
  claim never panics
  claim result.have_sizes(ours.size, theirs.size)

  Permits {
    badges: sensitives.map(
      sensitive => (badges(ours, theirs, sensitive), badges(theirs, ours, sensitive))
    ),
  }
}

fn badges(members: [Size], others: [Size], sensitive: Sensitive) -> List<Badge> {
  proved require sensitive.has_rows(members) and sensitive.has_rows(others)

  (counts, cap) = (sensitive.counts(others), sensitive.cap(others.size))
  members.map(row => Badge {
    secret: sensitive.secrets[row],
    is_barred: sensitive.secrets[row] is some(secret) and counts.get(secret) >= cap,
  })
}

// Returns those of their `count` members that one of ours may be exchanged for. One that's barred
// can only take the place of a row with the same secret.
pub fn Permits.partners(self, member: Size, count: Size) -> List<Size> {
  proved require every pair in @badges { member < pair.0.size and pair.1.size == count }
  claim never panics
  claim every partner in result { partner < count }

  var partners = List.filled_by(count, at => Size(at))
  for (ours, theirs) in @badges {
    a = ours[member]
    partners.retain(partner => {
      b = theirs[partner]
      (a.secret == b.secret) | (not (a.is_barred | b.is_barred))
    })
  }

  partners
}

// Takes the prospects of both groups' members. For each of ours, it returns a gain that no exchange
// which is allowed exceeds.
pub fn Permits.ceilings(self, our_prospects: [F64], their_prospects: [F64]) -> List<F64> {
  proved require @have_sizes(our_prospects.size, their_prospects.size)
  claim never panics
  claim result.size == our_prospects.size

  var ceilings = List.filled(our_prospects.size, F64.infinity())
  for (ours, theirs) in @badges {
    var best_unbarred = -F64.infinity()
    var best_with = BySecret<F64>.new(-F64.infinity(), theirs.size)
    for partner, badge in theirs {
      prospect = their_prospects[partner]
      if not badge.is_barred { best_unbarred = higher(best_unbarred, prospect) }
      if badge.secret is some(secret) {
        edit best = best_with.entry(secret)
        best = higher(best, prospect)
      }
    }

    for member, badge in ours {
      var best = if badge.is_barred { -F64.infinity() } else { best_unbarred }
      if badge.secret is some(secret) { best = higher(best, best_with.get(secret)) }
      ceilings[member] = lower(ceilings[member], our_prospects[member] + best)
    }
  }

  ceilings
}

// Goes through `order`, which lists the members of `from`, and returns up to `most` that may each
// move to `to` once those before it have.
pub fn permitted_moves(
  order: [Size],
  most: Size,
  from: [Size],
  to: [Size],
  sensitives: [Sensitive],
) -> List<Size> {
  proved require most < from.size and every member in order { member < from.size }
  proved require are_known(from, sensitives) and are_known(to, sensitives)
  claim never panics
  claim result.size <= most and every member in result { member < from.size }

  whole = Census.of(from, sensitives)
  var gone = Census.of([], sensitives), joined = Census.of(to, sensitives), leaving = List<Size>()
  for member in order {
    invariant gone.rows.size == leaving.size and leaving.size <= most

    if leaving.size == most { break }
    row = from[member]
    if not (joined.has_room_for(row) and whole.can_spare(row, gone)) { continue }
    gone.add(row)
    joined.add(row)
    leaving.push(member)
  }

  leaving
}
