// Finishes a cut that has come to a dead end. Under several limits, the last few seats of a part
// may each need a combination of secrets that no row has.

import ./groups { are_parts }
import ./permits { Permits }
import ./sensitive { Secret, Sensitive, are_known, secrets_of }

// Each exchange goes over all the rows, so a cut that's further out than this isn't worth
// finishing.
const most_missing = 32

// Fills `near` up to `size` from `far`, and exchanges rows between them until both keep the limits.
// It tries the rows that are nearest to the cut first, and it may give up.
pub fn balance(edit near: List<Size>, edit far: List<Size>, size: Size, sensitives: [Sensitive]) {
  proved require are_known(near, sensitives) and are_known(far, sensitives)
  claim never panics
  claim are_parts(near, far, old near + old far)

  missing = size - near.size
  if not 0 < missing <= min(most_missing, far.size) { return }
  near.extend(far[..missing])
  far.remove_range(0, missing)

  // Both parts are in order of distance from the most remote row, and `relief` takes the first rows
  // that will do. Those by the cut are the first of `far`, but the last of `near`.
  near.reverse()
  for _ in 0..2 * most_missing {
    if not (relieve(edit near, edit far, sensitives) or relieve(edit far, edit near, sensitives)) {
      return
    }
  }
}

// If too many of our rows have some secret, exchanges one of them in a way that puts no other
// secret over its limit. Returns whether it did.
fn relieve(edit ours: List<Size>, edit theirs: List<Size>, sensitives: [Sensitive]) -> Bool {
  proved require are_known(ours, sensitives) and are_known(theirs, sensitives)
  claim never panics
  claim are_parts(ours, theirs, old ours + old theirs)
  claim are_known(ours, sensitives) and are_known(theirs, sensitives)

  for sensitive in sensitives {
    secret = sensitive.first_past_cap(ours) else continue
    (member, partner) = relief(ours, theirs, secret, sensitive, sensitives) else return false
    swap(edit ours[member], edit theirs[partner])
    return true
  }

  false
}

// Finds a member of ours with this secret and one of theirs without it, which may be exchanged.
fn relief(
  ours: [Size],
  theirs: [Size],
  secret: Secret,
  sensitive: Sensitive,
  sensitives: [Sensitive],
) -> (Size, Size)? {
  proved require are_known(ours, sensitives) and are_known(theirs, sensitives)
  proved require sensitive.has_rows(ours) and sensitive.has_rows(theirs)
  claim never panics
  claim if result is some((member, partner)) { member < ours.size and partner < theirs.size }

  permits = Permits.of(ours, theirs, sensitives)
  var tried = Set<List<Secret?>>()
  for member, row in ours {
    if sensitive.secrets[row] != secret or not tried.add(secrets_of(row, sensitives)) { continue }
    for partner in permits.partners(member, theirs.size) {
      if sensitive.secrets[theirs[partner]] != secret { return (member, partner) }
    }
  }

  none
}
