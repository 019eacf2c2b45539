// Withholds rows from a cohort until those that are left keep the limits.

part proofs/withhold

import ./groups { times_grouped }
import ./sensitive { Secret, Sensitive, are_kept, are_known, keeps_limits }

// Returns what's left of each cohort, if that's enough for a group.
pub fn cohorts_within_limits(
  cohorts: [List<Size>],
  sensitives: [Sensitive],
  min_size: Int,
) -> List<List<Size>> {
  proved require min_size >= 1 and every cohort in cohorts { are_known(cohort, sensitives) }
  claim every left in result {
    left.size >= min_size
      and are_kept(sensitives, left)
      and any cohort in cohorts { left == survivors(cohort, sensitives) }
  }

  claim every cohort in cohorts {
    survivors(cohort, sensitives).size < min_size
      or any left in result { left == survivors(cohort, sensitives) }
  }

  claim every row: Size { times_grouped(row, result) <= times_grouped(row, cohorts) }

  var kept = List<List<Size>>()
  for at, cohort in cohorts {
    invariant every row: Size {
      times_grouped(row, kept) <= times_grouped(row, cohorts[..at])
    }

    left = rows_within_limits(cohort, sensitives)
    if left.size >= min_size { kept.push(left) }
  }

  // The cohorts' order changes how floats are rounded, so it mustn't come from a withheld row.
  kept.sorted_by(left => left[0])
}

// While a secret is over its limit among the rows that are left, the last row that has any such
// secret is withheld. These are the others.
pub spec fn survivors(rows: [Size], sensitives: [Sensitive]) -> [Size] {
  decreases rows.size

  claim every row: Size { result.count_of(row) <= rows.count_of(row) }

  at = rows.find_last_where(row => is_over_a_limit(row, rows, sensitives)) else return rows
  survivors(rows[..at] + rows[at + 1..], sensitives)
}

spec fn is_over_a_limit(row: Size, rows: [Size], sensitives: [Sensitive]) -> Bool {
  any sensitive in sensitives {
    row < sensitive.secrets.size
      and sensitive.secrets[row] is some(secret)
      and sensitive.per * sensitive.count(secret, rows) > sensitive.most * rows.size
  }
}

fn rows_within_limits(cohort: [Size], sensitives: [Sensitive]) -> List<Size> {
  proved require are_known(cohort, sensitives)
  claim result == survivors(cohort, sensitives) and are_kept(sensitives, result)

  var left = copy cohort
  while not keeps_limits(left, sensitives) {
    decreases left.size

    // The plain rule would go on from here to the same end.
    invariant are_known(left, sensitives)
      and survivors(left, sensitives) == survivors(cohort, sensitives)

    left = withhold_up_to_half(left, sensitives)
  }

  proof kept_rows_survive(left, sensitives)
  left
}

// Each row that goes can put another secret over its limit, and there may be too many secrets to
// look at them all every time. But only a few are common enough for that, until half have gone.
fn withhold_up_to_half(rows: [Size], sensitives: [Sensitive]) -> List<Size> {
  proved require are_known(rows, sensitives) and not are_kept(sensitives, rows)
  claim never panics
  claim result.size < rows.size and are_known(result, sensitives)
  claim survivors(result, sensitives) == survivors(rows, sensitives)

  half = rows.size / 2
  var seats: List<Size?> = rows.map(row => some(row)), size = rows.size
  prove seated(seats) == rows
  var suspects = common_secrets(seats, half, sensitives)
  while size > half {
    decreases size

    invariant size == seated(seats).size
      and size <= rows.size
      and are_known(seated(seats), sensitives)
    invariant survivors(seated(seats), sensitives) == survivors(rows, sensitives)
    invariant size < rows.size or seated(seats) == rows
    invariant every suspect in suspects { suspect.describes(seats, sensitives) }
    invariant are_all_suspects(suspects, seated(seats), half, sensitives)

    proof suspects_tell_who_is_over(suspects, seats, half, sensitives)
    end = end_of_those_over(suspects, size, sensitives)
    if end == 0 { break }

    proof the_last_over_goes(seats, end - 1, sensitives)
    suspects = suspects.map(suspect => suspect.without(end - 1, seats, sensitives))
    seats[end - 1] = none
    size -= 1
  }

  seats.filter_map(seat => seat)
}

// A secret that may be over the limit with this index. `count` of the rows that are left have it,
// and `end` is just past the seat of the last of them.
data Suspect { sensitive_index: Size, secret: Secret, count: Size, end: Size }

// Returns the secrets that these rows have too many of for a set of the size `half`.
fn common_secrets(seats: [Size?], half: Size, sensitives: [Sensitive]) -> List<Suspect> {
  proved require are_known(seated(seats), sensitives)
  claim are_all_suspects(result, seated(seats), half, sensitives)
  claim every suspect in result { suspect.describes(seats, sensitives) }

  var suspects = List<Suspect>()
  for at in 0..sensitives.size {
    // An importer's release may not find these loops' invariants by itself.
    invariant are_all_suspects(suspects, seated(seats), half, sensitives[..at])

    // No suspect is changed once it's listed.
    invariant every suspect in suspects { suspect.describes(seats, sensitives) }

    suspects.append(common_secrets_of(at, seats, half, sensitives))
  }

  suspects
}

fn common_secrets_of(
  at: Size,
  seats: [Size?],
  half: Size,
  sensitives: [Sensitive],
) -> List<Suspect> {
  proved require at < sensitives.size and are_known(seated(seats), sensitives)
  claim every suspect in result { suspect.describes(seats, sensitives) }
  claim every secret: Secret {
    sensitives[at].per * sensitives[at].count(secret, seated(seats)) <= sensitives[at].most * half
      or any suspect in result { suspect.sensitive_index == at and suspect.secret == secret }
  }

  sensitive = sensitives[at]
  (counts, cap) = (sensitive.counts(seats.filter_map(seat => seat)), sensitive.cap(half))
  common = counts.entries().filter(((_, count)) => count > cap)
  common.map(((secret, count)) => {
    Suspect { sensitive_index: at, secret, count, end: end_of(secret, sensitive, seats) }
  })
}

// Returns the greatest end of any suspect that's over its limit, or 0 if none is.
fn end_of_those_over(suspects: [Suspect], size: Size, sensitives: [Sensitive]) -> Size {
  proved require every suspect in suspects { suspect.sensitive_index < sensitives.size }
  claim every suspect in suspects {
    if suspect.is_over(size, sensitives) { suspect.end <= result }
  }

  claim result == 0
    or any suspect in suspects { suspect.is_over(size, sensitives) and suspect.end == result }

  var end = 0
  for suspect in suspects {
    if suspect.count > sensitives[suspect.sensitive_index].cap(size) { end = max(end, suspect.end) }
  }

  end
}

// Returns the suspect as it will be once the seat `at` is empty.
fn Suspect.without(self, at: Size, seats: [Size?], sensitives: [Sensitive]) -> Suspect {
  proved require @describes(seats, sensitives)
    and are_known(seated(seats), sensitives)
    and at < seats.size
  claim result.describes(seats.with_item_at(at, none), sensitives)
  claim result.sensitive_index == @sensitive_index and result.secret == @secret

  proof a_row_leaves(seats, at)
  sensitive = sensitives[@sensitive_index]
  if not (seats[at] is some(row) and sensitive.secrets[row] == @secret) { return self }
  end = if @end == at + 1 { end_of(@secret, sensitive, seats[..at]) } else { @end }
  Suspect { ..self, count: @count - 1, end }
}

// Returns the position just past the last seat whose row has this secret, or 0 if there's none.
fn end_of(secret: Secret, sensitive: Sensitive, seats: [Size?]) -> Size {
  proved require every seat in seats {
    if seat is some(row) { row < sensitive.secrets.size }
  }

  claim is_end_of(result, secret, sensitive, seats)

  (seats.find_last_where(seat => seat is some(row) and sensitive.secrets[row] == secret) else -1)
    + 1
}
