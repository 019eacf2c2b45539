// The steps that show that going by the suspects withholds the same rows as the plain rule.

part of withhold

spec fn seated(seats: [Size?]) -> [Size] { seats.filter_map(seat => seat) }

spec fn has_secret(seat: Size?, secret: Secret, sensitive: Sensitive) -> Bool {
  seat is some(row) and sensitive.marks(row, secret)
}

spec fn is_end_of(end: Int, secret: Secret, sensitive: Sensitive, seats: [Size?]) -> Bool {
  0 <= end <= seats.size
    and (end == 0 or has_secret(seats[end - 1], secret, sensitive))
    and every at in end..seats.size { not has_secret(seats[at], secret, sensitive) }
}

spec fn Suspect.describes(self, seats: [Size?], sensitives: [Sensitive]) -> Bool {
  @sensitive_index < sensitives.size
    and @count == sensitives[@sensitive_index].count(@secret, seated(seats))
    and is_end_of(@end, @secret, sensitives[@sensitive_index], seats)
}

// Whether any other secret would be within its limit in a set of the size `half`.
spec fn are_all_suspects(
  suspects: [Suspect],
  rows: [Size],
  half: Int,
  sensitives: [Sensitive],
) -> Bool {
  every at, sensitive in sensitives {
    every secret: Secret {
      sensitive.per * sensitive.count(secret, rows) <= sensitive.most * half
        or any suspect in suspects { suspect.sensitive_index == at and suspect.secret == secret }
    }
  }
}

spec fn Suspect.is_over(self, size: Int, sensitives: [Sensitive]) -> Bool {
  @sensitive_index < sensitives.size
    and sensitives[@sensitive_index].per * @count > sensitives[@sensitive_index].most * size
}

spec fn is_seat_over(seats: [Size?], at: Int, sensitives: [Sensitive]) -> Bool {
  0 <= at < seats.size
    and seats[at] is some(row)
    and is_over_a_limit(row, seated(seats), sensitives)
}

proof fn kept_rows_survive(rows: [Size], sensitives: [Sensitive]) {
  require are_kept(sensitives, rows)
  claim survivors(rows, sensitives) == rows
}

proof fn suspects_tell_who_is_over(
  suspects: [Suspect],
  seats: [Size?],
  half: Int,
  sensitives: [Sensitive],
) {
  require every suspect in suspects { suspect.describes(seats, sensitives) }
  require are_all_suspects(suspects, seated(seats), half, sensitives),
    0 <= half <= seated(seats).size
  require are_known(seated(seats), sensitives)

  spec size = seated(seats).size
  claim every suspect in suspects {
    if suspect.is_over(size, sensitives) { is_seat_over(seats, suspect.end - 1, sensitives) }
  }

  claim every at in 0..seats.size {
    if is_seat_over(seats, at, sensitives) {
      any suspect in suspects { suspect.is_over(size, sensitives) and at < suspect.end }
    }
  }

  claim are_kept(sensitives, seated(seats))
    or any suspect in suspects { suspect.is_over(size, sensitives) }

  prove every sensitive in sensitives { sensitive.most * half <= sensitive.most * size }
}

proof fn a_row_leaves(seats: [Size?], at: Int) {
  require 0 <= at < seats.size
  claim seated(seats.with_item_at(at, none)) == seated(seats[..at]) + seated(seats[at + 1..])
  claim if seats[at] is some(row) {
    seated(seats) == seated(seats[..at]) + [row] + seated(seats[at + 1..])
  }
}

proof fn the_last_over_goes(seats: [Size?], at: Int, sensitives: [Sensitive]) {
  require is_seat_over(seats, at, sensitives)
  require every later in at + 1..seats.size { not is_seat_over(seats, later, sensitives) }

  spec left = seated(seats.with_item_at(at, none))
  claim survivors(left, sensitives) == survivors(seated(seats), sensitives)
  claim left.size == seated(seats).size - 1
  claim every row in left { seated(seats).has(row) }
  claim every sensitive in sensitives {
    every secret: Secret {
      sensitive.count(secret, left) <= sensitive.count(secret, seated(seats))
    }
  }

  a_row_leaves(seats, at)
  spec rows = seated(seats)
  spec place = seated(seats[..at]).size
  prove rows.find_last_where(row => is_over_a_limit(row, rows, sensitives)) == place
  prove rows[..place] + rows[place + 1..] == left
}
