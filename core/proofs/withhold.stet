// The steps that show that going by the suspects withholds the same rows as the plain rule.

part of withhold

spec fn seated(seats: [Size?]) -> [Size] { seats.filter_map(seat => seat) }

spec fn has_secret(seat: Size?, secret: Secret, limit: Sensitive) -> Bool {
  seat is some(row) and limit.marks(row, secret)
}

spec fn is_end_of(end: Int, secret: Secret, limit: Sensitive, seats: [Size?]) -> Bool {
  0 <= end <= seats.size
    and (end == 0 or has_secret(seats[end - 1], secret, limit))
    and every at in end..seats.size { not has_secret(seats[at], secret, limit) }
}

spec fn Suspect.describes(self, seats: [Size?], limits: [Sensitive]) -> Bool {
  @limit < limits.size
    and @count == limits[@limit].count(@secret, seated(seats))
    and is_end_of(@end, @secret, limits[@limit], seats)
}

// Whether any other secret would be within its limit in a set of the size `half`.
spec fn are_all_suspects(
  suspects: [Suspect],
  rows: [Size],
  half: Int,
  limits: [Sensitive],
) -> Bool {
  every at, limit in limits {
    every secret: Secret {
      limit.per * limit.count(secret, rows) <= limit.most * half
        or any suspect in suspects { suspect.limit == at and suspect.secret == secret }
    }
  }
}

spec fn Suspect.is_over(self, size: Int, limits: [Sensitive]) -> Bool {
  @limit < limits.size and limits[@limit].per * @count > limits[@limit].most * size
}

spec fn is_seat_over(seats: [Size?], at: Int, limits: [Sensitive]) -> Bool {
  0 <= at < seats.size and seats[at] is some(row) and is_over_a_limit(row, seated(seats), limits)
}

proof fn kept_rows_survive(rows: [Size], limits: [Sensitive]) {
  require are_kept(limits, rows)
  claim survivors(rows, limits) == rows
}

proof fn suspects_tell_who_is_over(
  suspects: [Suspect],
  seats: [Size?],
  half: Int,
  limits: [Sensitive],
) {
  require every suspect in suspects { suspect.describes(seats, limits) }
  require are_all_suspects(suspects, seated(seats), half, limits), 0 <= half <= seated(seats).size
  require are_known(seated(seats), limits)

  spec size = seated(seats).size
  claim every suspect in suspects {
    if suspect.is_over(size, limits) { is_seat_over(seats, suspect.end - 1, limits) }
  }

  claim every at in 0..seats.size {
    if is_seat_over(seats, at, limits) {
      any suspect in suspects { suspect.is_over(size, limits) and at < suspect.end }
    }
  }

  claim are_kept(limits, seated(seats)) or any suspect in suspects { suspect.is_over(size, limits) }

  prove every limit in limits { limit.most * half <= limit.most * size }
}

proof fn a_row_leaves(seats: [Size?], at: Int) {
  require 0 <= at < seats.size
  claim seated(seats.with_item_at(at, none)) == seated(seats[..at]) + seated(seats[at + 1..])
  claim if seats[at] is some(row) {
    seated(seats) == seated(seats[..at]) + [row] + seated(seats[at + 1..])
  }
}

proof fn the_last_over_goes(seats: [Size?], at: Int, limits: [Sensitive]) {
  require is_seat_over(seats, at, limits)
  require every later in at + 1..seats.size { not is_seat_over(seats, later, limits) }

  spec left = seated(seats.with_item_at(at, none))
  claim survivors(left, limits) == survivors(seated(seats), limits)
  claim left.size == seated(seats).size - 1
  claim every row in left { seated(seats).has(row) }
  claim every limit in limits {
    every secret: Secret {
      limit.count(secret, left) <= limit.count(secret, seated(seats))
    }
  }

  a_row_leaves(seats, at)
  spec rows = seated(seats)
  spec place = seated(seats[..at]).size
  prove rows.find_last_where(row => is_over_a_limit(row, rows, limits)) == place
  prove rows[..place] + rows[place + 1..] == left
}
