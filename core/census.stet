// A group that's growing, with the counts of its secrets kept up to date.

import ./sensitive { Counts, Secret, Sensitive, are_kept, are_known }

// A secret that too many rows have, and the index of its limit.
pub data Excess { sensitive_index: Size, secret: Secret }

// `counts` has an item for each limit.
pub type Census {
  pub readonly sensitives: [Sensitive],
  pub readonly rows: List<Size>,
  counts: List<Counts>,
}
  claim @counts.size == @sensitives.size and are_known(@rows, @sensitives)
  claim every at, sensitive in @sensitives { sensitive.are_counts(@counts[at], @rows) }

pub fn Census.of(rows: [Size], sensitives: [Sensitive]) -> Census {
  proved require are_known(rows, sensitives)
  claim never panics
  claim result.rows == rows and identical(result.sensitives, sensitives)

  Census { sensitives, rows, counts: sensitives.map(sensitive => sensitive.counts(rows)) }
}

pub fn Census.add(edit self, row: Size) {
  proved require are_known([row], @sensitives)
  claim never panics
  claim @rows == old @rows + [row] and identical(@sensitives, old @sensitives)

  @rows.push(row)
  for at, sensitive in @sensitives {
    invariant @counts.size == @sensitives.size
    invariant every other, counted in @sensitives {
      counted.are_counts(@counts[other], if other < at { @rows } else { old @rows })
    }

    if sensitive.secrets[row] is some(secret) { @counts[at].entry(secret) += 1 }
  }
}

pub fn Census.add_all(edit self, rows: [Size]) {
  proved require are_known(rows, @sensitives)
  claim never panics
  claim @rows == old @rows + rows and identical(@sensitives, old @sensitives)

  for row in rows { @add(row) }
}

// Whether rows that keep the limits still would with this one added.
pub fn Census.has_room_for(self, row: Size) -> Bool {
  proved require are_known([row], @sensitives)
  claim never panics

  for at, sensitive in @sensitives {
    secret = sensitive.secrets[row] else continue
    if @counts[at].get(secret) >= sensitive.cap(@rows.size + 1) { return false }
  }

  true
}

// Whether they would without this one, and those that have `gone` already.
pub fn Census.can_spare(self, row: Size, gone: Census) -> Bool {
  proved require are_known([row], @sensitives) and identical(gone.sensitives, @sensitives)
  proved require gone.rows.size < @rows.size
  claim never panics

  for at, sensitive in @sensitives {
    cap = sensitive.cap(@rows.size - gone.rows.size - 1)
    (gone_counts, leaving) = (gone.counts[at], sensitive.secrets[row])
    is_over = @counts[at].any((secret, count) => {
      count > cap and count - gone_counts.get(secret) - Int(leaving == secret) > cap
    })

    if is_over { return false }
  }

  true
}

// Names the secret that a growing group should dilute next, which is the earliest row's of those
// that are over. `Sensitive.first_past_cap` would count all the rows again, and if several secrets
// are over it may name another, which would lead to other groups.
pub fn Census.excess(self) -> Excess? {
  claim (result is none) == are_kept(@sensitives, @rows)
  claim if result is some(excess) { excess.sensitive_index < @sensitives.size }

  for at, sensitive in @sensitives {
    (counts, cap) = (@counts[at], sensitive.cap(@rows.size))
    if not counts.any((_, count) => count > cap) { continue }
    for row in @rows {
      secret = sensitive.secrets[row] else continue
      if counts.get(secret) > cap { return Excess { sensitive_index: at, secret } }
    }
  }

  none
}

// Whether these rows keep the limit on the secret that's in excess elsewhere.
pub fn Census.dilutes(self, excess: Excess) -> Bool {
  proved require excess.sensitive_index < @sensitives.size

  // Merging asks this of many groups, and `cap` would take a division.
  (sensitive, counts) = (@sensitives[excess.sensitive_index], @counts[excess.sensitive_index])
  sensitive.per * counts.get(excess.secret) <= sensitive.most * @rows.size
}
