// A group that's growing, with the counts of its secrets kept up to date.

import hint
import ./sensitive { Counts, Secret, Sensitive, are_kept, are_known }

// A secret that too many rows have, and the index of its limit.
pub data Excess { limit: Size, secret: Secret }

// `counts` has an item for each limit.
pub type Census {
  pub readonly limits: [Sensitive],
  pub readonly rows: List<Size>,
  counts: List<Counts>,
}
  claim @counts.size == @limits.size and are_known(@rows, @limits)
  claim every at, limit in @limits { limit.are_counts(@counts[at], @rows) }

pub fn Census.of(rows: [Size], limits: [Sensitive]) -> Census {
  proved require are_known(rows, limits)
  claim never panics
  claim result.rows == rows and identical(result.limits, limits)

  Census { limits, rows, counts: limits.map(limit => limit.counts(rows)) }
}

pub fn Census.add(edit self, row: Size) {
  proved require are_known([row], @limits)
  claim never panics
  claim @rows == old @rows + [row] and identical(@limits, old @limits)

  @rows.push(row)
  for at, limit in @limits {
    invariant @counts.size == @limits.size
    invariant every other, counted in @limits {
      counted.are_counts(@counts[other], if other < at { @rows } else { old @rows })
    }

    if limit.secrets[row] is some(secret) { @counts[at].entry(secret) += 1 }
  }
}

pub fn Census.add_all(edit self, rows: [Size]) {
  proved require are_known(rows, @limits)
  claim never panics
  claim @rows == old @rows + rows and identical(@limits, old @limits)

  for row in rows { @add(row) }
}

// Whether rows that keep the limits still would with this one added.
pub fn Census.has_room_for(self, row: Size) -> Bool {
  proved require are_known([row], @limits)
  claim never panics

  for at, limit in @limits {
    secret = limit.secrets[row] else continue
    if @counts[at].get(secret) >= limit.cap(@rows.size + 1) { return false }
  }

  true
}

// Whether they would without this one, and those that have `gone` already.
pub fn Census.can_spare(self, row: Size, gone: Census) -> Bool {
  proved require are_known([row], @limits) and identical(gone.limits, @limits)
  proved require gone.rows.size < @rows.size
  claim never panics

  for at, limit in @limits {
    cap = limit.cap(@rows.size - gone.rows.size - 1)
    (gone_counts, leaving) = (gone.counts[at], limit.secrets[row])
    is_over = @counts[at].any((secret, count) => {
      count > cap and count - gone_counts.get(secret) - Int(leaving == secret) > cap
    })

    if is_over { return false }
  }

  true
}

// Names the secret that a growing group should dilute next, which is the earliest row's of those
// that are over. `Sensitive.first_past_cap` would count all the rows again, and if several secrets
// are over it may name another, which would lead to other groups.
pub fn Census.excess(self) -> Excess? {
  claim (result is none) == are_kept(@limits, @rows)
  claim if result is some(excess) { excess.limit < @limits.size }

  for at, limit in @limits {
    (counts, cap) = (@counts[at], limit.cap(@rows.size))
    if not counts.any((_, count) => count > cap) { continue }
    for row in @rows {
      secret = limit.secrets[row] else continue
      if counts.get(secret) > cap { return Excess { limit: at, secret } }
    }
  }

  none
}

// Whether these rows keep the limit on the secret that's in excess elsewhere.
pub fn Census.dilutes(self, excess: Excess) -> Bool {
  proved require excess.limit < @limits.size

  // If this is inlined, the loop that looks for the nearest help is no longer vectorized.
  hint.no_inline()
  @counts[excess.limit].get(excess.secret) <= @limits[excess.limit].cap(@rows.size)
}
