// Counts the secrets in a group that's changing.

import ./sensitive { Secret, Sensitive }

// `counts` has an item for each limit.
pub type Census { limits: [Sensitive], pub readonly size: Size, counts: List<Map<Secret, Size>> }

// A secret that too many rows have, and the index of its limit.
pub data Excess { limit: Size, secret: Secret }

pub fn Census.of(rows: [Size], limits: [Sensitive]) -> Census {
  Census { limits, size: rows.size, counts: limits.map(limit => limit.counts(rows)) }
}

pub fn Census.add(edit self, row: Size) {
  @size += 1
  for at, limit in @limits {
    if limit.secrets[row] is some(secret) { @counts[at].get_or_insert(secret, 0) += 1 }
  }
}

pub fn Census.remove(edit self, row: Size) {
  @size -= 1
  for at, limit in @limits {
    if limit.secrets[row] is some(secret) { @counts[at][secret] -= 1 }
  }
}

// Whether rows that keep the limits still would with this one added.
pub fn Census.has_room_for(self, row: Size) -> Bool {
  for at, limit in @limits {
    secret = limit.secrets[row] else continue
    if @count(at, secret) >= limit.cap(@size + 1) { return false }
  }

  true
}

// Whether they would without this one.
pub fn Census.can_spare(self, row: Size) -> Bool {
  for at, limit in @limits {
    cap = limit.cap(@size - 1)
    if @counts[at].any((secret, count) => count - Int(limit.secrets[row] == secret) > cap) {
      return false
    }
  }

  true
}

fn Census.count(self, limit: Size, secret: Secret) -> Size { @counts[limit].get(secret) else 0 }

// Returns none if the rows keep the limits.
pub fn Census.excess(self) -> Excess? {
  for at, limit in @limits {
    for secret, count in @counts[at] {
      if count > limit.cap(@size) { return Excess { limit: at, secret } }
    }
  }

  none
}

// Whether these rows keep the limit on the secret that's in excess elsewhere.
pub fn Census.dilutes(self, excess: Excess) -> Bool {
  @count(excess.limit, excess.secret) <= @limits[excess.limit].cap(@size)
}
