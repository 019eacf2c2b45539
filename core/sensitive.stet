// A limit, once its column has been read, and what it takes for some rows to keep it.
//
// In names, a `limit` is always the caller's `Limit`, and a `sensitive` is what's read from one.

import ./by_secret { BySecret }

pub type Percent = Int where 1 <= it <= 100

// Stands for a value that has a limit. The numbers depend on rows that may be withheld, so nothing
// may go by their order.
pub type Secret = Size

// How many of some rows have each secret. Everything that counts secrets keeps them in this.
pub type Counts = BySecret<Size>

// No secret may be in more than `most` of every `per` rows. `secrets` has an item for each row of
// the table, which is none if its cell is blank or harmless.
pub data Sensitive { most: Percent, per: Percent = 100, secrets: Frozen<List<Secret?>> }
  where most <= per

// The most rows that may have one secret, in a set of this size.
pub fn Sensitive.cap(self, size: Size) -> Size {
  claim @per * result <= @most * size < @per * (result + 1)

  @most * size / @per
}

// Returns how many of these rows have each secret.
pub fn Sensitive.counts(self, rows: [Size]) -> Counts {
  proved require @has_rows(rows)
  claim never panics
  claim @are_counts(result, rows)

  var counts = Counts.new(0, rows.size)
  for at, row in rows {
    invariant @are_counts(counts, rows[..at])

    if @secrets[row] is some(secret) { counts.entry(secret) += 1 }
  }

  counts
}

pub fn keeps_limits(rows: [Size], sensitives: [Sensitive]) -> Bool {
  proved require are_known(rows, sensitives)
  claim never panics
  claim result == are_kept(sensitives, rows)

  sensitives.all(sensitive => sensitive.first_past_cap(rows) is none)
}

// Counts through the rows, and stops at the first secret that goes past its cap.
pub fn Sensitive.first_past_cap(self, rows: [Size]) -> Secret? {
  proved require @has_rows(rows)
  claim never panics
  claim (result is none) == @is_kept_by(rows)

  cap = @cap(rows.size)
  var counts = Counts.new(0, rows.size)
  for at, row in rows {
    invariant every other: Secret { counts.get(other) == @count(other, rows[..at]) <= cap }

    secret = @secrets[row] else continue
    edit count = counts.entry(secret)
    if count == cap {
      prove @count(secret, rows) >= @count(secret, rows[..at + 1]) > cap
      return secret
    }

    count += 1
  }

  none
}

pub fn secrets_of(row: Size, sensitives: [Sensitive]) -> List<Secret?> {
  proved require are_known([row], sensitives)

  sensitives.map(sensitive => sensitive.secrets[row])
}

pub spec fn Sensitive.has_rows(self, rows: [Size]) -> Bool {
  every row in rows { row < @secrets.size }
}

pub spec fn are_known(rows: [Size], sensitives: [Sensitive]) -> Bool {
  every sensitive in sensitives { sensitive.has_rows(rows) }
}

pub spec fn Sensitive.marks(self, row: Size, secret: Secret) -> Bool {
  row < @secrets.size and @secrets[row] == secret
}

pub spec fn Sensitive.count(self, secret: Secret, rows: [Size]) -> Int {
  claim 0 <= result <= rows.size

  rows.count(row => @marks(row, secret))
}

pub spec fn Sensitive.are_counts(self, counts: Counts, rows: [Size]) -> Bool {
  counts.initial == 0 and every secret: Secret { counts.get(secret) == @count(secret, rows) }
}

pub spec fn Sensitive.is_kept_by(self, rows: [Size]) -> Bool {
  @has_rows(rows) and every secret: Secret { @per * @count(secret, rows) <= @most * rows.size }
}

pub spec fn are_kept(sensitives: [Sensitive], rows: [Size]) -> Bool {
  every sensitive in sensitives { sensitive.is_kept_by(rows) }
}

pub proof fn two_keep_together(sensitives: [Sensitive], ours: [Size], theirs: [Size]) {
  claim if are_kept(sensitives, ours) and are_kept(sensitives, theirs) {
    are_kept(sensitives, ours + theirs)
  }
}

pub proof fn all_keep_together(sensitives: [Sensitive], groups: [List<Size>]) {
  require every group in groups { are_kept(sensitives, group) }
  claim are_kept(sensitives, groups.flat_map(group => group))

  if groups.last() is some(last) { all_keep_together(sensitives, groups[..groups.size - 1]) }
}

pub proof fn order_keeps_limits(sensitives: [Sensitive], before: [Size], now: [Size]) {
  require are_kept(sensitives, before),
    every row: Size { now.count_of(row) == before.count_of(row) }
  claim are_kept(sensitives, now)

  prove is_permutation(now, before)
}
