// Rounds limits down to simpler shares.
//
// Five rows with one secret keep a limit of 21%, and so do five with none. If groups like the
// second use up the spare room, 21% of the rows that are left have the secret, and no fewer than
// 100 of those can keep the limit. Under a limit of 1 in 5, that never comes about.

import ./rules { Rules }
import ./sensitive { Percent, Sensitive, are_kept, are_known, keeps_limits }

// A share is simple enough if this many times its rows would fit in the minimum, since a group then
// has to grow very little to meet it exactly.
const shares_in_minimum = 8

// A finer rounding may be a share of up to `multiple` times as many rows as the simplest. The last
// has no such bound, so it leaves a limit as it stands.
pub table Fineness | multiple: Int? {
  simplest         | 1
  fine             | 2
  finer            | 4
  exact            | none
}

// Rounds each limit down to the simplest share that these rows keep, or a nearer one that's simple
// enough for this fineness.
pub fn simplest_kept(rules: Rules, rows: [Size], fineness: Fineness) -> List<Sensitive> {
  proved require are_kept(rules.limits, rows)
  claim never panics
  claim are_within(result, rules.limits) and are_kept(result, rows)

  var rounded = List<Sensitive>()
  for at, limit in rules.limits {
    // No limit is rounded up, or down past the rows' own share.
    invariant are_within(rounded, rules.limits[..at]) and are_kept(rounded, rows)

    rounded.push(simplest_share(limit, rows, rules.min_size / shares_in_minimum, fineness))
  }

  rounded
}

fn simplest_share(limit: Sensitive, rows: [Size], enough: Size, fineness: Fineness) -> Sensitive {
  proved require limit.is_kept_by(rows)
  claim never panics
  claim is_within(result, limit) and result.is_kept_by(rows)

  var best = copy limit, simplest: Percent? = none
  for rounded in roundings(limit) {
    // The limit itself will do until a rounding is found.
    invariant is_within(best, limit) and best.is_kept_by(rows)

    if simplest is some(per) and fineness.multiple is some(multiple) {
      if rounded.per > multiple * max(per, enough) { break }
    }

    if keeps_limits(rows, [rounded]) { (best, simplest) = (rounded, simplest else rounded.per) }
  }

  best
}

// Rounds each limit down to the greatest share that these rows are over, or if there's none, to the
// simplest.
pub fn greatest_exceeded(limits: [Sensitive], rows: [Size]) -> List<Sensitive> {
  proved require are_known(rows, limits)
  claim never panics
  claim are_within(result, limits)

  limits.map(limit => {
    shares = roundings(limit)
    shares.last_where(rounded => not keeps_limits(rows, [rounded])) else shares.first() else limit
  })
}

// Returns each share within the limit that's nearer to it than any of fewer rows. For 21%, those
// are 1 in 5, 5 in 24, 9 in 43 and so on, up to 21 in 100.
fn roundings(limit: Sensitive) -> List<Sensitive> {
  claim never panics
  claim every rounded in result { is_within(rounded, limit) }

  var shares = List<Sensitive>()
  for per in 1..=limit.per {
    most = limit.cap(per)
    is_nearer = if shares.last() is some(last) {
      most * last.per > last.most * per
    } else {
      most > 0
    }

    if is_nearer { shares.push(Sensitive { most, per, secrets: limit.secrets }) }
  }

  shares
}

pub fn are_same_shares(first: [Sensitive], second: [Sensitive]) -> Bool {
  proved require first.size == second.size
  claim never panics

  for at, limit in first {
    if limit.most * second[at].per != second[at].most * limit.per { return false }
  }

  true
}

// Whether two limits are on one column, and the first is at least as tight.
spec fn is_within(rounded: Sensitive, limit: Sensitive) -> Bool {
  rounded.secrets == limit.secrets and rounded.most * limit.per <= limit.most * rounded.per
}

pub spec fn are_within(rounded: [Sensitive], limits: [Sensitive]) -> Bool {
  rounded.size == limits.size and every at, limit in limits { is_within(rounded[at], limit) }
}

pub proof fn rounded_limits_suffice(rounded: [Sensitive], limits: [Sensitive], rows: [Size]) {
  require are_within(rounded, limits)
  claim if are_kept(rounded, rows) { are_kept(limits, rows) }
}
