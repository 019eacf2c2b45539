// Rounds limits down to simpler shares.
//
// Five rows with one secret keep a limit of 21%, and so do five with none. If groups like the
// second use up the spare room, 21% of the rows that are left have the secret, and no fewer than
// 100 of those can keep the limit. Under a limit of 1 in 5, that never comes about.

import ./rules { Rules }
import ./sensitive { Percent, Sensitive, are_kept, are_known, keeps_limits }

// A share is simple enough if this many times its rows would fit in the minimum, since a group then
// has to grow very little to meet it exactly.
const shares_in_minimum = 8

// A finer rounding may be a share of up to `multiple` times as many rows as the simplest. The last
// has no such bound, so it leaves a limit as it stands.
pub table Fineness | multiple: Int? {
  simplest         | 1
  fine             | 2
  finer            | 4
  exact            | none
}

// Rounds each limit down to the simplest share that these rows keep, or a nearer one that's simple
// enough for this fineness.
pub fn simplest_kept(rules: Rules, rows: [Size], fineness: Fineness) -> List<Sensitive> {
  proved require are_kept(rules.sensitives, rows)
  claim never panics
  claim are_within(result, rules.sensitives) and are_kept(result, rows)

  var rounded = List<Sensitive>()
  for at, sensitive in rules.sensitives {
    // No limit is rounded up, or down past the rows' own share.
    invariant are_within(rounded, rules.sensitives[..at]) and are_kept(rounded, rows)

    rounded.push(simplest_share(sensitive, rows, rules.min_size / shares_in_minimum, fineness))
  }

  rounded
}

fn simplest_share(
  sensitive: Sensitive,
  rows: [Size],
  enough: Size,
  fineness: Fineness,
) -> Sensitive {
  proved require sensitive.is_kept_by(rows)
  claim never panics
  claim is_within(result, sensitive) and result.is_kept_by(rows)

  var best = copy sensitive, simplest: Percent? = none
  for rounded in roundings(sensitive) {
    // The limit itself will do until a rounding is found.
    invariant is_within(best, sensitive) and best.is_kept_by(rows)

    if simplest is some(per) and fineness.multiple is some(multiple) {
      if rounded.per > multiple * max(per, enough) { break }
    }

    if keeps_limits(rows, [rounded]) { (best, simplest) = (rounded, simplest else rounded.per) }
  }

  best
}

// Rounds each limit down to the greatest share that these rows are over, or if there's none, to the
// simplest.
pub fn greatest_exceeded(sensitives: [Sensitive], rows: [Size]) -> List<Sensitive> {
  proved require are_known(rows, sensitives)
  claim never panics
  claim are_within(result, sensitives)

  sensitives.map(sensitive => {
    shares = roundings(sensitive)
    shares.last_where(rounded => not keeps_limits(rows, [rounded]))
      else shares.first()
      else sensitive
  })
}

// Returns each share within the limit that's nearer to it than any of fewer rows. For 21%, those
// are 1 in 5, 5 in 24, 9 in 43 and so on, up to 21 in 100.
fn roundings(sensitive: Sensitive) -> List<Sensitive> {
  claim never panics
  claim every rounded in result { is_within(rounded, sensitive) }

  var shares = List<Sensitive>()
  for per in 1..=sensitive.per {
    most = sensitive.cap(per)
    is_nearer = if shares.last() is some(last) {
      most * last.per > last.most * per
    } else {
      most > 0
    }

    if is_nearer {
      shares.push(Sensitive { most, per, secrets: sensitive.secrets })
    }
  }

  shares
}

pub fn are_same_shares(first: [Sensitive], second: [Sensitive]) -> Bool {
  proved require first.size == second.size
  claim never panics

  for at, sensitive in first {
    if sensitive.most * second[at].per != second[at].most * sensitive.per { return false }
  }

  true
}

// Whether two limits are on one column, and the first is at least as tight.
spec fn is_within(rounded: Sensitive, sensitive: Sensitive) -> Bool {
  rounded.secrets == sensitive.secrets
    and rounded.most * sensitive.per <= sensitive.most * rounded.per
}

pub spec fn are_within(rounded: [Sensitive], sensitives: [Sensitive]) -> Bool {
  rounded.size == sensitives.size
    and every at, sensitive in sensitives { is_within(rounded[at], sensitive) }
}

pub proof fn rounded_limits_suffice(rounded: [Sensitive], sensitives: [Sensitive], rows: [Size]) {
  require are_within(rounded, sensitives)
  claim if are_kept(rounded, rows) { are_kept(sensitives, rows) }
}
