// Withholds rows from a cohort until those that are left keep the limits.

import ./sensitive { Secret, Sensitive, keeps_limits }

// Returns what's left of each cohort, if that's enough for a group.
pub fn cohorts_within_limits(
  cohorts: [List<Size>],
  limits: [Sensitive],
  min_size: Int,
) -> List<List<Size>> {
  // The cohorts' order changes how floats are rounded, so it mustn't come from a withheld row.
  cohorts
    .map(cohort => rows_within_limits(cohort, limits))
    .filter(left => left.size >= min_size)
    .sorted_by(left => left[0])
}

// While a secret is over its limit among the rows that are left, this withholds the last row that
// has any such secret. It returns the others, in order.
fn rows_within_limits(cohort: [Size], limits: [Sensitive]) -> List<Size> {
  var left = copy cohort
  while not keeps_limits(left, limits) { left = withhold_up_to_half(left, limits) }
  left
}

// A secret that may be over its limit. `count` of the rows that are left have it, and they're all
// before the position `end`.
type Suspect { limit: read Sensitive, secret: Secret, count: Size, end: Size }

// Each row that goes can put another secret over its limit, and there may be too many secrets to
// look at them all every time. But only a few are common enough for that, until half have gone.
fn withhold_up_to_half(rows: [Size], limits: [Sensitive]) -> List<Size> {
  half = rows.size / 2
  var suspects = List<Suspect>()
  for limit in limits {
    for secret, count in limit.counts(rows) {
      if count > limit.cap(half) {
        suspects.push(Suspect { limit, secret, count, end: rows.size })
      }
    }
  }

  var left: List<Size?> = rows.map(row => some(row))
  for size in reverse half + 1..=rows.size {
    var end = 0
    for edit suspect in suspects {
      if suspect.count <= suspect.limit.cap(size) { continue }
      while not suspect.is_in(left[suspect.end - 1]) { suspect.end -= 1 }
      end = max(end, suspect.end)
    }

    if end == 0 { break }
    withheld = left[end - 1].take()
    for edit suspect in suspects {
      if suspect.is_in(withheld) { suspect.count -= 1 }
    }
  }

  left.filter_map(row => row)
}

fn Suspect.is_in(self, row: Size?) -> Bool { row is some(at) and @limit.secrets[at] == @secret }
