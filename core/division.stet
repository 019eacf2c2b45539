// Divides a group that keeps the limits into smaller ones that do. That can't raise the loss.

import ./axis { Axis }
import ./pool { Pool }
import ./rules { Rules }
import ./sensitive { Secret, Sensitive }

// Taking one small part at a time makes the best groups, but takes the square of the number of
// rows. So a group is halved first if it has more than this many times the minimum.
const most_parts = 32

// A cap is an exact share of the rows at least once in this many sizes.
const cap_cycle = 100

// Goes on dividing until each part's rows are equal, or it can't be divided. With several limits, a
// way to divide a part may be missed.
pub fn divide_fully(group: [Size], axes: [Axis], rules: Rules) -> List<List<Size>> {
  var waiting: List<List<Size>> = [group], parts = List<List<Size>>()
  while waiting.pop() is some(rows) {
    if divide_in_two(rows, axes, rules) is some((near, far)) {
      waiting.push(far)
      waiting.push(near)
    } else {
      parts.push(rows)
    }
  }

  parts
}

// The first part has the most remote row, and the closest companions that the limits let it have.
fn divide_in_two(group: [Size], axes: [Axis], rules: Rules) -> (List<Size>, List<Size>)? {
  largest = group.size - rules.min_size
  if largest < rules.min_size or not rules.is_mixed(group) { return none }

  order = Pool.of(group, axes).rows_from_most_remote()
  if group.size / most_parts > rules.min_size {
    half = group.size / 2
    halves = first_cut(order, half, largest, rules)
      else first_cut(interleaved(order, rules.limits), half, largest, rules)
    if halves is not none { return halves }
  }

  first_cut(order, rules.min_size, largest, rules)
}

// Spreads the rows with each combination of secrets evenly through the order, so that its first
// half has the nearer half of each. Under several limits, the nearest rows of all may be a dead
// end.
fn interleaved(order: [Size], limits: [Sensitive]) -> List<Size> {
  var placed = List<(F64, Size)>()
  for _, alike in order.group_by(row => limits.map(limit => limit.secrets[row])) {
    for at, row in alike { placed.push(((F64(at) + 0.5) / F64(alike.size), row)) }
  }

  placed.sorted_by(((place, _)) => place).map(((_, row)) => row)
}

// Tries each size for the first part in turn.
fn first_cut(order: [Size], least: Size, most: Size, rules: Rules) -> (List<Size>, List<Size>)? {
  totals = rules.limits.map(limit => limit.counts(order))

  // One limit gives way long before the sizes of a large group run out, but several may never.
  last = if rules.limits.size > 1 { min(most, least + cap_cycle) } else { most }
  for size in least..=last {
    (near, far) = cut(order, size, totals, rules.limits) else continue
    if rules.allow(near) and rules.allow(far) { return (near, far) }
  }

  none
}

// Chooses `size` rows, starting with the first, and skipping only those that would leave no way for
// both parts to keep a limit. With one limit, that finds a way whenever there is one.
fn cut(
  order: [Size],
  size: Size,
  totals: [Map<Secret, Size>],
  limits: [Sensitive],
) -> (List<Size>, List<Size>)? {
  var quotas = List<Quota>()
  for at, limit in limits {
    quotas.push(try Quota.of(limit, totals[at], size, order.size - size))
  }

  var near = List<Size>(), far = List<Size>()
  for row in order {
    seats = size - near.size
    if seats > 0 and quotas.all(quota => quota.admits(row, seats)) {
      for edit quota in quotas { quota.admit(row) }
      near.push(row)
    } else {
      if near.is_empty() { return none }
      far.push(row)
    }
  }

  if near.size < size { return none }
  (near, far)
}

// What one limit asks of the part that's being chosen. It has to take the rows that the other part
// has no room for, and `owed` counts those that it hasn't yet.
type Quota {
  limit: read Sensitive,
  totals: read Map<Secret, Size>,
  near_cap: Size,
  far_cap: Size,
  taken: Map<Secret, Size>,
  owed: Int,
}

// Returns none if parts of these sizes clearly can't both keep the limit.
fn Quota.of(
  limit: Sensitive,
  totals: Map<Secret, Size>,
  near_size: Size,
  far_size: Size,
) -> Quota? {
  (near_cap, far_cap) = (limit.cap(near_size), limit.cap(far_size))
  var owed = 0
  for _, total in totals {
    if total > near_cap + far_cap { return none }
    owed += max(total - far_cap, 0)
  }

  if owed > near_size { return none }
  Quota { limit, totals, near_cap, far_cap, taken: Map(), owed }
}

// Whether a row may have one of the `seats` that are left.
fn Quota.admits(self, row: Size, seats: Int) -> Bool {
  secret = @limit.secrets[row] else return seats > @owed
  (@taken.get(secret) else 0) < @near_cap and (seats > @owed or @is_owed(secret))
}

fn Quota.admit(edit self, row: Size) {
  secret = @limit.secrets[row] else return
  if @is_owed(secret) { @owed -= 1 }
  @taken.get_or_insert(secret, 0) += 1
}

fn Quota.is_owed(self, secret: Secret) -> Bool {
  (@totals.get(secret) else 0) - (@taken.get(secret) else 0) > @far_cap
}
