// Divides a group that keeps the limits into smaller ones that do. That can't raise the loss.

import ./axis { Axis, can_mix }
import ./groups { times_grouped }
import ./pool { Pool, ranked }
import ./rules { Rules }
import ./sensitive { Secret, Sensitive, are_known }

// Taking one small part at a time makes the best groups, but takes the square of the number of
// rows. So a group is halved first if it has more than this many times the minimum.
const most_parts = 32

// A cap is an exact share of the rows at least once in this many sizes.
const cap_cycle = 100

// Goes on dividing until each part's rows are equal, or it can't be divided. With several limits, a
// way to divide a part may be missed.
pub fn divide_fully(group: [Size], axes: [Axis], rules: Rules) -> List<List<Size>> {
  proved require can_divide(group, axes, rules)
  claim never panics
  claim every part in result { rules.are_kept_by(part) }
  claim every row: Size { times_grouped(row, result) == group.count_of(row) }

  var waiting: List<List<Size>> = [group], parts = List<List<Size>>()
  while waiting.pop() is some(rows) {
    decreases waiting.sum(part => 2 * part.size - 1)

    invariant every part in waiting { can_divide(part, axes, rules) }
    invariant every part in parts { rules.are_kept_by(part) }
    invariant every row: Size {
      times_grouped(row, waiting) + times_grouped(row, parts) == group.count_of(row)
    }

    if divide_in_two(rows, axes, rules) is some((near, far)) {
      waiting.push(far)
      waiting.push(near)
    } else {
      parts.push(rows)
    }
  }

  parts
}

pub spec fn can_divide(group: [Size], axes: [Axis], rules: Rules) -> Bool {
  rules.min_size >= 1
    and rules.are_kept_by(group)
    and can_mix(group, axes)
    and every row in group { row < rules.values.size }
}

spec fn are_parts(near: [Size], far: [Size], whole: [Size]) -> Bool {
  near.size + far.size == whole.size and every row: Size {
    near.count_of(row) + far.count_of(row) == whole.count_of(row)
  }
}

// The first part has the most remote row, and the closest companions that the limits let it have.
fn divide_in_two(group: [Size], axes: [Axis], rules: Rules) -> (List<Size>, List<Size>)? {
  proved require can_divide(group, axes, rules)
  claim never panics
  claim if result is some((near, far)) {
    are_parts(near, far, group) and can_divide(near, axes, rules) and can_divide(far, axes, rules)
  }

  largest = group.size - rules.min_size
  if largest < rules.min_size or not rules.is_mixed(group) { return none }

  order = Pool.of(group, axes).rows_from_most_remote()
  parts = try (halve(order, rules) else first_cut(order, rules.min_size, largest, rules))
  proof parts_can_be_divided(parts.0, parts.1, order, group, axes, rules)
  parts
}

// Returns none if there are few enough rows to take one part at a time, or it finds no way.
fn halve(order: [Size], rules: Rules) -> (List<Size>, List<Size>)? {
  proved require are_known(order, rules.limits)
  claim never panics
  claim if result is some((near, far)) { is_cut(near, far, order, rules) }

  if order.size / most_parts <= rules.min_size { return none }
  (half, largest) = (order.size / 2, order.size - rules.min_size)
  first_cut(order, half, largest, rules)
    else first_cut(interleaved(order, rules.limits), half, largest, rules)
}

// Spreads the rows with each combination of secrets evenly through the order, so that its first
// half has the nearer half of each. Under several limits, the nearest rows of all may be a dead
// end.
fn interleaved(order: [Size], limits: [Sensitive]) -> List<Size> {
  proved require are_known(order, limits)
  claim never panics
  claim is_permutation(result, order)

  var counts = Map<List<Secret?>, F64>()
  for row in order { counts.get_or_insert(secrets_of(row, limits), 0.0) += 1.0 }

  var seen = Map<List<Secret?>, F64>(), places = List<(F64, Size)>()
  for at, row in order {
    invariant places.map(((_, placed)) => placed) == order[..at]

    secrets = secrets_of(row, limits)
    edit before = seen.get_or_insert(secrets, 0.0)
    places.push(((before + 0.5) / counts[secrets], row))
    before += 1.0
  }

  ranked(places)
}

fn secrets_of(row: Size, limits: [Sensitive]) -> List<Secret?> {
  proved require are_known([row], limits)

  limits.map(limit => limit.secrets[row])
}

// Tries each size for the first part in turn.
fn first_cut(order: [Size], least: Size, most: Size, rules: Rules) -> (List<Size>, List<Size>)? {
  proved require most <= order.size and are_known(order, rules.limits)
  claim never panics
  claim if result is some((near, far)) { is_cut(near, far, order, rules) }

  totals = rules.limits.map(limit => limit.counts(order))

  // One limit gives way long before the sizes of a large group run out, but several may never.
  last = if rules.limits.size > 1 { min(most, least + cap_cycle) } else { most }
  for size in least..=last {
    (near, far) = cut(order, size, totals, rules.limits) else continue
    if rules.allow(near) and rules.allow(far) { return (near, far) }
  }

  none
}

// Chooses `size` rows, starting with the first, and skipping only those that would leave no way for
// both parts to keep a limit. With one limit, that finds a way whenever there is one.
fn cut(
  order: [Size],
  size: Size,
  totals: [Map<Secret, Size>],
  limits: [Sensitive],
) -> (List<Size>, List<Size>)? {
  proved require size <= order.size and totals.size == limits.size and are_known(order, limits)
  claim never panics
  claim if result is some((near, far)) { are_parts(near, far, order) }

  var quotas = List<Quota>()
  for at, limit in limits {
    quotas.push(try Quota.of(limit, totals[at], size, order.size - size))
  }

  var near = List<Size>(), far = List<Size>()
  for at, row in order {
    invariant are_parts(near, far, order[..at])
    invariant every quota in quotas { quota.limit.has_rows(order) }

    if near.size < size and quotas.all(quota => quota.admits(row)) {
      for edit quota in quotas { quota.admit(row) }
      near.push(row)
    } else {
      if near.is_empty() { return none }
      far.push(row)
    }
  }

  if near.size < size { return none }
  (near, far)
}

// What one limit asks of the part that's being chosen. It has to take the rows that the other part
// has no room for, and `free` counts the seats that it has left for any others.
type Quota {
  limit: read Sensitive,
  totals: read Map<Secret, Size>,
  near_cap: Size,
  far_cap: Size,
  taken: Map<Secret, Size>,
  free: Size,
}

// Returns none if parts of these sizes clearly can't both keep the limit.
fn Quota.of(
  limit: Sensitive,
  totals: Map<Secret, Size>,
  near_size: Size,
  far_size: Size,
) -> Quota? {
  claim never panics
  claim if result is some(quota) { identical(quota.limit, limit) }

  (near_cap, far_cap) = (limit.cap(near_size), limit.cap(far_size))
  var free = near_size
  for _, total in totals {
    owed = max(total - far_cap, 0)
    if owed > min(near_cap, free) { return none }
    free -= owed
  }

  Quota { limit, totals, near_cap, far_cap, taken: Map(), free }
}

fn Quota.admits(self, row: Size) -> Bool {
  proved require row < @limit.secrets.size

  secret = @limit.secrets[row] else return @free > 0
  (@taken.get(secret) else 0) < @near_cap and (@free > 0 or @is_owed(secret))
}

fn Quota.admit(edit self, row: Size) {
  proved require row < @limit.secrets.size and @admits(row)
  claim never panics
  claim identical(@limit, old @limit)

  secret = @limit.secrets[row]
  if not (secret is some(held) and @is_owed(held)) { @free -= 1 }
  if secret is some(held) { @taken.get_or_insert(held, 0) += 1 }
}

fn Quota.is_owed(self, secret: Secret) -> Bool {
  (@totals.get(secret) else 0) - (@taken.get(secret) else 0) > @far_cap
}

spec fn is_cut(near: [Size], far: [Size], whole: [Size], rules: Rules) -> Bool {
  are_parts(near, far, whole) and rules.are_kept_by(near) and rules.are_kept_by(far)
}

proof fn parts_can_be_divided(
  near: [Size],
  far: [Size],
  order: [Size],
  group: [Size],
  axes: [Axis],
  rules: Rules,
) {
  require is_cut(near, far, order, rules),
    is_permutation(order, group),
    can_divide(group, axes, rules)
  claim are_parts(near, far, group)
    and can_divide(near, axes, rules)
    and can_divide(far, axes, rules)
}
