// Divides a group that keeps the limits into smaller ones that do. That can't raise the loss.

import ./axis { Axis, can_mix, cells_lost }
import ./balance { balance }
import ./groups { are_parts, times_grouped }
import ./pool { Pool, ranked }
import ./rules { Rules }
import ./sensitive { Counts, Secret, Sensitive, are_known, secrets_of }

// Taking one small part at a time makes the best groups, but takes the square of the number of
// rows. So a group is halved first if it has more than this many times the minimum.
const most_parts = 32

// With several limits, a cut may fail at every size that leaves room for it.
const most_tries = 4

// Goes on dividing until each part can't be divided, or has equal rows and no more than
// `most_equals` of them. With several limits, a way to divide a part may be missed.
pub fn divide_fully(
  group: [Size],
  axes: [Axis],
  rules: Rules,
  most_equals: Size = Size.max_items(),
) -> List<List<Size>> {
  proved require can_divide(group, axes, rules)
  claim never panics
  claim every part in result { rules.are_kept_by(part) }
  claim every row: Size { times_grouped(row, result) == group.count_of(row) }

  var waiting: List<List<Size>> = [group], parts = List<List<Size>>()
  while waiting.pop() is some(rows) {
    decreases waiting.sum(part => 2 * part.size - 1)

    invariant every part in waiting { can_divide(part, axes, rules) }

    // A finished part keeps the rules, and a row is always in exactly one part.
    invariant every part in parts { rules.are_kept_by(part) }
    invariant every row: Size {
      times_grouped(row, waiting) + times_grouped(row, parts) == group.count_of(row)
    }

    if divide_in_two(rows, axes, rules, most_equals) is some((near, far)) {
      waiting.push(far)
      waiting.push(near)
    } else {
      parts.push(rows)
    }
  }

  parts
}

pub spec fn can_divide(group: [Size], axes: [Axis], rules: Rules) -> Bool {
  rules.min_size >= 1
    and rules.are_kept_by(group)
    and can_mix(group, axes)
    and every row in group { row < rules.values.size }
}

fn divide_in_two(
  group: [Size],
  axes: [Axis],
  rules: Rules,
  most_equals: Size,
) -> (List<Size>, List<Size>)? {
  proved require can_divide(group, axes, rules)
  claim never panics
  claim if result is some((near, far)) {
    are_parts(near, far, group) and can_divide(near, axes, rules) and can_divide(far, axes, rules)
  }

  if group.size - rules.min_size < rules.min_size { return none }
  parts = try (if rules.is_mixed(group) {
    cut_mixed(group, axes, rules)
  } else if group.size > most_equals and is_large(group, rules) {
    // Each half of a crowd should have rows of every kind to lend.
    halve_evenly(group, rules)
  } else {
    none
  })

  proof parts_can_be_divided(parts.0, parts.1, group, axes, rules)
  parts
}

fn is_large(group: [Size], rules: Rules) -> Bool { group.size / most_parts > rules.min_size }

// The first part has the most remote row, and the closest companions that the limits let it have.
fn cut_mixed(group: [Size], axes: [Axis], rules: Rules) -> (List<Size>, List<Size>)? {
  proved require can_divide(group, axes, rules)
  claim never panics
  claim if result is some((near, far)) { is_cut(near, far, group, rules, rules) }

  // A group that can't be divided is tried again after every change, so that has to be quick.
  if not has_room_to_cut(group, rules) { return none }

  orders = orders_to_cut(group, axes, rules)
  least = if is_large(group, rules) { group.size / 2 } else { rules.min_size }
  var cuts = orders.filter_map(order => first_cut(order, least, rules, rules))
  if cuts.is_empty() {
    cuts = orders.filter_map(order => halve_evenly(order, rules))
  }

  if cuts.size <= 1 { return cuts.pop() }
  prove every parts in cuts { is_cut(parts.0, parts.1, group, rules, rules) }
  prove every parts in cuts {
    can_divide(parts.0, axes, rules) and can_divide(parts.1, axes, rules)
  } by {
    parts_can_be_divided(parts.0, parts.1, group, axes, rules)
  }

  cuts.min_by(((near, far)) => cells_lost(near, axes) + cells_lost(far, axes))
}

// If the secrets follow one column, each part has to span much of it anyway, and a cut across the
// others gains more. So a large group is also tried without each column of numbers. Categories are
// never left out, since they may gain nothing until they've been cut several times.
fn orders_to_cut(group: [Size], axes: [Axis], rules: Rules) -> List<List<Size>> {
  proved require not group.is_empty() and can_mix(group, axes)
  claim never panics
  claim every order in result { is_permutation(order, group) }

  var orders: List<List<Size>> = [Pool.of(group, axes).rows_from_most_remote()]
  if axes.size > 1 and is_large(group, rules) {
    for at, axis in axes {
      if axis is :tree(_) { continue }
      orders.push(Pool.of(group, axes, left_out: at).rows_from_most_remote())
    }
  }

  orders
}

// Whether there are two sizes of part that would have room for all the rows with each secret.
fn has_room_to_cut(group: [Size], rules: Rules) -> Bool {
  proved require are_known(group, rules.sensitives)
  claim never panics

  totals = rules.sensitives.map(sensitive => Totals.of(group, sensitive))
  for size in rules.min_size..=group.size / 2 {
    if quotas_of(totals, rules.sensitives, size, rules.sensitives, group.size - size) is not none {
      return true
    }
  }

  false
}

// Splits off as few rows as it can that keep the `near_sensitives`, so that the rest keep the
// `far_sensitives`. Those take the place of the rules' own.
pub fn carve(
  group: [Size],
  axes: [Axis],
  rules: Rules,
  near_sensitives: [Sensitive],
  far_sensitives: [Sensitive],
) -> (List<Size>, List<Size>)? {
  proved require can_divide(group, axes, rules)
    and can_cut_under(near_sensitives, far_sensitives, group)
  claim never panics
  claim if result is some((near, far)) {
    is_cut(
      near,
      far,
      group,
      Rules { ..rules, sensitives: near_sensitives },
      Rules { ..rules, sensitives: far_sensitives },
    )
  }

  order = Pool.of(group, axes).rows_from_most_remote()
  near_rules = Rules { ..rules, sensitives: near_sensitives }
  far_rules = Rules { ..rules, sensitives: far_sensitives }
  first_cut(order, rules.min_size, near_rules, far_rules)
}

// Under several limits, the nearest rows of all may be a dead end. So this takes the nearer half of
// the rows with each combination of secrets.
fn halve_evenly(order: [Size], rules: Rules) -> (List<Size>, List<Size>)? {
  proved require not order.is_empty() and are_known(order, rules.sensitives)
  claim never panics
  claim if result is some((near, far)) { is_cut(near, far, order, rules, rules) }

  first_cut(interleaved(order, rules.sensitives), order.size / 2, rules, rules)
}

// Spreads the rows with each combination of secrets evenly through the order.
fn interleaved(order: [Size], sensitives: [Sensitive]) -> List<Size> {
  proved require are_known(order, sensitives)
  claim never panics
  claim is_permutation(result, order)

  var counts = Map<List<Secret?>, F64>()
  for row in order {
    counts.get_or_insert(secrets_of(row, sensitives), 0.0) += 1.0
  }

  var seen = Map<List<Secret?>, F64>(), places = List<(F64, Size)>()
  for at, row in order {
    invariant places.map(((_, placed)) => placed) == order[..at]

    secrets = secrets_of(row, sensitives)
    edit before = seen.get_or_insert(secrets, 0.0)
    places.push(((before + 0.5) / counts[secrets], row))
    before += 1.0
  }

  ranked(places)
}

// Tries each size for the near part in turn, from `least` up. Each part has rules of its own.
fn first_cut(
  order: [Size],
  least: Size,
  near_rules: Rules,
  far_rules: Rules,
) -> (List<Size>, List<Size>)? {
  proved require not order.is_empty()
    and can_cut_under(near_rules.sensitives, far_rules.sensitives, order)
  claim never panics
  claim if result is some((near, far)) { is_cut(near, far, order, near_rules, far_rules) }

  totals = near_rules.sensitives.map(sensitive => Totals.of(order, sensitive))
  var tries = 0
  for size in least..=order.size - far_rules.min_size {
    quotas = quotas_of(totals, near_rules.sensitives, size, far_rules.sensitives, order.size - size)
      else continue

    // A small part is there to take the first row out of the way.
    if size < order.size / 2 and not quotas.all(quota => quota.admits(order[0])) { continue }
    var (near, far) = cut(order, size, quotas)
    balance(edit near, edit far, size, near_rules.sensitives)
    if near_rules.allow(near) and far_rules.allow(far) { return (near, far) }
    tries += 1
    if tries == most_tries { break }
  }

  none
}

// Whether the two parts of a cut have as many limits as each other, and all of them know these
// rows.
pub spec fn can_cut_under(
  near_sensitives: [Sensitive],
  far_sensitives: [Sensitive],
  rows: [Size],
) -> Bool {
  near_sensitives.size == far_sensitives.size
    and are_known(rows, near_sensitives)
    and are_known(rows, far_sensitives)
}

// Chooses `size` rows in order, skipping only those that would leave no way for both parts to keep
// a limit. With one limit, that finds a way whenever there is one. With several, it may find too
// few.
fn cut(order: [Size], size: Size, take quotas: List<Quota>) -> (List<Size>, List<Size>) {
  proved require every quota in quotas { quota.sensitive.has_rows(order) }
  claim never panics
  claim are_parts(result.0, result.1, order)

  var near = List<Size>(), far = List<Size>()
  for at, row in order {
    invariant are_parts(near, far, order[..at])

    // Admitting a row doesn't change which limit a quota is for.
    invariant every quota in quotas { quota.sensitive.has_rows(order) }

    if near.size < size and quotas.all(quota => quota.admits(row)) {
      for edit quota in quotas { quota.admit(row) }
      near.push(row)
    } else {
      far.push(row)
    }
  }

  (near, far)
}

// How many of a group's rows have each secret. Many sizes of cut may be tried, and only the
// commonest secrets can rule one out.
data Totals { counts: Counts, in_order: List<Size> }

fn Totals.of(group: [Size], sensitive: Sensitive) -> Totals {
  proved require sensitive.has_rows(group)
  claim never panics

  counts = sensitive.counts(group)
  Totals { in_order: counts.values().sorted(), counts }
}

// What one limit asks of the part that's being chosen. It has to take the rows that the other part
// has no room for, and `free` counts the seats that it has left for any others.
type Quota {
  sensitive: read Sensitive,
  totals: read Counts,
  near_cap: Size,
  far_cap: Size,
  taken: Counts,
  free: Size,
}

// Returns none if parts of these sizes clearly can't both keep their limits.
fn quotas_of(
  totals: [Totals],
  near_sensitives: [Sensitive],
  near_size: Size,
  far_sensitives: [Sensitive],
  far_size: Size,
) -> List<Quota>? {
  proved require totals.size == near_sensitives.size and far_sensitives.size == near_sensitives.size
  claim never panics
  claim if result is some(quotas) {
    quotas.size == near_sensitives.size
      and every at, quota in quotas { identical(quota.sensitive, near_sensitives[at]) }
  }

  var quotas = List<Quota>()
  for at, sensitive in near_sensitives {
    quotas.push(try Quota.of(sensitive, totals[at], near_size, far_sensitives[at].cap(far_size)))
  }

  quotas
}

fn Quota.of(sensitive: Sensitive, totals: Totals, near_size: Size, far_cap: Size) -> Quota? {
  claim never panics
  claim if result is some(quota) { identical(quota.sensitive, sensitive) }

  near_cap = sensitive.cap(near_size)
  var free = near_size
  for total in reverse totals.in_order {
    owed = total - far_cap
    if owed <= 0 { break }
    if owed > min(near_cap, free) { return none }
    free -= owed
  }

  Quota {
    sensitive,
    totals: totals.counts,
    near_cap,
    far_cap,
    taken: Counts.new(0, near_size),
    free,
  }
}

fn Quota.admits(self, row: Size) -> Bool {
  proved require row < @sensitive.secrets.size

  secret = @sensitive.secrets[row] else return @free > 0
  @taken.get(secret) < @near_cap and (@free > 0 or @is_owed(secret))
}

fn Quota.admit(edit self, row: Size) {
  proved require row < @sensitive.secrets.size and @admits(row)
  claim never panics
  claim identical(@sensitive, old @sensitive)

  secret = @sensitive.secrets[row]
  if not (secret is some(held) and @is_owed(held)) { @free -= 1 }
  if secret is some(held) { @taken.put(held, @taken.get(held) + 1) }
}

fn Quota.is_owed(self, secret: Secret) -> Bool {
  @totals.get(secret) - @taken.get(secret) > @far_cap
}

spec fn is_cut(
  near: [Size],
  far: [Size],
  whole: [Size],
  near_rules: Rules,
  far_rules: Rules,
) -> Bool {
  are_parts(near, far, whole) and near_rules.are_kept_by(near) and far_rules.are_kept_by(far)
}

proof fn parts_can_be_divided(
  near: [Size],
  far: [Size],
  group: [Size],
  axes: [Axis],
  rules: Rules,
) {
  require is_cut(near, far, group, rules, rules), can_divide(group, axes, rules)
  claim can_divide(near, axes, rules) and can_divide(far, axes, rules)
}
