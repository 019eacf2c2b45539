// Lets groups vary in size. It makes three kinds of change between neighbors, until none helps:
// - An exchange gives one row for another.
// - A move takes rows from a group that has more than the minimum.
// - A break-up gives each of a group's rows in turn to the neighbor where it adds the least loss.
//
// A group that grows large enough is split, and its parts have its neighbors.

import ./axis { Axis, can_mix }
import ./estimate { Side }
import ./exchange { Seat, are_described, exchange_freely, has_rows, sides_can_meet }
import ./groups { have_same_rows }
import ./loss { group_loss, is_worth_trying, loses_less, total_loss }
import ./neighbors { are_pairs }
import ./permits { Permits, permitted_moves }
import ./rules { Rules }
import ./transfer { Change, are_homes, can_transfer, try_transfer }

// The lists have an item for each group. One that's been broken up is empty, so that the others
// keep their indexes.
type Regrouping {
  axes: [Axis],
  rules: Rules,
  groups: List<List<Size>>,
  sides: List<Side>,
  neighbors: List<List<Size>>,
  // Whether a group has changed since it was last compared with its neighbors.
  is_fresh: List<Bool>,
  // Whether it or a neighbor has changed since it was last tried for breaking up.
  may_break: List<Bool>,
}
  claim can_transfer(@groups, @axes, @rules)
  claim are_described(@groups, @sides, @axes)
  claim @neighbors.size == @groups.size and are_links(@neighbors)
  claim @is_fresh.size == @groups.size and @may_break.size == @groups.size

pub fn regroup(
  edit groups: List<List<Size>>,
  pairs: Set<(Size, Size)>,
  axes: [Axis],
  rules: Rules,
) {
  proved require can_transfer(groups, axes, rules)
  proved require are_pairs(pairs, groups.size) and every group in groups { not group.is_empty() }
  claim never panics except [group_loss]
  claim have_same_rows(groups, old groups)
  claim every group in groups { rules.fit(group) }
  claim groups == old groups or loses_less(groups, old groups, axes)

  var regrouping = Regrouping.of(groups, pairs, axes, rules)
  _ = regrouping.finish()
  groups = regrouping.groups.filter(group => not group.is_empty())
}

fn Regrouping.of(
  groups: [List<Size>],
  pairs: Set<(Size, Size)>,
  axes: [Axis],
  rules: Rules,
) -> Regrouping {
  proved require can_transfer(groups, axes, rules)
  proved require are_pairs(pairs, groups.size) and every group in groups { not group.is_empty() }
  claim never panics
  claim result.groups == groups and identical(result.axes, axes) and identical(result.rules, rules)

  var neighbors = List.filled(groups.size, List<Size>())
  for (a, b) in pairs {
    neighbors[a].push(b)
    neighbors[b].push(a)
  }

  Regrouping {
    axes,
    rules,
    groups,
    sides: groups.map(group => Side.of(group, axes)),
    neighbors,
    is_fresh: List.filled(groups.size, true),
    may_break: List.filled(groups.size, true),
  }
}

// Goes on until nothing helps, and returns whether anything did.
fn Regrouping.finish(edit self) -> Bool {
  claim never panics except [group_loss]
  claim @follows(old self, result)

  // Both steps have to be tried each time, so this uses `|` and not `or`.
  var has_improved = false
  while @break_up_groups() | @settle_pairs() {
    decreases @loss()

    has_improved = true
  }

  has_improved
}

// Moves and exchanges rows until neither helps, and returns whether any did.
fn Regrouping.settle_pairs(edit self) -> Bool {
  claim never panics except [group_loss]
  claim @follows(old self, result)

  var has_improved = false
  while @improve_pairs() {
    decreases @loss()

    has_improved = true
  }

  has_improved
}

// Compares each fresh group with its neighbors, and returns whether that changed anything.
fn Regrouping.improve_pairs(edit self) -> Bool {
  claim never panics except [group_loss]
  claim @follows(old self, result)

  var has_improved = false
  for a in 0..@groups.size {
    invariant @follows(old self, has_improved)

    if not @is_fresh[a] { continue }
    (@is_fresh[a], @may_break[a]) = (false, true)
    for b in copy @neighbors[a] {
      @may_break[b] = true

      // A fresh neighbor's own turn is still to come.
      if @is_fresh[b] { continue }
      if @move_rows(a, b) | @move_rows(b, a) | @exchange_rows(a, b) { has_improved = true }
    }
  }

  has_improved
}

// Returns whether any group was broken up.
fn Regrouping.break_up_groups(edit self) -> Bool {
  claim never panics except [group_loss]
  claim @follows(old self, result)

  var has_improved = false
  for group in 0..@groups.size {
    if not @may_break[group] or @groups[group].is_empty() { continue }
    @may_break[group] = false
    homes = @share_out(group) else continue
    if @transfer(:moves(group, homes)) { has_improved = true }
  }

  has_improved
}

// Finds each of a group's members a home among its neighbors, or returns none if that wouldn't
// gain.
fn Regrouping.share_out(self, group: Size) -> List<Size>? {
  proved require has_rows(@groups, group)
  claim never panics
  claim if result is some(homes) { are_homes(homes, group, @groups) }

  hosts = @neighbors[group].filter(other => not @groups[other].is_empty())
  prove every host in hosts {
    has_rows(@groups, host) and @sides[group].can_meet(@sides[host])
  } by {
    sides_can_meet(@sides[group], @sides[host], @groups, group, host, @axes)
  }

  @sides[group].share_out(hosts, @sides)
}

fn Regrouping.exchange_rows(edit self, a: Size, b: Size) -> Bool {
  proved require a != b and a < @groups.size and b < @groups.size
  claim never panics except [group_loss]
  claim @follows(old self, result)

  if @groups[a].is_empty() or @groups[b].is_empty() { return false }
  if not @rules.sensitives.is_empty() { return @exchange_within_limits(a, b) }
  if not exchange_freely(edit @groups, edit @sides, a, b, @axes) { return false }
  (@is_fresh[a], @is_fresh[b]) = (true, true)
  true
}

// Offers each member of group `a` the best exchange with `b` that the limits allow. The top of
// exchange.stet says why this isn't `exchange_freely`.
fn Regrouping.exchange_within_limits(edit self, a: Size, b: Size) -> Bool {
  proved require a != b and has_rows(@groups, a) and has_rows(@groups, b)
  claim never panics except [group_loss]
  claim @follows(old self, result)

  size = @groups[a].size
  var has_improved = false, first = 0
  while first < size and @next_exchange(a, b, first) is some((member, partner)) {
    decreases size - first

    first = member + 1
    (ours, theirs) = (Seat { group: a, member }, Seat { group: b, member: partner })
    if @transfer(:exchange(ours, theirs)) { has_improved = true }
  }

  has_improved
}

// Finds the next member of group `a`, from `first` on, with an exchange that's allowed and would
// gain. Returns it and its best partner in `b`.
fn Regrouping.next_exchange(self, a: Size, b: Size, first: Size) -> (Size, Size)? {
  proved require a < @groups.size and b < @groups.size
  claim never panics
  claim if result is some((member, partner)) {
    first <= member < @groups[a].size and partner < @groups[b].size
  }

  if @groups[a].is_empty() or @groups[b].is_empty() { return none }
  (ours, theirs) = (@sides[a], @sides[b])
  proof sides_can_meet(ours, theirs, @groups, a, b, @axes)
  if not ours.is_within_reach(theirs) { return none }

  permits = Permits.of(@groups[a], @groups[b], @rules.sensitives)
  ceilings = permits.ceilings(ours.prospects(theirs), theirs.prospects(ours))
  for member in first..ours.size {
    if not is_worth_trying(ceilings[member]) { continue }
    partners = permits.partners(member, theirs.size)
    offer = ours.best_offer_among(member, theirs, partners) else continue
    if is_worth_trying(offer.gain) { return (member, offer.member) }
  }

  none
}

fn Regrouping.move_rows(edit self, from: Size, to: Size) -> Bool {
  proved require from < @groups.size and to < @groups.size
  claim never panics except [group_loss]
  claim @follows(old self, result)

  spare = @groups[from].size - @rules.min_size
  if spare <= 0 or @groups[to].is_empty() { return false }
  proof sides_can_meet(@sides[from], @sides[to], @groups, from, to, @axes)
  if not @sides[from].is_within_reach(@sides[to]) { return false }
  var order = @sides[from].move_order(@sides[to]), most = spare
  if order.is_empty() { return false }
  if not @rules.sensitives.is_empty() {
    permitted = permitted_moves(order, spare, @groups[from], @groups[to], @rules.sensitives)
    moving = Set.of(permitted)
    order.sort_by(member => not moving.has(member))
    most = permitted.size
  }

  leaving = @sides[from].best_moves(@sides[to], order, most)
  if leaving.is_empty() { return false }

  var homes = List.filled(@groups[from].size, from)
  for member in leaving { homes[member] = to }
  @transfer(:moves(from, homes))
}

fn Regrouping.transfer(edit self, change: Change) -> Bool {
  proved require change.is_for(@groups)
  claim never panics except [group_loss]
  claim @follows(old self, result)

  done = try_transfer(edit @groups, change, @axes, @rules) else return false
  prove every group in @groups { can_mix(group, @axes) }
  for at, group in done.changed {
    invariant every other, side in @sides {
      done.changed[at..].has(other)
        or @groups[other].is_empty()
        or side.describes(@groups[other], @axes)
    }

    if @groups[group].is_empty() { continue }
    @sides[group] = Side.of(@groups[group], @axes)
    @is_fresh[group] = true
  }

  for at, parent in done.parents {
    invariant @sides.size == old @groups.size + at and @neighbors.size == @sides.size
    invariant every other, side in @sides {
      @groups[other].is_empty() or side.describes(@groups[other], @axes)
    }

    add_part(edit @neighbors, parent)
    @sides.push(Side.of(@groups[@sides.size], @axes))
    @is_fresh.push(true)
    @may_break.push(true)
  }

  true
}

// Adds a group that was split from `parent`. It's a neighbor of that, and of all its neighbors.
fn add_part(edit neighbors: List<List<Size>>, parent: Size) {
  proved require parent < neighbors.size and are_links(neighbors)
  claim never panics
  claim neighbors.size == old neighbors.size + 1 and are_links(neighbors)

  group = neighbors.size
  near = neighbors[parent] + [parent]
  neighbors.push(near)
  for other in near { neighbors[other].push(group) }
}

// Whether each group's neighbors are other groups.
spec fn are_links(neighbors: [List<Size>]) -> Bool {
  every group, near in neighbors {
    every other in near { other != group and other < neighbors.size }
  }
}

spec fn Regrouping.loss(self) -> Int { total_loss(@groups, @axes) else 0 }

// Whether it has the rows that it had, in groups that are either better or the same.
spec fn Regrouping.follows(self, before: Regrouping, has_improved: Bool) -> Bool {
  identical(@axes, before.axes)
    and identical(@rules, before.rules)
    and @groups.size >= before.groups.size
    and have_same_rows(@groups, before.groups)
    and if has_improved {
      loses_less(@groups, before.groups, @axes)
    } else {
      @groups == before.groups
    }
}
