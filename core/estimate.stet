// Estimates what a change to the groups would gain, without measuring their losses again. An
// estimate only picks the change to try, so a wrong one can't make a table worse.

import ./axis { Axis, can_mix, higher, lower }
import ./hierarchy { Category, blank }
import ./loss { is_worth_trying }

// Enough about some rows in one column to compare losses. Each kind of axis uses its own fields.
data Summary { sum: F64 = 0.0, low: F64 = 0.0, high: F64 = 0.0, ancestor: Category = blank }

// One column of a group: the summary of each member alone, of the group without that member, and of
// the whole group. A member that's alone stands in for the others.
type Profile {
  axis: read Axis,
  members: List<Summary>,
  others: List<Summary>,
  whole: Summary,
  cost: F64,
  // The most that the loss falls if one member leaves.
  most_saved: F64,
}
  claim @members.size >= 1 and @others.size == @members.size
  claim every item in @members + @others { item.is_in(@family(), @axis) }
  claim @whole.is_in(@family(), @axis)

// A group that has been made ready for estimates. It's out of date once the group changes.
pub type Side { pub readonly size: Size, profiles: List<Profile> }
  claim @size >= 1 and every profile in @profiles { profile.members.size == @size }

// A member of the other group, and what an exchange with it would gain.
pub data Offer { member: Size, gain: F64 }

pub fn Side.of(group: [Size], axes: [Axis]) -> Side {
  require group.size >= 1
  proved require can_mix(group, axes)
  claim never panics
  claim result.describes(group, axes)

  var profiles = List<Profile>()
  for axis in axes { profiles.push(Profile.of(group, axis)) }
  Side { size: group.size, profiles }
}

// Returns false if no exchange or move between two groups could help, since they're too far apart
// for what they lose. This doesn't look at their members.
pub fn Side.is_within_reach(self, other: Side) -> Bool {
  proved require @can_meet(other)
  claim never panics

  var we_save = 0.0, they_save = 0.0, toll = 0.0
  for column, ours in @profiles {
    we_save += ours.most_saved
    they_save += other.profiles[column].most_saved
    toll += ours.toll(other.profiles[column])
  }

  // No more than two rows cross.
  is_worth_trying(2.0 * (max(we_save, they_save) - toll))
}

// Finds the best member of `other` to exchange one of this group's members for.
pub fn Side.best_offer(self, member: Size, other: Side) -> Offer {
  proved require @has_member(member) and @can_meet(other)
  claim never panics
  claim other.has_member(result.member)

  var gains = List.filled(other.size, 0.0)
  for column, ours in @profiles { ours.add_gains(edit gains, member, other.profiles[column]) }
  best = gains.find_max_by(gain => gain) else never
  Offer { member: best, gain: gains[best] }
}

// Does the same for just some of the members of `other`, and returns none if none would gain.
// `best_offer` could call this with all of them, but listing them adds up to 2% to a search's work.
pub fn Side.best_offer_among(self, member: Size, other: Side, partners: [Size]) -> Offer? {
  proved require @has_member(member) and @can_meet(other)
  proved require every partner in partners { other.has_member(partner) }
  claim never panics
  claim if result is some(offer) { partners.has(offer.member) }

  var gains = List.filled(partners.size, 0.0)
  for column, ours in @profiles {
    theirs = other.profiles[column]
    for at, partner in partners { gains[at] += ours.gain(member, theirs, partner) }
  }

  var best: Size? = none, most = 0.0
  for at, gain in gains {
    if gain > most { (best, most) = (partners[at], gain) }
  }

  Offer { member: try best, gain: most }
}

// Returns, for each of this group's members, a gain that no exchange with `other` exceeds. That
// takes about as long as two offers, and in large groups it rules out nearly every member.
pub fn Side.ceilings(self, other: Side) -> List<F64> {
  proved require @can_meet(other)
  claim never panics
  claim result.size == @size

  best = other.prospects(self).max_by(prospect => prospect) else never
  @prospects(other).map(prospect => prospect + best)
}

// Returns the most that each of this group's members can add to the gain of an exchange with
// `other`.
pub fn Side.prospects(self, other: Side) -> List<F64> {
  proved require @can_meet(other)
  claim never panics
  claim result.size == @size

  var prospects = List.filled(@size, 0.0)
  for column, ours in @profiles { ours.add_prospects(edit prospects, other.profiles[column]) }
  prospects
}

// Returns the members in order of what each would gain by moving to `other` alone, or none of them
// if none would gain.
pub fn Side.move_order(self, other: Side) -> List<Size> {
  proved require @size >= 2 and @can_meet(other)
  claim never panics
  claim result.is_empty() or result.size == @size
  claim every member in result { @has_member(member) }

  var gains = List.filled(@size, 0.0)
  for column, ours in @profiles { ours.add_move_gains(edit gains, other.profiles[column]) }
  if not gains.any(gain => is_worth_trying(gain)) { return [] }
  List.filled_by(@size, member => Size(member)).sorted_by(member => -gains[member])
}

// Returns up to `most` of the first members in `order`, which lists them all, that would each gain
// by moving to `other`, one after another. Moving them together saves going over two large groups
// again for each.
pub fn Side.best_moves(self, other: Side, order: [Size], most: Size) -> List<Size> {
  proved require most < order.size and @can_meet(other)
  proved require every member in order { @has_member(member) }
  claim never panics
  claim every member in result { @has_member(member) }

  var steps = List.filled(most, 0.0)
  for column, ours in @profiles {
    ours.add_step_gains(edit steps, order, other.profiles[column])
  }

  order[..steps.find_where(gain => not is_worth_trying(gain)) else most]
}

// Shares this group's members among the `hosts`, which are indexes into `sides`. Each in turn joins
// the one where it adds the least loss. Returns each member's host, or none if that wouldn't gain.
pub fn Side.share_out(self, hosts: [Size], sides: [Side]) -> List<Size>? {
  proved require every host in hosts { host < sides.size and @can_meet(sides[host]) }
  claim never panics
  claim if result is some(homes) {
    homes.size == @size and every home in homes { hosts.has(home) }
  }

  var tallies = List.filled_by(
    @profiles.size,
    column => hosts.map(host => sides[host].profiles[column].tally()),
  )
  var homes = List<Size>(), gain = @profiles.sum(profile => profile.loss())
  for member in 0..@size {
    invariant homes.size == member and every home in homes { hosts.has(home) }
    invariant @can_join(tallies, hosts.size)

    var added = List.filled(hosts.size, 0.0)
    for column, ours in @profiles { ours.add_joining_losses(edit added, member, tallies[column]) }
    best = try added.find_min_by(loss => loss)

    // The members that are left can only add more.
    gain -= added[best]
    if not is_worth_trying(gain) { return none }

    for column, ours in @profiles {
      invariant @can_join(tallies, hosts.size)

      tallies[column][best] = tallies[column][best].plus(ours.members[member], ours.axis)
    }

    homes.push(hosts[best])
  }

  homes
}

fn Profile.of(group: [Size], axis: Axis) -> Profile {
  proved require group.size >= 1 and axis.is_one_family(group)
  claim never panics
  claim result.members.size == group.size and result.describes(group, axis)

  members = group.map(row => summary(axis, row))
  if members is [only] {
    return Profile {
      axis,
      members,
      others: members,
      whole: only,
      cost: cost(axis, only, 1.0),
      most_saved: 0.0,
    }
  }

  // The members before each one are merged on the way up, and those after it on the way down.
  last = members.size - 1
  var others = List.filled(members.size, members[0])
  spec family = axis.family_of(group[0]) else 0
  var before = members[0]
  for at in 2..=last {
    invariant before.is_in(family, axis) and every item in others { item.is_in(family, axis) }

    before = merge(axis, before, members[at - 1])
    others[at] = before
  }

  var after = members[last]
  for at in reverse 1..last {
    invariant after.is_in(family, axis) and every item in others { item.is_in(family, axis) }

    others[at] = merge(axis, others[at], after)
    after = merge(axis, after, members[at])
  }

  others[0] = after
  whole = merge(axis, after, members[0])
  whole_cost = cost(axis, whole, F64(group.size))

  var most_saved = 0.0
  for at, member in members {
    saved = whole_cost - cost(axis, others[at], F64(last)) - cost(axis, member, 1.0)
    most_saved = higher(most_saved, saved)
  }

  Profile { axis, members, others, whole, cost: whole_cost, most_saved }
}

fn Profile.loss(self) -> F64 { @cost - @members.sum(member => cost(@axis, member, 1.0)) }

// The least loss that a member of either group adds by joining the other, even if one has left it.
fn Profile.toll(self, theirs: Profile) -> F64 {
  proved require @can_meet(theirs)
  claim never panics

  (our_size, their_size) = (F64(@members.size), F64(theirs.members.size))
  (a, b) = (@whole, theirs.whole)
  match @axis {
    :spread(_) => {
      // A member saves at least the square of its distance from its group's mean.
      radii = @most_saved.sqrt() + theirs.most_saved.sqrt()
      0.5 * max((a.sum / our_size - b.sum / their_size).abs() - radii, 0.0).powi(2)
    }

    :width(_) => min(our_size, their_size) * max(max(a.low - b.high, b.low - a.high), 0.0)
    :tree(tree) => {
      broader = max(tree.breadths[a.ancestor], tree.breadths[b.ancestor])
      min(our_size, their_size) * (tree.breadths[merge(@axis, a, b).ancestor] - broader)
    }
  }
}

fn Profile.add_gains(self, edit gains: [F64], member: Size, theirs: Profile) {
  proved require member < @members.size and gains.size == theirs.members.size and @can_meet(theirs)
  claim never panics

  for partner in 0..gains.size { gains[partner] += @gain(member, theirs, partner) }
}

inline fn Profile.gain(self, member: Size, theirs: Profile, partner: Size) -> F64 {
  our_cost = @cost_with(@others[member], theirs.members[partner])
  their_cost = theirs.cost_with(theirs.others[partner], @members[member])
  (@cost - our_cost) + (theirs.cost - their_cost)
}

// The cost once a newcomer has taken one member's place beside those that are `staying`.
inline fn Profile.cost_with(self, staying: Summary, newcomer: Summary) -> F64 {
  group = if @members.size == 1 { newcomer } else { merge(@axis, staying, newcomer) }
  cost(@axis, group, F64(@members.size))
}

// Adds what each member would gain by moving alone.
fn Profile.add_move_gains(self, edit gains: [F64], theirs: Profile) {
  proved require gains.size == @members.size and @can_meet(theirs)
  claim never panics

  (our_size, their_size) = (F64(@members.size - 1), F64(theirs.members.size + 1))
  for at, member in @members {
    our_cost = cost(@axis, @others[at], our_size)
    their_cost = cost(@axis, merge(@axis, theirs.whole, member), their_size)
    gains[at] += (@cost - our_cost) + (theirs.cost - their_cost)
  }
}

// Adds what each of the first members in `order` would gain by moving, after those before it have.
fn Profile.add_step_gains(self, edit steps: [F64], order: [Size], theirs: Profile) {
  proved require steps.size < order.size and @can_meet(theirs)
  proved require every member in order { member < @members.size }
  claim never panics

  var ours = Tally.of(@members[order[steps.size]], @axis)
  for member in order[steps.size + 1..] {
    invariant ours.summary.is_in(@family(), @axis)

    ours = ours.plus(@members[member], @axis)
  }

  for at in reverse 0..steps.size {
    larger = ours.plus(@members[order[at]], @axis)
    steps[at] += larger.cost - ours.cost
    ours = larger
  }

  var joined = theirs.tally()
  for at in 0..steps.size {
    larger = joined.plus(@members[order[at]], @axis)
    steps[at] -= larger.cost - joined.cost
    joined = larger
  }
}

// Adds the loss that a member would bring to each host.
fn Profile.add_joining_losses(self, edit added: [F64], member: Size, hosts: [Tally]) {
  proved require member < @members.size and added.size == hosts.size and @can_join(hosts)
  claim never panics

  alone = Tally.of(@members[member], @axis)
  for at, host in hosts {
    added[at] += host.plus(alone.summary, @axis).cost - host.cost - alone.cost
  }
}

// One column of a group that's growing.
data Tally { summary: Summary, size: F64, cost: F64 }

inline fn Tally.of(member: Summary, axis: Axis) -> Tally {
  Tally { summary: member, size: 1.0, cost: cost(axis, member, 1.0) }
}

fn Profile.tally(self) -> Tally {
  Tally { summary: @whole, size: F64(@members.size), cost: @cost }
}

inline fn Tally.plus(self, member: Summary, axis: Axis) -> Tally {
  (merged, size) = (merge(axis, @summary, member), @size + 1.0)
  Tally { summary: merged, size, cost: cost(axis, merged, size) }
}

// A member's *prospect* is the most that it can add to an exchange's gain, whoever its partner is.
// So an exchange gains no more than its two members' prospects.
fn Profile.add_prospects(self, edit prospects: [F64], theirs: Profile) {
  proved require prospects.size == @members.size and @can_meet(theirs)
  claim never panics

  (our_size, their_size) = (F64(@members.size), F64(theirs.members.size))
  if @axis is :spread(_) {
    // Exchanging our x for their y gains 2 (y - x) gap + (y - x)² weight. If both are measured from
    // `middle`, (y - x)² is at most 2x² + 2y².
    (our_mean, their_mean) = (@whole.sum / our_size, theirs.whole.sum / their_size)
    (gap, middle) = (our_mean - their_mean, (our_mean + their_mean) / 2.0)
    weight = 1.0 / our_size + 1.0 / their_size
    for at, member in @members {
      x = member.sum - middle
      prospects[at] += 2.0 * x * (x * weight - gap)
    }
  } else {
    // A newcomer stretches a group at least as much once another member has left it.
    for at, member in @members {
      saved = @cost - cost(@axis, @others[at], our_size)
      added = theirs.cost_with(theirs.whole, member) - theirs.cost
      prospects[at] += saved - added
    }
  }
}

fn summary(axis: Axis, row: Size) -> Summary {
  proved require axis.family_of(row) is not none

  match axis {
    :spread(scores) => Summary { sum: scores[row] }
    :width(fractions) => Summary { low: fractions[row], high: fractions[row] }
    :tree(tree) => Summary { ancestor: tree.categories.cells[row] }
  }
}

inline fn merge(axis: Axis, a: Summary, b: Summary) -> Summary {
  match axis {
    :spread(_) => Summary { sum: a.sum + b.sum }
    :width(_) => Summary { low: lower(a.low, b.low), high: higher(a.high, b.high) }
    :tree(tree) => Summary { ancestor: tree.categories.join(a.ancestor, b.ancestor) }
  }
}

// This is `Axis.loss` without the terms that belong to single rows, which are their squares and
// their own breadths. Those move with the rows, so they cancel out of any change.
inline fn cost(axis: Axis, group: Summary, size: F64) -> F64 {
  match axis {
    :spread(_) => -group.sum * group.sum / size
    :width(_) => (group.high - group.low) * size
    :tree(tree) => tree.breadths[group.ancestor] * size
  }
}

// Only categories can be of different families here, which are their trees.
spec fn Summary.is_in(self, family: Int, axis: Axis) -> Bool {
  if axis is :tree(tree) {
    tree.is_complete()
      and @ancestor < tree.breadths.size
      and tree.categories.hierarchy.top(@ancestor) == family
  }
}

spec fn Profile.family(self) -> Int {
  if @axis is :tree(tree) and @members.first() is some(first) {
    tree.categories.hierarchy.top(first.ancestor)
  } else {
    0
  }
}

spec fn Profile.describes(self, group: [Size], axis: Axis) -> Bool {
  identical(@axis, axis) and every row in group { axis.family_of(row) == @family() }
}

spec fn Profile.can_meet(self, other: Profile) -> Bool {
  identical(@axis, other.axis) and @family() == other.family()
}

spec fn Profile.can_join(self, hosts: [Tally]) -> Bool {
  every host in hosts { host.summary.is_in(@family(), @axis) }
}

// `tallies` has a list for each column, with an item for each host.
spec fn Side.can_join(self, tallies: [List<Tally>], host_count: Int) -> Bool {
  tallies.size == @profiles.size and every column, ours in @profiles {
    tallies[column].size == host_count and ours.can_join(tallies[column])
  }
}

pub spec fn Side.describes(self, group: [Size], axes: [Axis]) -> Bool {
  @size == group.size
    and @profiles.size == axes.size
    and every column, axis in axes { @profiles[column].describes(group, axis) }
}

pub spec fn Side.has_member(self, member: Size) -> Bool { member < @size }

pub spec fn Side.can_meet(self, other: Side) -> Bool {
  @profiles.size == other.profiles.size
    and every column, ours in @profiles { ours.can_meet(other.profiles[column]) }
}
