// Estimates what an exchange would gain, without going over the members of its two groups. An
// estimate only picks the exchange to try, so a wrong one can't make a table worse.

import ./axis { Axis }
import ./hierarchy { Category, blank }

// Enough about some rows in one column to compare losses. Each kind of axis uses its own fields.
data Summary { sum: F64 = 0.0, low: F64 = 0.0, high: F64 = 0.0, ancestor: Category = blank }

// One column of a group: the summary of each member alone, and of the group without that member.
type Profile { axis: read Axis, members: List<Summary>, others: List<Summary>, cost: F64 }

// A group that has been made ready for estimates. It's out of date once the group changes.
pub type Side { size: Size, profiles: List<Profile> }

// A member of the other group, and what an exchange with it would gain.
pub data Offer { member: Size, gain: F64 }

pub fn Side.of(group: [Size], axes: [Axis]) -> Side {
  require group.size >= 2

  var profiles = List<Profile>()
  for axis in axes { profiles.push(Profile.of(group, axis)) }
  Side { size: group.size, profiles }
}

// Finds the best member of `other` to exchange one of this group's members for.
pub fn Side.best_offer(self, member: Size, other: Side) -> Offer {
  var gains = List.filled(other.size, 0.0)
  for column, ours in @profiles { ours.add_gains(edit gains, member, other.profiles[column]) }
  best = gains.find_max_by(gain => gain) else panic("a group has members")
  Offer { member: best, gain: gains[best] }
}

fn Profile.of(group: [Size], axis: Axis) -> Profile {
  members = group.map(row => summary(axis, row))

  // The members before each one are merged on the way up, and those after it on the way down.
  last = members.size - 1
  var others = List.filled(members.size, members[0])
  for at in 2..=last { others[at] = merge(axis, others[at - 1], members[at - 1]) }

  var after = members[last]
  for at in reverse 1..last {
    others[at] = merge(axis, others[at], after)
    after = merge(axis, after, members[at])
  }

  others[0] = after
  whole = merge(axis, after, members[0])
  Profile { axis, members, others, cost: cost(axis, whole, F64(group.size)) }
}

fn Profile.add_gains(self, edit gains: [F64], member: Size, theirs: Profile) {
  leaving = @members[member]
  staying = @others[member]
  for at, arriving in theirs.members {
    our_cost = cost(@axis, merge(@axis, staying, arriving), F64(@members.size))
    their_cost = cost(@axis, merge(@axis, theirs.others[at], leaving), F64(theirs.members.size))
    gains[at] += (@cost - our_cost) + (theirs.cost - their_cost)
  }
}

fn summary(axis: Axis, row: Size) -> Summary {
  match axis {
    :spread(scores) => Summary { sum: scores[row] }
    :width(fractions) => Summary { low: fractions[row], high: fractions[row] }
    :tree(tree) => Summary { ancestor: tree.categories.cells[row] }
  }
}

inline fn merge(axis: Axis, a: Summary, b: Summary) -> Summary {
  match axis {
    :spread(_) => Summary { sum: a.sum + b.sum }
    :width(_) => Summary { low: min(a.low, b.low), high: max(a.high, b.high) }
    :tree(tree) => Summary { ancestor: tree.categories.join(a.ancestor, b.ancestor) }
  }
}

// This is `Axis.loss` without the terms that belong to single rows, which are their squares and
// their own breadths. Those move with the rows, so they cancel out of an exchange.
inline fn cost(axis: Axis, group: Summary, size: F64) -> F64 {
  match axis {
    :spread(_) => -group.sum * group.sum / size
    :width(_) => (group.high - group.low) * size
    :tree(tree) => tree.breadths[group.ancestor] * size
  }
}
