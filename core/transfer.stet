// Moves rows between groups, if that reduces the loss and keeps the rules.

import ./axis { Axis, can_mix, can_mix_groups, parts_can_mix }
import ./division { divide_fully }
import ./exchange { Seat, exchanged }
import ./gather { gather }
import ./groups { have_same_rows, is_grouped, times_grouped }
import ./loss { combined_loss, group_loss, least_gain, loses_less, loss_of, total_loss }
import ./rules { Rules }
import ./sensitive { are_known }

// What a transfer did to a list of groups.
pub data Transfer {
  // The groups that gave or took a row.
  changed: List<Size>,
  // For each group that was added to the end of the list, the one that it was split from.
  parents: List<Size>,
}

pub spec fn Transfer.explains(self, now: [List<Size>], before: [List<Size>]) -> Bool {
  now.size == before.size + @parents.size
    and (every at in @changed { at < before.size })
    and (every at in @parents { at < before.size })
    and (every at in 0..before.size { @changed.has(at) or now[at] == before[at] })
    and every at in before.size..now.size { not now[at].is_empty() }
}

// Whether the groups are of one cohort, and each fits the rules or has been broken up.
pub spec fn can_transfer(groups: [List<Size>], axes: [Axis], rules: Rules) -> Bool {
  rules.are_valid()
    and can_mix_groups(groups, axes)
    and total_loss(groups, axes) is not none
    and every group in groups { group.is_empty() or rules.fit(group) }
}

pub type Change =
  // Sends each member of a group to the group that the list gives for it.
  | moves(Size, List<Size>)
  | exchange(Seat, Seat)

pub spec fn Change.is_for(self, groups: [List<Size>]) -> Bool {
  match self {
    :moves(from, homes) => are_homes(homes, from, groups)
    :exchange(a, b) => a.group != b.group and a.is_in(groups) and b.is_in(groups)
  }
}

// Makes a change, and splits any group that can then be split. Returns none and changes nothing,
// unless that reduces the loss and keeps the rules. A group that gives up all its rows stays in the
// list, empty.
pub fn try_transfer(
  edit groups: List<List<Size>>,
  change: Change,
  axes: [Axis],
  rules: Rules,
) -> Transfer? {
  proved require can_transfer(groups, axes, rules) and change.is_for(groups)
  claim never panics except [group_loss]
  claim can_transfer(groups, axes, rules) and have_same_rows(groups, old groups)
  claim if result is some(transfer) {
    loses_less(groups, old groups, axes) and transfer.explains(groups, old groups)
  } else {
    groups == old groups
  }

  var draft = match change {
    :moves(from, homes) => Draft.of(groups, from, homes)
    :exchange(a, b) => Draft.of_exchange(groups, a, b)
  }

  proof parts_are_known(draft.now, groups, rules)
  if draft.now.any(group => not group.is_empty() and not rules.allow(group)) { return none }
  proof parts_can_mix(draft.now, groups, axes)

  (added, parents) = split_large(edit draft.now, draft.places, axes, rules)
  proof parts_can_mix(draft.now, groups, axes)
  proof parts_can_mix(added, groups, axes)
  after = combined_loss(draft.now, axes) + combined_loss(added, axes)
  if combined_loss(draft.before, axes) - after < least_gain { return none }

  draft.write(edit groups, proof_only(axes))
  groups.append(added)
  proof parts_can_mix(groups, old groups, axes)
  Transfer { changed: draft.places, parents }
}

pub spec fn are_homes(homes: [Size], from: Size, groups: [List<Size>]) -> Bool {
  from < groups.size
    and homes.size == groups[from].size
    and every home in homes { home < groups.size }
}

// Some of a list's groups: their indexes, the rows that they have and the rows that they would
// have.
data Draft { places: List<Size>, before: List<List<Size>>, now: List<List<Size>> }

spec fn Draft.is_of(self, groups: [List<Size>]) -> Bool {
  @before.size == @places.size
    and @now.size == @places.size
    and @places.all_distinct(place => place)
    and every at, place in @places { place < groups.size and @before[at] == groups[place] }
}

fn Draft.of(groups: [List<Size>], from: Size, homes: [Size]) -> Draft {
  proved require are_homes(homes, from, groups)
  claim never panics
  claim result.is_of(groups) and have_same_rows(result.now, result.before)
  claim every row: Size {
    if is_grouped(row, result.before) { is_grouped(row, groups) }
  }

  var draft = Draft { places: [from], before: [groups[from]], now: [[]] }
  for member, home in homes {
    invariant draft.is_of(groups)
    invariant every row: Size {
      times_grouped(row, draft.now) + groups[from][member..].count_of(row)
        == times_grouped(row, draft.before)
    }

    if not draft.places.has(home) {
      draft.places.push(home)
      draft.before.push(groups[home])
      draft.now.push(groups[home])
    }

    draft.now[draft.places.find(home) else never].push(groups[from][member])
  }

  draft
}

fn Draft.of_exchange(groups: [List<Size>], a: Seat, b: Seat) -> Draft {
  proved require a.group != b.group and a.is_in(groups) and b.is_in(groups)
  claim never panics
  claim result.is_of(groups) and have_same_rows(result.now, result.before)
  claim every row: Size {
    if is_grouped(row, result.before) { is_grouped(row, groups) }
  }

  (first, second) = exchanged(groups, a, b)
  Draft {
    places: [a.group, b.group],
    before: [groups[a.group], groups[b.group]],
    now: [first, second],
  }
}

fn Draft.write(self, edit groups: List<List<Size>>, axes: ProofOnly<[Axis]>) {
  proved require @is_of(groups)
  claim never panics
  claim groups.size == old groups.size
  claim every at, place in @places { place < groups.size and groups[place] == @now[at] }
  claim every at, group in groups { @places.has(at) or group == (old groups)[at] }
  claim every row: Size {
    times_grouped(row, groups) + times_grouped(row, @before)
      == times_grouped(row, old groups) + times_grouped(row, @now)
  }

  claim sum_of_losses(groups, axes) + sum_of_losses(@before, axes)
    == sum_of_losses(old groups, axes) + sum_of_losses(@now, axes)

  for at, place in @places {
    invariant every other, group in groups {
      @places[..at].has(other) or group == (old groups)[other]
    }

    invariant every row: Size {
      times_grouped(row, groups) + times_grouped(row, @before[..at])
        == times_grouped(row, old groups) + times_grouped(row, @now[..at])
    }

    prove groups[place] == @before[at]
    groups[place] = @now[at]
  }
}

spec fn sum_of_losses(groups: [List<Size>], axes: [Axis]) -> Int {
  groups.sum(group => loss_of(group, axes) else 0)
}

// Splits each group of twice the minimum or more, as far as the limits allow, which can't raise the
// loss. One part takes its place. This returns the others, and the place that each came from.
fn split_large(
  edit groups: List<List<Size>>,
  places: [Size],
  axes: [Axis],
  rules: Rules,
) -> (List<List<Size>>, List<Size>) {
  proved require rules.are_valid() and places.size == groups.size
  proved require every group in groups {
    can_mix(group, axes) and (group.is_empty() or rules.are_kept_by(group))
  }

  claim never panics
  claim groups.size == places.size and result.0.size == result.1.size
  claim every group in groups { group.is_empty() or rules.fit(group) }
  claim every group in result.0 { rules.fit(group) }
  claim every parent in result.1 { places.has(parent) }
  claim every row: Size {
    times_grouped(row, groups) + times_grouped(row, result.0) == times_grouped(row, old groups)
  }

  var added = List<List<Size>>(), parents = List<Size>()
  for at, place in places {
    // A row is always in exactly one place.
    invariant every row: Size {
      times_grouped(row, groups) + times_grouped(row, added) == times_grouped(row, old groups)
    }

    if groups[at].size < 2 * rules.min_size { continue }
    var parts = if rules.sensitives.is_empty() {
      gather(groups[at], axes, rules.min_size)
    } else {
      divide_fully(groups[at], axes, rules)
    }

    groups[at] = parts.pop() else never
    parents.grow_by(parts.size, place)
    added.append(parts)
  }

  (added, parents)
}

proof fn parts_are_known(parts: [List<Size>], groups: [List<Size>], rules: Rules) {
  require every group in groups { group.is_empty() or rules.fit(group) }
  require every row: Size {
    if times_grouped(row, parts) > 0 { times_grouped(row, groups) > 0 }
  }

  claim every part in parts { are_known(part, rules.sensitives) }

  prove every part in parts {
    every row in part { times_grouped(row, parts) > 0 and is_grouped(row, groups) }
  }
}
