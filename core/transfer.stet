// Moves rows out of one group and into others, if that reduces the loss.

import ./axis { Axis, can_mix, can_mix_groups }
import ./exchange { group_loss, least_gain, loses_less, total_loss }
import ./gather { gather }
import ./groups { times_grouped }

// What a transfer did to a list of groups.
pub data Transfer {
  // The groups that gave or took a row.
  changed: List<Size>,
  // For each group that was added to the end of the list, the one that it was split from.
  parents: List<Size>,
}

// Sends each member of the group `from` to the group that `homes` gives for it, and splits any that
// reach twice the minimum. Returns none and changes nothing, unless that reduces the loss and
// leaves no group too small. A group that gives up all its rows stays in the list, empty.
pub fn try_transfer(
  edit groups: List<List<Size>>,
  from: Size,
  homes: [Size],
  axes: [Axis],
  min_size: Size,
) -> Transfer? {
  var changed: List<Size> = [from], proposed: List<List<Size>> = [[]]
  for member, home in homes {
    if not changed.has(home) {
      changed.push(home)
      proposed.push(groups[home])
    }

    proposed[changed.find(home) else never].push(groups[from][member])
  }

  if 0 < proposed[0].size < min_size { return none }

  var added = List<List<Size>>(), parents = List<Size>()
  for at, group in changed {
    if proposed[at].size < 2 * min_size { continue }
    var parts = gather(proposed[at], axes, min_size)
    proposed[at] = parts.pop() else never
    parents.grow_by(parts.size, group)
    added.append(parts)
  }

  before = combined_loss(changed.map(group => groups[group]), axes)
  after = combined_loss(proposed, axes) + combined_loss(added, axes)
  if before - after < least_gain { return none }

  for at, group in changed { groups[group] = proposed[at] }
  groups.append(added)
  Transfer { changed, parents }
}

fn combined_loss(groups: [List<Size>], axes: [Axis]) -> i128 {
  var total: i128 = 0
  for group in groups { total += group_loss(group, axes) }
  total
}
