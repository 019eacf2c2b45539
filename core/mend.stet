// Turns a cohort's groups into ones that keep the limits. Each that doesn't is merged with others
// until it does, and then divided again.

import ./alike { Values }
import ./axis { Axis }
import ./census { Census, Excess }
import ./division { divide_fully }
import ./improve { neighboring_pairs }
import ./pool { Pool }
import ./regroup { regroup }
import ./rules { Rules }
import ./sensitive { Sensitive, keeps_limits }

// The cohort as a whole has to keep the limits.
pub fn mend(groups: [List<Size>], axes: [Axis], rules: Rules) -> List<List<Size>> {
  // Groups of equal rows may keep the limits together, and then they needn't lose anything.
  crowds = join_equals(groups, rules)
  if crowds.all(crowd => keeps_limits(crowd, rules.limits)) { return crowds }

  merged = merge_until_kept(crowds, axes, rules.limits)
  var mended = join_equals(merged.flat_map(group => divide_fully(group, axes, rules)), rules)
  regroup(edit mended, neighboring_pairs(mended, axes), axes, rules)
  mended
}

// Makes one group of any whose rows all have the same values.
fn join_equals(groups: [List<Size>], rules: Rules) -> List<List<Size>> {
  var joined = List<List<Size>>(), places = Map<Values, Size>()
  for group in groups {
    place = if rules.is_mixed(group) {
      joined.size
    } else {
      places.get_or_insert(rules.values[group[0]], joined.size)
    }

    if place == joined.size { joined.push(group) } else { joined[place].extend(group) }
  }

  joined
}

// Each group that's over a limit takes in the nearest that isn't, and goes on until it keeps them.
fn merge_until_kept(groups: [List<Size>], axes: [Axis], limits: [Sensitive]) -> List<List<Size>> {
  centers = Pool.of(groups.map(group => Pool.of(group, axes).central_row()), axes)
  var merged = copy groups, censuses = groups.map(group => Census.of(group, limits))

  // For each of the first groups, the index of the one that has its rows now.
  var homes = List.filled_by(groups.size, at => Size(at))
  for at in 0..groups.size {
    if censuses[at].excess() is none { continue }
    distances = centers.distances_from_position(at)
    while censuses[at].excess() is some(excess) {
      other = nearest_help(at, excess, distances, homes, censuses)

      // One group can grow very large, so it's the smaller one's rows that move.
      if merged[other].size > merged[at].size {
        merged.swap(at, other)
        censuses.swap(at, other)
      }

      for row in replace(edit merged[other], []) {
        merged[at].push(row)
        censuses[at].add(row)
      }

      censuses[other] = Census.of([], limits)
      for edit home in homes {
        if home == other { home = at }
      }
    }
  }

  merged.filter(group => not group.is_empty())
}

fn nearest_help(
  group: Size,
  excess: Excess,
  distances: [F64],
  homes: [Size],
  censuses: [Census],
) -> Size {
  var nearest = homes.first_where(home => home != group) else panic("the cohort keeps the limits")
  var least = F64.infinity()
  for at, home in homes {
    if distances[at] < least and censuses[home].dilutes(excess) {
      (nearest, least) = (home, distances[at])
    }
  }

  nearest
}
