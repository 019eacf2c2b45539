// Lets groups vary in size. Rows are moved and exchanged between neighbors until nothing helps.

import ./axis { Axis }
import ./estimate { Side }
import ./improve { improve_pair }
import ./transfer { try_transfer }

// The lists have an item for each group.
type Search {
  axes: [Axis],
  min_size: Size,
  groups: List<List<Size>>,
  sides: List<Side>,
  neighbors: List<List<Size>>,
  // Whether a group has changed since it was last compared with its neighbors.
  is_fresh: List<Bool>,
}

pub fn regroup(
  edit groups: List<List<Size>>,
  pairs: Set<(Size, Size)>,
  axes: [Axis],
  min_size: Size,
) {
  var neighbors = List.filled(groups.size, List<Size>())
  for (a, b) in pairs {
    neighbors[a].push(b)
    neighbors[b].push(a)
  }

  var search = Search {
    axes,
    min_size,
    groups,
    sides: groups.map(group => Side.of(group, axes)),
    neighbors,
    is_fresh: List.filled(groups.size, true),
  }

  while search.improve_pairs() {}
  groups = search.groups
}

// Compares each fresh group with its neighbors, and returns whether that changed anything.
fn Search.improve_pairs(edit self) -> Bool {
  var has_improved = false
  for a in 0..@groups.size {
    if not @is_fresh[a] { continue }
    @is_fresh[a] = false
    for b in copy @neighbors[a] {
      // A fresh neighbor's own turn is still to come.
      if @is_fresh[b] { continue }
      if @move_rows(a, b) | @move_rows(b, a) | @exchange_rows(a, b) { has_improved = true }
    }
  }

  has_improved
}

fn Search.exchange_rows(edit self, a: Size, b: Size) -> Bool {
  if not improve_pair(edit @groups, edit @sides, a, b, @axes) { return false }
  (@is_fresh[a], @is_fresh[b]) = (true, true)
  true
}

fn Search.move_rows(edit self, from: Size, to: Size) -> Bool {
  spare = @groups[from].size - @min_size
  if spare == 0 { return false }
  leaving = @sides[from].best_moves(@sides[to], spare)
  if leaving.is_empty() { return false }

  var homes = List.filled(@groups[from].size, from)
  for member in leaving { homes[member] = to }
  @transfer(from, homes)
}

fn Search.transfer(edit self, from: Size, homes: [Size]) -> Bool {
  done = try_transfer(edit @groups, from, homes, @axes, @min_size) else return false
  for group in done.changed {
    @sides[group] = Side.of(@groups[group], @axes)
    @is_fresh[group] = true
  }

  // The parts of a group that was split have its neighbors, and each other.
  for parent in done.parents {
    group = @sides.size
    near = @neighbors[parent] + [parent]
    for other in near { @neighbors[other].push(group) }
    @neighbors.push(near)
    @sides.push(Side.of(@groups[group], @axes))
    @is_fresh.push(true)
  }

  true
}
