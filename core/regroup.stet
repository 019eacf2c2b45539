// Lets groups vary in size. Rows are moved and exchanged between neighbors, and groups are broken
// up, until nothing helps.

import ./axis { Axis }
import ./estimate { Side }
import ./improve { improve_pair }
import ./transfer { try_transfer }

// The lists have an item for each group. One that's been broken up is empty, so that the others
// keep their indexes.
type Search {
  axes: [Axis],
  min_size: Size,
  groups: List<List<Size>>,
  sides: List<Side>,
  neighbors: List<List<Size>>,
  // Whether a group has changed since it was last compared with its neighbors.
  is_fresh: List<Bool>,
  // Whether it or a neighbor has changed since it was last tried for breaking up.
  may_break: List<Bool>,
}

pub fn regroup(
  edit groups: List<List<Size>>,
  pairs: Set<(Size, Size)>,
  axes: [Axis],
  min_size: Size,
) {
  var neighbors = List.filled(groups.size, List<Size>())
  for (a, b) in pairs {
    neighbors[a].push(b)
    neighbors[b].push(a)
  }

  var search = Search {
    axes,
    min_size,
    groups,
    sides: groups.map(group => Side.of(group, axes)),
    neighbors,
    is_fresh: List.filled(groups.size, true),
    may_break: List.filled(groups.size, true),
  }

  loop {
    var has_improved = search.break_up_groups()
    while search.improve_pairs() { has_improved = true }
    if not has_improved { break }
  }

  groups = search.groups
  groups.retain(group => not group.is_empty())
}

// Compares each fresh group with its neighbors, and returns whether that changed anything.
fn Search.improve_pairs(edit self) -> Bool {
  var has_improved = false
  for a in 0..@groups.size {
    if not @is_fresh[a] { continue }
    (@is_fresh[a], @may_break[a]) = (false, true)
    for b in @neighbors_of(a) {
      @may_break[b] = true

      // A fresh neighbor's own turn is still to come.
      if @is_fresh[b] { continue }
      if @move_rows(a, b) | @move_rows(b, a) | @exchange_rows(a, b) { has_improved = true }
    }
  }

  has_improved
}

// Returns whether any group was broken up.
fn Search.break_up_groups(edit self) -> Bool {
  var has_improved = false
  for group in 0..@groups.size {
    if not replace(edit @may_break[group], false) { continue }
    homes = @sides[group].share_out(@neighbors_of(group), @sides) else continue
    if @transfer(group, homes) { has_improved = true }
  }

  has_improved
}

// This leaves out the groups that have been broken up, and those have no neighbors.
fn Search.neighbors_of(self, group: Size) -> List<Size> {
  if @groups[group].is_empty() { return [] }
  @neighbors[group].filter(other => not @groups[other].is_empty())
}

fn Search.exchange_rows(edit self, a: Size, b: Size) -> Bool {
  if not improve_pair(edit @groups, edit @sides, a, b, @axes) { return false }
  (@is_fresh[a], @is_fresh[b]) = (true, true)
  true
}

fn Search.move_rows(edit self, from: Size, to: Size) -> Bool {
  spare = @groups[from].size - @min_size
  if spare == 0 or not @sides[from].is_within_reach(@sides[to]) { return false }
  leaving = @sides[from].best_moves(@sides[to], spare)
  if leaving.is_empty() { return false }

  var homes = List.filled(@groups[from].size, from)
  for member in leaving { homes[member] = to }
  @transfer(from, homes)
}

fn Search.transfer(edit self, from: Size, homes: [Size]) -> Bool {
  done = try_transfer(edit @groups, from, homes, @axes, @min_size) else return false
  for group in done.changed {
    if @groups[group].is_empty() { continue }
    @sides[group] = Side.of(@groups[group], @axes)
    @is_fresh[group] = true
  }

  // The parts of a group that was split have its neighbors, and each other.
  for parent in done.parents {
    group = @sides.size
    near = @neighbors[parent] + [parent]
    for other in near { @neighbors[other].push(group) }
    @neighbors.push(near)
    @sides.push(Side.of(@groups[group], @axes))
    @is_fresh.push(true)
    @may_break.push(true)
  }

  true
}
