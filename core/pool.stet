// A set of rows that can be searched by distance. The distance between two rows is what they would
// lose if they were blended as a pair.
//
// Every search visits every row, so the pool keeps a dense copy of each column.

import math
import ./axis { Axis, Tree, can_mix, can_mix_groups, parts_can_mix }
import ./groups { is_grouped }
import ./hierarchy { Category }

// A row's *position* is its index in `rows` and in each strip. Positions change as rows are
// removed.
pub type Pool { pub readonly rows: List<Size>, strips: List<Strip> }
  claim every strip in @strips { strip.fits(@rows.size) }

type Strip = spread(List<F64>) | width(List<F64>) | tree(TreeStrip)

// Each row has a code, which is an index into `categories` and `counts`. That way a distance is
// worked out once for each category, and not for each row.
type TreeStrip { tree: read Tree, codes: List<Size>, categories: List<Category>, counts: List<Int> }

spec fn Strip.fits(self, row_count: Int) -> Bool {
  match self {
    :spread(values) | :width(values) => values.size == row_count
    :tree(coded) => coded.codes.size == row_count and coded.is_valid()
  }
}

// Whether each code stands for a category and is counted, and the categories are all in one tree.
spec fn TreeStrip.is_valid(self) -> Bool {
  hierarchy = @tree.categories.hierarchy
  @tree.is_complete()
    and @counts.size == @categories.size
    and (every code in @codes { code < @categories.size })
    and (every code, count in @counts { count == @codes.count_of(code) })
    and every a in @categories {
      every b in @categories { hierarchy.share_a_tree(a, b) }
    }
}

// Distances take no account of the axis whose index is `left_out`.
pub fn Pool.of(rows: [Size], axes: [Axis], left_out: Size? = none) -> Pool {
  proved require not rows.is_empty() and can_mix(rows, axes)
  claim never panics
  claim result.rows == rows

  var strips = List<Strip>()
  for at, axis in axes {
    if at == left_out { continue }
    strips.push(match axis {
      :spread(scores) => :spread(rows.map(row => scores[row]))
      :width(fractions) => :width(rows.map(row => fractions[row]))
      :tree(tree) => :tree(TreeStrip.of(rows, tree))
    })
  }

  Pool { rows, strips }
}

// Pools each group's most central row, so that a position is the index of a group.
pub fn Pool.of_centers(groups: [List<Size>], axes: [Axis]) -> Pool {
  proved require not groups.is_empty() and can_mix_groups(groups, axes)
  proved require every group in groups { not group.is_empty() }
  claim never panics
  claim result.rows.size == groups.size

  proof parts_can_mix(groups, groups, axes)
  central_rows = groups.map(group => Pool.of(group, axes).central_row())
  prove every row in central_rows { is_grouped(row, groups) }
  Pool.of(central_rows, axes)
}

fn TreeStrip.of(rows: [Size], tree: Tree) -> TreeStrip {
  proved require tree.is_complete() and tree.categories.are_in_one_tree(rows)
  claim never panics

  claim result.codes.size == rows.size and result.is_valid()

  var code_of = Map<Category, Size>()
  codes = rows.map(row => {
    invariant every category, code in code_of {
      code < code_of.size and rows.any(member => tree.categories.cells[member] == category)
    }

    code_of.get_or_insert(tree.categories.cells[row], code_of.size)
  })

  prove every code in codes { code < code_of.size }
  var counts = List.filled(code_of.size, 0)
  for at, code in codes {
    invariant every counted, count in counts { count == codes[..at].count_of(counted) }

    counts[code] += 1
  }

  TreeStrip { tree, codes, categories: code_of.keys(), counts }
}

// Returns the position of the row that's furthest from the pool's center.
pub fn Pool.most_remote(self) -> Size {
  proved require not @rows.is_empty()
  claim never panics
  claim result < @rows.size

  @distances_from(:center).find_max_by(distance => distance) else never
}

// Returns each row's distance from the one at `position`.
pub fn Pool.distances_from_position(self, position: Size) -> List<F64> {
  proved require position < @rows.size
  claim never panics
  claim result.size == @rows.size

  @distances_from(:row(position))
}

// Returns all the rows, in order of their distance from the most remote.
pub fn Pool.rows_from_most_remote(self) -> List<Size> {
  proved require not @rows.is_empty()
  claim never panics
  claim is_permutation(result, @rows)

  distances = @distances_from_position(@most_remote())
  ranked(List.filled_by(@rows.size, at => (distances[at], @rows[at])))
}

// Returns the rows in order of the numbers beside them. Those that tie keep their order.
pub fn ranked(rows: [(F64, Size)]) -> List<Size> {
  claim never panics
  claim is_permutation(result, rows.map(((_, row)) => row))

  rows.sorted_by(((rank, _)) => rank).map(((_, row)) => row)
}

// Returns the row that's nearest to the pool's center.
fn Pool.central_row(self) -> Size {
  proved require not @rows.is_empty()
  claim never panics
  claim @rows.has(result)

  @rows[@distances_from(:center).find_min_by(distance => distance) else never]
}

// Returns the positions of the `count` rows that are closest to the one at `position`, counting
// that row itself. They're in order of position.
pub fn Pool.closest(self, position: Size, count: Size) -> List<Size> {
  require 1 <= count <= @rows.size
  proved require position < @rows.size
  claim never panics
  claim result.size == count
  claim (every at in result { at < @rows.size })
    and every at in 1..count { result[at - 1] < result[at] }

  least_positions(@distances_from(:row(position)), count)
}

// Returns what `closest` does for each position. Rows that are in one place share one search.
pub fn Pool.closest_to_each(self, count: Size) -> List<List<Size>> {
  proved require 1 <= count <= @rows.size
  claim never panics
  claim result.size == @rows.size and every near in result {
    every at in near { at < @rows.size }
  }

  var all = List<List<Size>>(), firsts = Map<List<u64>, Size>()
  for position in 0..@rows.size {
    invariant all.size == position and every _, first in firsts { first < position }

    first = firsts.get_or_insert(@place_of(position), position)
    all.push(if first == position { @closest(position, count) } else { all[first] })
  }

  all
}

fn Pool.place_of(self, position: Size) -> List<u64> {
  proved require position < @rows.size

  @strips.map(strip => match strip {
    :spread(values) | :width(values) => values[position].bits()
    :tree(coded) => u64(coded.codes[position])
  })
}

// Returns the positions of the `count` least distances, in order of position.
pub fn least_positions(distances: [F64], count: Size) -> List<Size> {
  proved require 1 <= count <= distances.size
  claim never panics
  claim result.size == count
  claim (every at in result { at < distances.size })
    and every at in 1..count { result[at - 1] < result[at] }

  var best = Heap.of(List.filled_by(count, at => (distances[at], Size(at))), is_further)
  var cutoff = furthest(best)
  for at in count..distances.size {
    invariant best.size == count and every entry in best.unordered() { entry.1 < at }
    invariant best.unordered().all_distinct(entry => entry.1)

    if distances[at] < cutoff {
      best.replace_first((distances[at], at), is_further)
      cutoff = furthest(best)
    }
  }

  positions = best.unordered().map(((_, at)) => at)
  positions.sorted()
}

fn is_further(a: (F64, Size), b: (F64, Size)) -> Bool { a > b }

fn furthest(best: Heap<(F64, Size)>) -> F64 {
  proved require best.size > 0

  best.unordered()[0].0
}

// Removes the row at `position` and returns it. The last row takes its place.
pub fn Pool.remove(edit self, position: Size) -> Size {
  proved require position < @rows.size
  claim never panics
  claim @rows.size == old @rows.size - 1
  claim every row: Size {
    (old @rows).count_of(row) == @rows.count_of(row) + Int(row == result)
  }

  for edit strip in @strips {
    match edit strip {
      :spread(values) | :width(values) => values.swap_remove(position)
      :tree(coded) => coded.counts[coded.codes.swap_remove(position)] -= 1
    }
  }

  @rows.swap_remove(position)
}

// The center has the mean of each column of numbers, and the commonest of each column's categories.
type Origin = center | row(Size)

spec fn Origin.is_among(self, row_count: Int) -> Bool {
  if self is :row(position) { position < row_count } else { row_count > 0 }
}

fn Pool.distances_from(self, origin: Origin) -> List<F64> {
  proved require origin.is_among(@rows.size)
  claim never panics
  claim result.size == @rows.size

  var distances = List.filled(@rows.size, 0.0)
  for strip in @strips {
    match strip {
      :spread(scores) => add_spreads(edit distances, scores, origin.number_in(scores))
      :width(fractions) => add_widths(edit distances, fractions, origin.number_in(fractions))
      :tree(coded) => coded.add_distances(edit distances, origin.category_in(coded))
    }
  }

  distances
}

fn Origin.number_in(self, values: [F64]) -> F64 {
  proved require @is_among(values.size)

  match self {
    :center => math.sum(values) / F64(values.size)
    :row(position) => values[position]
  }
}

fn Origin.category_in(self, strip: TreeStrip) -> Category {
  proved require @is_among(strip.codes.size) and strip.is_valid()

  strip.categories[
    match self {
      :center => strip.counts.find_max_by(count => count) else never
      :row(position) => strip.codes[position]
    }
  ]
}

simd fn add_spreads(edit distances: [F64], scores: [F64], origin: F64) {
  require scores.size == distances.size

  for at, score in scores { distances[at] += 0.5 * (score - origin) * (score - origin) }
}

simd fn add_widths(edit distances: [F64], fractions: [F64], origin: F64) {
  require fractions.size == distances.size

  for at, fraction in fractions { distances[at] += 2.0 * (fraction - origin).abs() }
}

fn TreeStrip.add_distances(self, edit distances: [F64], origin: Category) {
  require @codes.size == distances.size
  proved require @is_valid() and @categories.has(origin)

  breadths = @tree.breadths
  by_code = @categories.map(category => {
    2.0 * breadths[@tree.categories.join(origin, category)] - breadths[origin] - breadths[category]
  })

  for at, code in @codes { distances[at] += by_code[code] }
}
