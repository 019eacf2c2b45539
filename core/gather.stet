// Forms the first groups. Working from the outside in keeps the outliers from being left to the
// end, when their only companions would be each other.

import ./axis { Axis, can_mix }
import ./groups { times_grouped }
import ./pool { Pool }

// Repeatedly groups the most remote row, which is the furthest from the center of those that are
// left, with its closest companions. The last group takes all the rest, since they can't make two.
pub fn gather(rows: [Size], axes: [Axis], min_size: Int) -> List<List<Size>> {
  require 1 <= min_size <= rows.size
  proved require can_mix(rows, axes)
  claim never panics
  claim every group in result { min_size <= group.size < 2 * min_size }
  claim every row: Size { times_grouped(row, result) == rows.count_of(row) }

  var pool = Pool.of(rows, axes), groups = List<List<Size>>()
  while pool.rows.size >= 2 * min_size {
    decreases pool.rows.size

    var group = List<Size>()

    // Going backward, a removal never moves a row that's still to be removed.
    positions = pool.closest(pool.most_remote(), min_size)
    for at, position in reverse positions {
      // The next position is still in the pool.
      invariant at == 0 or positions[at - 1] < pool.rows.size

      // A row is always in exactly one place.
      invariant every row: Size {
        rows.count_of(row)
          == pool.rows.count_of(row) + group.count_of(row) + times_grouped(row, groups)
      }

      group.push(pool.remove(position))
    }

    groups.push(group)
  }

  groups.push(pool.rows)
  groups
}
