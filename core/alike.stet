// Finds the rows that need no blending. This compares exact values, since a search by floats could
// miss a difference, or leave one that's too small to be worth mending.

import ./column { Column, Value }
import ./groups { times_grouped }

// A row's value in each chosen column.
pub type Values = List<Value>

pub fn row_values(row_count: Size, columns: [Column]) -> List<Values> {
  proved require every row in 0..row_count {
    every column in columns { column.family_of(row) is not none }
  }

  claim result.size == row_count

  List.filled_by(row_count, row => columns.map(column => column.value(row)))
}

// Puts a cohort's equal rows together, or returns none if that would leave a group too small.
pub fn existing_crowds(cohort: [Size], values: [Values], min_size: Int) -> List<List<Size>>? {
  proved require every row in cohort { row < values.size }
  claim (result is not none) == are_all_in_crowds(cohort, values, min_size)
  claim if result is some(crowds) {
    (every crowd in crowds { crowd.size >= min_size and are_alike(crowd, values) })
      and every row: Size { times_grouped(row, crowds) == cohort.count_of(row) }
  }

  crowds = rows_by_values(cohort, values)
  if crowds.any((_, crowd) => crowd.size < min_size) { return none }
  crowds.values()
}

pub fn rows_by_values(rows: [Size], values: [Values]) -> Map<Values, List<Size>> {
  proved require every row in rows { row < values.size }
  claim never panics
  claim every key, set in result {
    set.size == rows.count(other => values.get(other) == key)
      and set.size > 0
      and every member in set { rows.has(member) and values.get(member) == key }
  }

  claim every row: Size { times_grouped(row, result.values()) == rows.count_of(row) }
  claim every row in rows { result.has(values[row]) }

  var sets = Map<Values, List<Size>>()
  for at, row in rows {
    invariant every key, set in sets {
      set.size == rows[..at].count(other => values.get(other) == key)
    }

    invariant every key, set in sets {
      set.size > 0 and every member in set { rows.has(member) and values.get(member) == key }
    }

    invariant every member: Size {
      times_grouped(member, sets.values()) == rows[..at].count_of(member)
    }

    invariant every done in rows[..at] { sets.has(values[done]) }

    sets.get_or_insert(values[row], []).push(row)
  }

  sets
}

// Whether each row has the same values as at least `min_size` of these rows, counting itself.
pub spec fn are_all_in_crowds(rows: [Size], values: [Values], min_size: Int) -> Bool {
  every row in rows {
    values.get(row) is some(key) and rows.count(other => values.get(other) == key) >= min_size
  }
}

pub spec fn are_alike(rows: [Size], values: [Values]) -> Bool {
  every a in rows {
    every b in rows { values.get(a) == values.get(b) }
  }
}
