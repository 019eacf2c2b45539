// Writes the blended rows. The rules about what's released are proved here, whatever the groups
// are.

import ./column { Column }
import ./groups { are_disjoint, has_one_seat, is_grouped }
import ./numbers { Places }

// `rows[i]` was made from the original row `sources[i]`, and `precisions` has an item for each
// column.
pub data Release {
  rows: List<List<Text>>,
  sources: List<Size>,
  withheld: List<Size>,
  precisions: List<Places>,
}

// Replaces each row's cells in the chosen columns with its group's, and withholds the rows that
// aren't in a group. `columns` has none for a column that wasn't chosen.
pub fn release(rows: [List<Text>], columns: [Column?], groups: [List<Size>]) -> Release {
  proved require every row in rows { row.size == columns.size }

  // A row that was counted twice would leave its group too small.
  proved require are_disjoint(groups)
  proved require every group in groups {
    can_share(group, columns) and every row in group { row < rows.size }
  }

  // A row's chosen cells are shared by at least as many rows as its group has.
  claim every row in result.rows {
    any group in groups {
      result.rows.count(other => agree(row, other, columns)) >= group.size
    }
  }

  claim result.sources.size == result.rows.size
  claim every at, source in result.sources {
    source < rows.size and keeps_other_cells(rows[source], result.rows[at], columns)
  }

  // A row's chosen cells are the ones that were worked out for a group that the row is in.
  claim every at, source in result.sources {
    any group in groups {
      group.has(source) and shows_group(result.rows[at], columns, result.precisions, group)
    }
  }

  claim result.keeps_together(groups, columns)

  // Averages are rounded by the rows that are released, and by no others.
  claim result.precisions.size == columns.size and every at, column in columns {
    if column is some(chosen) {
      chosen.is_precision_of(result.precisions[at], groups.flat_map(group => group))
    }
  }

  claim is_rising(result.sources) and is_rising(result.withheld)
  claim every row in result.withheld { row < rows.size }
  claim every row in 0..rows.size { result.sources.has(row) != result.withheld.has(row) }
  claim every row in 0..rows.size { result.withheld.has(row) == not is_grouped(row, groups) }

  labels = label_rows(rows.size, groups)
  released = groups.flat_map(group => group)
  precisions: List<Places> = columns.map(column => column?.precision(released) else 0)
  shared = groups.map(group => shared_cells(columns, precisions, group))

  var blended = List<List<Text>>(), sources = List<Size>(), withheld = List<Size>()
  for source, label in labels {
    invariant every group in 0..groups.size {
      blended.count(row => shows(row, shared[group])) >= labels[..source].count(l => l == group)
    }

    invariant sources.size == blended.size
    invariant every at, done in sources {
      done < source
        and labels[done] is some(group)
        and shows(blended[at], shared[group])
        and keeps_other_cells(rows[done], blended[at], columns)
    }

    invariant is_rising(sources) and is_rising(withheld)
    invariant every row in withheld { row < source }
    invariant every row in 0..source { sources.has(row) == (labels[row] is not none) }
    invariant every row in 0..source { withheld.has(row) == (labels[row] is none) }

    if label is some(group) {
      blended.push(overlay(rows[source], shared[group]))
      sources.push(source)
    } else {
      withheld.push(source)
    }
  }

  prove every at, row in blended {
    labels[sources[at]] is some(group)
      and blended.count(other => agree(row, other, columns)) >= groups[group].size
  } by {
    if labels[sources[at]] is some(group) {
      showing_rows_agree(blended, row, shared[group], columns)
    }
  }

  Release { rows: blended, sources, withheld, precisions }
}

// Returns the sources of each set of released rows that are the same in every chosen column.
pub fn Release.crowds(self, columns: [Column?]) -> List<List<Size>> {
  proved require @sources.size == @rows.size and every row in @rows { row.size == columns.size }
  claim every row in @rows {
    any crowd in result { crowd == @crowd_of(row, columns) }
  }

  claim every crowd in result {
    every source in crowd { @sources.has(source) }
  }

  var crowds = Map<List<Text>, List<Size>>()
  for at, row in @rows {
    invariant every _, crowd in crowds {
      every source in crowd { @sources.has(source) }
    }

    invariant every other in @rows {
      (crowds.get(chosen_cells(other, columns)) else []) == @crowd_before(at, other, columns)
    }

    invariant every done in @rows[..at] { crowds.has(chosen_cells(done, columns)) }

    prove every other in @rows {
      (chosen_cells(other, columns) == chosen_cells(row, columns)) == agree(other, row, columns)
    }

    crowds.get_or_insert(chosen_cells(row, columns), []).push(@sources[at])
  }

  crowds.values()
}

// The other cells are left blank.
fn chosen_cells(row: [Text], columns: [Column?]) -> List<Text> {
  proved require row.size == columns.size
  claim never panics
  claim result.size == row.size
  claim every at, column in columns {
    result[at] == if column is none { "" } else { row[at] }
  }

  List.filled_by(row.size, at => if columns[at] is none { "" } else { row[at] })
}

// The sources of the released rows that agree with this one.
pub spec fn Release.crowd_of(self, row: [Text], columns: [Column?]) -> [Size] {
  @crowd_before(@rows.size, row, columns)
}

pub spec fn Release.crowd_before(self, end: Int, row: [Text], columns: [Column?]) -> [Size] {
  decreases end

  if end <= 0 or end > @rows.size or end > @sources.size { return [] }
  earlier = @crowd_before(end - 1, row, columns)
  if agree(row, @rows[end - 1], columns) { earlier + [@sources[end - 1]] } else { earlier }
}

// Whether the rows of each group are released with the same values.
pub spec fn Release.keeps_together(self, groups: [List<Size>], columns: [Column?]) -> Bool {
  @sources.size == @rows.size and every group in groups {
    every a, first in @sources {
      every b, second in @sources {
        if group.has(first) and group.has(second) { agree(@rows[a], @rows[b], columns) }
      }
    }
  }
}

// Returns the index of each row's group.
fn label_rows(row_count: Size, groups: [List<Size>]) -> List<Size?> {
  proved require are_disjoint(groups)
  proved require every group in groups {
    every row in group { row < row_count }
  }

  claim result.size == row_count
  claim every index, group in groups { result.count(l => l == index) == group.size }
  claim every index, group in groups {
    every row in group { row < row_count and result[row] == index }
  }

  claim every row, label in result {
    if label is some(index) { index < groups.size and groups[index].has(row) }
  }

  var labels = List<Size?>.filled(row_count, none)
  for index, group in groups {
    for at, row in group {
      invariant every done in 0..index { labels.count(l => l == done) == groups[done].size }
      invariant labels.count(l => l == index) == at
      invariant every done in 0..index {
        every member in groups[done] { member < row_count and labels[member] == done }
      }

      invariant every member in group[..at] { member < row_count and labels[member] == index }
      invariant every member, label in labels {
        if label is some(done) { done <= index and groups[done].has(member) }
      }

      invariant every member, label in labels {
        if label == index { group[..at].has(member) }
      }

      proof has_one_seat(groups, index, at)
      labels[row] = index
    }
  }

  labels
}

fn shared_cells(columns: [Column?], precisions: [Places], group: [Size]) -> List<Text?> {
  proved require can_share(group, columns) and precisions.size == columns.size
  claim result.size == columns.size
  claim every at, column in columns { (result[at] is none) == (column is none) }
  claim every at, column in columns {
    if column is some(chosen) {
      result[at] is some(text) and chosen.is_shared_cell(text, group, precisions[at])
    }
  }

  List.filled_by(columns.size, at => columns[at]?.shared_cell(group, precisions[at]))
}

fn overlay(row: [Text], shared: [Text?]) -> List<Text> {
  require row.size == shared.size
  claim shows(result, shared)
  claim every at, cell in shared {
    if cell is none { result[at] == row[at] }
  }

  List.filled_by(row.size, at => shared[at] else row[at])
}

pub spec fn can_share(group: [Size], columns: [Column?]) -> Bool {
  not group.is_empty() and every column in columns {
    if column is some(chosen) { chosen.is_one_family(group) }
  }
}

// Whether two rows are the same in every chosen column.
pub spec fn agree(a: [Text], b: [Text], columns: [Column?]) -> Bool {
  every at, column in columns {
    if column is not none { a.get(at) == b.get(at) }
  }
}

pub spec fn keeps_other_cells(original: [Text], blended: [Text], columns: [Column?]) -> Bool {
  blended.size == original.size and every at, column in columns {
    if column is none { blended.get(at) == original.get(at) }
  }
}

// Whether each of a row's chosen cells is the one that a group shares.
pub spec fn shows_group(
  row: [Text],
  columns: [Column?],
  precisions: [Places],
  group: [Size],
) -> Bool {
  row.size == columns.size and precisions.size == columns.size and every at, column in columns {
    if column is some(chosen) { chosen.is_shared_cell(row[at], group, precisions[at]) }
  }
}

pub spec fn is_rising(rows: [Size]) -> Bool {
  every at in 1..rows.size { rows[at - 1] < rows[at] }
}

spec fn shows(row: [Text], shared: [Text?]) -> Bool {
  row.size == shared.size and every at, cell in shared {
    if cell is some(text) { row[at] == text }
  }
}

proof fn showing_rows_agree(rows: [List<Text>], row: [Text], shared: [Text?], columns: [Column?]) {
  require shows(row, shared), shared.size == columns.size
  require every at, column in columns { (shared[at] is none) == (column is none) }
  claim rows.count(other => agree(row, other, columns)) >= rows.count(other => shows(other, shared))
}
