// A column of categories, and the ancestors that its groups share.

import ./hierarchy { Category, Hierarchy, ancestors_share_a_top, covering_is_transitive }

// The copies of a column share its hierarchy, which may be much larger than the table.
pub data Categories { cells: List<Category>, hierarchy: Frozen<Hierarchy> }

// The top of the tree that a row's category is in, or none if there's no such row or category.
pub spec fn Categories.tree_of(self, row: Size) -> Category? {
  category = try @cells.get(row)
  if category < @hierarchy.size() { @hierarchy.top(category) } else { none }
}

pub spec fn Categories.are_in_one_tree(self, rows: [Size]) -> Bool {
  every a in rows {
    every b in rows { @tree_of(a) is not none and @tree_of(a) == @tree_of(b) }
  }
}

// Returns the lowest category that covers those of all these rows, which have to be in one tree.
internal fn Categories.ancestor(self, rows: [Size]) -> Category {
  require not rows.is_empty()
  proved require @are_in_one_tree(rows)
  claim @is_ancestor_of(result, rows) and result < @hierarchy.size()

  var ancestor = @cells[rows[0]]
  for at, row in rows {
    invariant every done in rows[..at] { @hierarchy.covers(ancestor, @cells[done]) }

    invariant @hierarchy.share_a_tree(ancestor, @cells[rows[0]])

    higher = @join(ancestor, @cells[row])
    prove every done in rows[..at] { @hierarchy.covers(higher, @cells[done]) } by {
      covering_is_transitive(@hierarchy, higher, ancestor, @cells[done])
    }

    ancestor = higher
  }

  ancestor
}

internal fn Categories.join(self, a: Category, b: Category) -> Category {
  proved require @hierarchy.share_a_tree(a, b)
  claim @hierarchy.share_a_tree(result, a)

  ancestor = @hierarchy.common_ancestor(a, b) else never
  proof ancestors_share_a_top(@hierarchy, ancestor, a)
  ancestor
}

// Whether a category is the lowest that covers those of all these rows.
pub spec fn Categories.is_ancestor_of(self, ancestor: Category, rows: [Size]) -> Bool {
  @covers_all(ancestor, rows) and every other: Category {
    if @covers_all(other, rows) { @hierarchy.covers(other, ancestor) }
  }
}

spec fn Categories.covers_all(self, ancestor: Category, rows: [Size]) -> Bool {
  every row in rows {
    row < @cells.size and @hierarchy.covers(ancestor, @cells[row])
  }
}
