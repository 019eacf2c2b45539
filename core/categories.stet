// A column of categories, and the ancestors that its groups share.

import ./hierarchy { Category, Hierarchy, covering_is_transitive }

pub data Categories { cells: List<Category>, hierarchy: Hierarchy }

// The top of the tree that a row's category is in, or none if there's no such row or category.
pub spec fn Categories.tree_of(self, row: Size) -> Category? {
  category = try @cells.get(row)
  if category < @hierarchy.size() { @hierarchy.top(category) } else { none }
}

// Returns the lowest category that covers those of all these rows, which have to be in one tree.
internal fn Categories.ancestor(self, rows: [Size]) -> Category {
  require not rows.is_empty()
  claim every row in rows { @hierarchy.covers(result, @cells[row]) }
  claim every other: Category {
    if every row in rows { @hierarchy.covers(other, @cells[row]) } {
      @hierarchy.covers(other, result)
    }
  }

  var ancestor = @cells[rows[0]]
  for at, row in rows {
    invariant every done in rows[..at] { @hierarchy.covers(ancestor, @cells[done]) }

    higher = @join(ancestor, @cells[row])
    prove every done in rows[..at] { @hierarchy.covers(higher, @cells[done]) } by {
      covering_is_transitive(@hierarchy, higher, ancestor, @cells[done])
    }

    ancestor = higher
  }

  ancestor
}

internal fn Categories.join(self, a: Category, b: Category) -> Category {
  @hierarchy.common_ancestor(a, b) else panic("only rows of one tree are brought together")
}
