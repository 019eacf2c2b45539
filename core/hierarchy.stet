// The tree that a column's categories rise through. There may be several trees, and categories in
// different ones have no common ancestor.

// A category's position in its Hierarchy.
pub type Category = Size

// Every Hierarchy has this category, for cells with nothing in them. It's a tree by itself.
pub const blank: Category = 0

pub type Hierarchy { nodes: List<Node>, by_name: Map<Text, Category> }
  // A parent comes before its children, so there's no cycle.
  claim every category, node in @nodes {
    if node.parent is some(parent) { parent < category }
  }

type Node { name: Text, parent: Category? }

pub type HierarchyProblem = blank_name(Int) | two_parents(Text) | cycle(Text)

HierarchyProblem is Shown {
  fn text(self) -> Text {
    match self {
      :blank_name(path) => "paths[{path}] has a blank name"
      :two_parents(name) => "the category \"{name}\" has two parents"
      :cycle(name) => "the category \"{name}\" is its own ancestor"
    }
  }
}

// Each path lists a category and then its ancestors, nearest first, as an address does:
// ["Leeds", "Yorkshire", "England"]. A path may stop early if another carries on from there, so a
// list of [child, parent] pairs works too. Names are trimmed.
pub fn Hierarchy.of(paths: [List<Text>]) -> Hierarchy fails HierarchyProblem {
  parents = parents_in(paths)
  var nodes: List<Node> = [Node { name: "", parent: none }]
  var by_name = Map<Text, Category>()
  by_name[""] = blank

  for start, _ in parents {
    invariant every _, category in by_name { category < nodes.size }

    for name in reverse unnumbered_line(start, parents, by_name) {
      parent = parents[name].map(parent_name => by_name[parent_name])
      by_name[name] = nodes.size
      nodes.push(Node { name, parent })
    }
  }

  Hierarchy { nodes, by_name }
}

// Returns every name in the paths, with its parent's name if it has one.
fn parents_in(paths: [List<Text>]) -> Map<Text, Text?> fails HierarchyProblem {
  var parents = Map<Text, Text?>()
  for index, path in paths {
    for level, untrimmed in path {
      name = untrimmed.trim()
      if name.is_empty() { fail :blank_name(index) }
      edit known = parents.get_or_insert(name, none)
      parent = path.get(level + 1)?.trim() else continue

      // Files with a fixed number of levels repeat a name to fill out a short branch.
      if parent == name { continue }
      if known is some(other) and other != parent { fail :two_parents(name) }
      known = parent
    }
  }

  parents
}

// Returns `start` and its ancestors, nearest first, stopping before any that has a number.
fn unnumbered_line(
  start: Str,
  parents: Map<Text, Text?>,
  numbered: Map<Text, Category>,
) -> List<Text> fails HierarchyProblem {
  var line = List<Text>(), name: Text = start
  while not numbered.has(name) {
    decreases parents.size - line.size

    if line.size >= parents.size { fail :cycle(name) }
    line.push(name)
    name = parents[name] else break
  }

  line
}

internal fn Hierarchy.size(self) -> Size { @nodes.size }

// Returns the category that a cell names.
internal fn Hierarchy.find(self, cell: Str) -> Category? { @by_name.get(cell.trim()) }

internal fn Hierarchy.name(self, category: Category) -> Str { @nodes[category].name }

internal fn Hierarchy.parent(self, category: Category) -> Category? { @nodes[category].parent }

// Returns the top of the tree that a category is in.
internal fn Hierarchy.root(self, category: Category) -> Category {
  var top = category
  while @parent(top) is some(parent) {
    decreases top

    top = parent
  }

  top
}

// Whether `ancestor` is the category itself, its parent, its parent's parent or so on.
pub spec fn Hierarchy.covers(self, ancestor: Int, category: Int) -> Bool {
  claim if result { ancestor <= category }
  decreases max(category, 0)

  ancestor == category
    or (@nodes.get(category) is some(node)
      and node.parent is some(parent)
      and @covers(ancestor, parent))
}

pub proof fn covering_is_transitive(hierarchy: Hierarchy, top: Int, middle: Int, bottom: Int) {
  claim if hierarchy.covers(top, middle) and hierarchy.covers(middle, bottom) {
    hierarchy.covers(top, bottom)
  }
}

// Returns the lowest category that covers both, or none if they're in different trees.
internal fn Hierarchy.common_ancestor(self, a: Category, b: Category) -> Category? {
  claim if result is some(found) { @covers(found, a) and @covers(found, b) }
  claim every other: Category {
    if @covers(other, a) and @covers(other, b) { result is some(found) and @covers(other, found) }
  }

  var left = a, right = b
  while left != right {
    invariant every other: Category {
      if @covers(other, left) { @covers(other, a) }
    }

    invariant every other: Category {
      if @covers(other, right) { @covers(other, b) }
    }

    invariant every other: Category {
      if @covers(other, a) and @covers(other, b) { @covers(other, left) and @covers(other, right) }
    }

    decreases left + right

    // The later of the two can't be the other's ancestor, so it has to rise.
    if left > right { left = try @parent(left) } else { right = try @parent(right) }
  }

  left
}
