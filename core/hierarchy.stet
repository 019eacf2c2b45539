// The tree that a column's categories rise through. There may be several trees, and categories in
// different ones have no common ancestor.

part proofs/hierarchy

// A category's position in its Hierarchy.
pub type Category = Size

// Every Hierarchy has this category, for cells with nothing in them. It's a tree by itself.
pub const blank: Category = 0

pub type Hierarchy { nodes: List<Node>, by_name: Map<Text, Category> }
  // A parent comes before its children, so there's no cycle. Nothing is under the blank.
  claim every category, node in @nodes {
    if node.parent is some(parent) { blank < parent < category }
  }

  // Each category has a name of its own, which finds it.
  claim every category, node in @nodes { @by_name.get(node.name) == category }
  claim every name, category in @by_name {
    category < @nodes.size and @nodes[category].name == name
  }
  claim @by_name.get("") == blank

type Node { name: Text, parent: Category? }

pub type HierarchyProblem = blank_name(Int) | two_parents(Text) | cycle(Text)

HierarchyProblem is Shown {
  fn text(self) -> Text {
    match self {
      :blank_name(path) => "paths[{path}] has a blank name"
      :two_parents(name) => "the category \"{name}\" has two parents"
      :cycle(name) => "the category \"{name}\" is its own ancestor"
    }
  }
}

// Each path lists a category and then its ancestors, nearest first, as an address does:
// ["Leeds", "Yorkshire", "England"]. A path may stop early if another carries on from there, so a
// list of [child, parent] pairs works too. Names are trimmed.
pub fn Hierarchy.of(paths: [List<Text>]) -> Hierarchy fails HierarchyProblem {
  // It has the paths' names and links, and no others.
  claim if succeeds {
    every name: Text { result.has(name) == (name == "" or is_named(paths, name)) }
  }

  claim if succeeds {
    every child: Text, parent: Text {
      result.has_link(child, parent) == is_linked(paths, child, parent)
    }
  }

  claim terminates

  parents = parents_in(paths)
  var nodes: List<Node> = [Node { name: "", parent: none }]
  var by_name = Map<Text, Category>()
  by_name[""] = blank

  for start, _ in parents {
    invariant is_numbering(nodes, by_name, parents)
    invariant every name, _ in parents { _rest.has(name) or by_name.has(name) }

    spec numbered = by_name
    line = unnumbered_line(start, parents, by_name)
    for at, name in reverse line {
      invariant is_numbering(nodes, by_name, parents)
      invariant every other: Text {
        by_name.has(other) == (numbered.has(other) or line[at..].has(other))
      }

      parent = parents[name].map(parent_name => by_name[parent_name])
      by_name[name] = nodes.size
      nodes.push(Node { name, parent })
    }
  }

  Hierarchy { nodes, by_name }
}

// Returns every name in the paths, with its parent's name if it has one.
fn parents_in(paths: [List<Text>]) -> Map<Text, Text?> fails HierarchyProblem {
  claim if succeeds { not result.has("") and has_links_of(paths, result) }
  claim if succeeds {
    every _, parent in result {
      if parent is some(name) { result.has(name) }
    }
  }

  var parents = Map<Text, Text?>()
  for index, path in paths {
    invariant not parents.has("") and has_links_of(paths[..index], parents)

    for level, untrimmed in path {
      invariant not parents.has("")
      invariant every name: Text {
        parents.has(name)
          == (is_named(paths[..index], name) or any done in 0..level { path[done].trim() == name })
      }

      invariant every child: Text, parent: Text {
        (parents.get(child) is some(some(found)) and found == parent)
          == (is_linked(paths[..index], child, parent)
            or any done in 0..level { links_at(path, done, child, parent) })
      }

      name = untrimmed.trim()
      if name.is_empty() { fail :blank_name(index) }
      edit known = parents.get_or_insert(name, none)
      parent = path.get(level + 1)?.trim() else continue

      // Files with a fixed number of levels repeat a name to fill out a short branch.
      if parent == name { continue }
      if known is some(other) and other != parent { fail :two_parents(name) }
      known = parent
    }
  }

  parents
}

// Returns `start` and its ancestors, nearest first, stopping before any that has a number.
fn unnumbered_line(
  start: Str,
  parents: Map<Text, Text?>,
  numbered: Map<Text, Category>,
) -> List<Text> fails HierarchyProblem {
  proved require parents.has(start) and every _, parent in parents {
    if parent is some(name) { parents.has(name) }
  }

  claim if succeeds { is_line(result, parents, numbered) }
  claim if succeeds {
    if result.is_empty() { numbered.has(start) } else { result[0] == start }
  }

  var line = List<Text>(), seen = Set<Text>(), name: Text = start
  while not numbered.has(name) {
    // No name is copied twice, so the line is never larger than the paths.
    invariant line.all_distinct(done => done)
    invariant every done in line {
      seen.has(done) and parents.has(done) and not numbered.has(done)
    }

    invariant every at in 1..line.size { parents[line[at - 1]] == line[at] }
    invariant if line.last() is some(last) {
      line[0] == start and parents[last] == name
    } else {
      name == start
    }

    decreases parents.keys().count(other => not seen.has(other))

    if not seen.add(name) { fail :cycle(name) }
    line.push(name)
    name = parents[name] else break
  }

  line
}

pub spec fn is_named(paths: [List<Text>], name: Str) -> Bool {
  any path in paths {
    any untrimmed in path { untrimmed.trim() == name }
  }
}

// Whether some path has `parent` just after `child`.
pub spec fn is_linked(paths: [List<Text>], child: Str, parent: Str) -> Bool {
  any path in paths {
    any level in 0..path.size { links_at(path, level, child, parent) }
  }
}

spec fn links_at(path: [Text], level: Int, child: Str, parent: Str) -> Bool {
  0 <= level < path.size - 1
    and path[level].trim() == child
    and path[level + 1].trim() == parent
    and child != parent
}

pub spec fn Hierarchy.has(self, name: Str) -> Bool { @by_name.has(name) }

pub spec fn Hierarchy.is_called(self, category: Category, name: Str) -> Bool {
  category < @nodes.size and @nodes[category].name == name
}

pub spec fn Hierarchy.has_link(self, child: Str, parent: Str) -> Bool {
  @by_name.get(child) is some(category)
    and @nodes[category].parent is some(above)
    and @nodes[above].name == parent
}

internal fn Hierarchy.size(self) -> Size { @nodes.size }

// Returns the category that a cell names.
internal fn Hierarchy.find(self, cell: Str) -> Category? {
  claim (result is not none) == @has(cell.trim())
  claim if result is some(category) { @is_called(category, cell.trim()) }

  @by_name.get(cell.trim())
}

internal fn Hierarchy.name(self, category: Category) -> Str {
  proved require category < @size()

  @nodes[category].name
}

internal fn Hierarchy.parent(self, category: Category) -> Category? {
  proved require category < @size()

  @nodes[category].parent
}

// Returns the top of the tree that a category is in.
internal fn Hierarchy.root(self, category: Category) -> Category {
  proved require category < @size()
  claim result == @top(category)

  var top = category
  while @parent(top) is some(parent) {
    decreases top

    top = parent
  }

  top
}

pub spec fn Hierarchy.top(self, category: Category) -> Category {
  claim @covers(result, category)
  decreases category

  if @nodes.get(category) is some(node) and node.parent is some(parent) {
    @top(parent)
  } else {
    category
  }
}

pub spec fn Hierarchy.share_a_tree(self, a: Category, b: Category) -> Bool {
  a < @nodes.size and b < @nodes.size and @top(a) == @top(b)
}

// Whether `ancestor` names the category that's called `name`, or one above it.
pub spec fn Hierarchy.is_within(self, name: Str, ancestor: Str) -> Bool {
  @by_name.get(name) is some(category)
    and @by_name.get(ancestor) is some(above)
    and @covers(above, category)
}

// Whether two names are of categories that one category covers.
pub spec fn Hierarchy.are_related(self, a: Str, b: Str) -> Bool {
  @by_name.get(a) is some(first)
    and @by_name.get(b) is some(second)
    and any ancestor: Category { @covers(ancestor, first) and @covers(ancestor, second) }
}

// Whether `ancestor` is the category itself, its parent, its parent's parent or so on.
pub spec fn Hierarchy.covers(self, ancestor: Int, category: Int) -> Bool {
  claim if result { ancestor <= category }
  decreases max(category, 0)

  ancestor == category
    or (@nodes.get(category) is some(node)
      and node.parent is some(parent)
      and @covers(ancestor, parent))
}

pub proof fn covering_is_transitive(hierarchy: Hierarchy, top: Int, middle: Int, bottom: Int) {
  claim if hierarchy.covers(top, middle) and hierarchy.covers(middle, bottom) {
    hierarchy.covers(top, bottom)
  }
}

// Returns the lowest category that covers both, or none if they're in different trees.
internal fn Hierarchy.common_ancestor(self, a: Category, b: Category) -> Category? {
  proved require a < @size() and b < @size()
  claim if result is some(found) { @covers(found, a) and @covers(found, b) }
  claim every other: Category {
    if @covers(other, a) and @covers(other, b) { result is some(found) and @covers(other, found) }
  }

  var left = a, right = b
  while left != right {
    invariant every other: Category {
      if @covers(other, left) { @covers(other, a) }
    }

    invariant every other: Category {
      if @covers(other, right) { @covers(other, b) }
    }

    invariant every other: Category {
      if @covers(other, a) and @covers(other, b) { @covers(other, left) and @covers(other, right) }
    }

    decreases left + right

    // The later of the two can't be the other's ancestor, so it has to rise.
    if left > right { left = try @parent(left) } else { right = try @parent(right) }
  }

  left
}
