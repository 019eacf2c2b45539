// Steps for the proofs about hierarchies.

part of hierarchy

// Whether `parents` has the paths' names and links, and no others.
spec fn has_links_of(paths: [List<Text>], parents: Map<Text, Text?>) -> Bool {
  (every name: Text { parents.has(name) == is_named(paths, name) })
    and every child: Text, parent: Text {
      (parents.get(child) is some(some(found)) and found == parent)
        == is_linked(paths, child, parent)
    }
}

// Whether the nodes so far have their own names, and the parents that `parents` gives them.
spec fn is_numbering(
  nodes: [Node],
  by_name: Map<Text, Category>,
  parents: Map<Text, Text?>,
) -> Bool {
  by_name.get("") == blank
    and (every name, category in by_name { category < nodes.size and nodes[category].name == name })
    and (every category, node in nodes { by_name.get(node.name) == category })
    and (every category, node in nodes { category == blank or parents.has(node.name) })
    and every category, node in nodes {
      if node.parent is some(parent) {
        blank < parent < category
          and parents.get(node.name) is some(some(name))
          and name == nodes[parent].name
      } else {
        parents.get(node.name) is not some(some(_))
      }
    }
}

// Whether each name is the parent of the one before, up to a top or a name that has a number.
spec fn is_line(line: [Text], parents: Map<Text, Text?>, numbered: Map<Text, Category>) -> Bool {
  line.all_distinct(name => name)
    and (every name in line { parents.has(name) and not numbered.has(name) })
    and (every at in 1..line.size { parents[line[at - 1]] == line[at] })
    and if line.last() is some(last) and parents[last] is some(parent) { numbered.has(parent) }
}

pub proof fn ancestors_share_a_top(hierarchy: Hierarchy, ancestor: Category, category: Category) {
  claim if hierarchy.covers(ancestor, category) {
    hierarchy.top(ancestor) == hierarchy.top(category)
  }
}

pub proof fn relatives_share_a_top(
  hierarchy: Hierarchy,
  a: Category,
  a_name: Str,
  b: Category,
  b_name: Str,
) {
  require hierarchy.is_called(a, a_name), hierarchy.is_called(b, b_name)
  claim hierarchy.are_related(a_name, b_name) == (hierarchy.top(a) == hierarchy.top(b))

  // A common ancestor has the same top as each of them.
  prove every ancestor: Category {
    if hierarchy.covers(ancestor, a) and hierarchy.covers(ancestor, b) {
      hierarchy.top(a) == hierarchy.top(b)
    }
  } by {
    ancestors_share_a_top(hierarchy, ancestor, a)
    ancestors_share_a_top(hierarchy, ancestor, b)  // The same goes for the other.
  }
}
