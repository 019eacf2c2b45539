import tasks

fn places() -> Hierarchy {
  Hierarchy.of([
    ["Leeds", "Yorkshire", "England"],
    ["York", "Yorkshire", "England"],
    ["Dover", "Kent", "England"],
    ["Lyon", "France"],
  ])
}

fn Hierarchy.category(self, name: Str) -> Category { @find(name) else panic("no {name}") }

fn Hierarchy.meeting(self, a: Str, b: Str) -> Text? {
  @name(try @common_ancestor(@category(a), @category(b)))
}

test "two categories rise no higher than they have to" {
  expect places().meeting("Leeds", "Leeds") == "Leeds"
  expect places().meeting("Leeds", "York") == "Yorkshire"
  expect places().meeting("Dover", "York") == "England"
  expect places().meeting("Yorkshire", "York") == "Yorkshire"
}

test "categories in different trees have no common ancestor" {
  tree = places()
  expect tree.meeting("Leeds", "Lyon") is none
  expect tree.name(tree.root(tree.category("Leeds"))) == "England"
  expect tree.name(tree.root(tree.category("France"))) == "France"
}

test "a blank cell is a tree by itself" {
  expect places().meeting("", " ") == ""
  expect places().meeting("", "England") is none
  expect Hierarchy.of([]).find("") == blank
}

test "names are trimmed, and otherwise have to match exactly" {
  tree = Hierarchy.of([["Leeds ", " Yorkshire"], ["York", "Yorkshire"]])
  expect tree.meeting(" Leeds", "York") == "Yorkshire"
  expect tree.find("leeds") is none
}

test "pairs in any order make the same tree as whole paths" {
  tree = Hierarchy.of([["Leeds", "Yorkshire"], ["Kent", "England"], ["Yorkshire", "England"]])
  expect tree.meeting("Leeds", "Kent") == "England"
}

test "a name that's repeated to fill out a path is one category" {
  tree = Hierarchy.of([["London", "London", "England"], ["Leeds", "Yorkshire", "England"]])
  expect tree.meeting("London", "Leeds") == "England"
}

test "paths that aren't a tree are refused" {
  expect Hierarchy.of([["Perth", "Scotland"], ["Perth", "Australia"]]) fails :two_parents("Perth")
  expect Hierarchy.of([["a", "b"], ["c", " "]]) fails :blank_name(1)
  expect Hierarchy.of([["a", "b", "a"]]) fails :cycle("a")

  // The one that's named is in the cycle, and not just below it.
  expect Hierarchy.of([["leaf", "a", "b", "c", "a"]]) fails :cycle("a")
}

test "a hierarchy may be of any depth, and is refused if its top is put under its bottom" {
  names = List.filled_by(each(7, 1000), level => "{level}")
  top = names[names.size - 1]
  expect Hierarchy.of([names]).meeting("0", top) == top
  expect Hierarchy.of([names, [top, "0"]]) fails :cycle("0")
}

type Letter = a | b | c | d | e

test "each name in an accepted path has the next as its parent" (letters: List<List<Letter>>) {
  paths = letters.map(path => path.map(letter => "{letter.name}"))
  tree = Hierarchy.of(paths) catch _ { return }
  for path in paths {
    for level in 1..path.size {
      if path[level - 1] == path[level] { continue }
      expect tree.parent(tree.category(path[level - 1])) == tree.category(path[level])
    }
  }
}

// Whether no letter has two parents, and none is its own ancestor.
fn is_forest(paths: [List<Letter>]) -> Bool {
  var parents = Map<Letter, Letter>()
  for path in paths {
    for level in 1..path.size {
      (child, parent) = (path[level - 1], path[level])
      if child != parent and parents.get_or_insert(child, parent) != parent { return false }
    }
  }

  // With no cycle, five steps up from any of five letters go past a top.
  var rising = copy Letter.all[..]
  for _ in 0..5 { rising = rising.filter_map(letter => parents.get(letter)) }
  rising.is_empty()
}

test "paths are accepted exactly when they make trees" (letters: List<List<Letter>>, count: u8) {
  short = letters.first_items(5).map(path => copy path.first_items(2 + Int(count) % 3))
  paths = short.map(path => path.map(letter => "{letter.name}"))
  if is_forest(short) {
    expect Hierarchy.of(paths) succeeds
  } else {
    expect Hierarchy.of(paths) fails :two_parents(_) | :cycle(_)
  }
}

test "a cycle among many other names is refused without filling the memory" {
  (a, b) = ("a".repeat(20_000), "b".repeat(20_000))
  var paths: List<List<Text>> = [[a, b, a]]
  for at in 0..20_000 { paths.push(["{at}"]) }

  // The paths hold about 150 KB of text.
  sensitives = tasks.Limits { memory: 32 << 20 }
  expect tasks.isolated(sensitives, f: () => Hierarchy.of(paths)) fails HierarchyProblem.cycle(_)
}
