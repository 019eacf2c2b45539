# The importing programs, for test/importer.sh and slow/release.sh. Each of those defines
# `check_program NAME`, which tests that NAME.stet prints exactly NAME.expected, and then runs this.

package=$PWD
work=$(mktemp -d)
trap 'rm -rf "$work"' EXIT

# Prints README.md's blocks of one language.
readme_block() { sed -n "/^\`\`\`$1\$/,/^\`\`\`\$/{/^\`\`\`/!p;}" "$package/README.md"; }

cd "$work"

readme_block stet > example.stet
readme_block text > example.expected
check_program example

# This one uses every name that the package offers, so all of the package is compiled for it.
cat > cases.stet <<'END'
import local/crowds { Blended, Cell, Field, Hierarchy, HierarchyProblem, Method, Problem }

fn show(blended: Blended) {
  for row in blended.rows { Console.print(row.join(",")) }
  Console.print("sources: {blended.sources}, withheld: {blended.withheld}")
  Console.print(blended.distortions.map(share => share.to_fixed(9)).join(" "))
}

fn by_age(rows: [List<Text>]) -> Blended fails Problem {
  crowds.blend(["age", "illness"], rows, [Field { column: "age", method: :range }], min_size: 2)
}

fn one_column(name: Text, cells: [Text], method: Method) -> Blended {
  rows: List<List<Text>> = cells.map(cell => List.filled(1, cell))
  crowds.blend([name], rows, [Field { column: name, method }], min_size: 2)
}

fn towns(paths: [List<Text>]) -> Method fails HierarchyProblem { :ancestor(Hierarchy.of(paths)) }

fn main() {
  show(by_age([["20", "flu"], ["60", "gout"], ["21", "cold"], ["62", "flu"]]))
  show(one_column("income", ["10", "12", "14", "1000"], :average))
  show(by_age([["20", "flu"], ["", "gout"], ["24", "cold"]]))
  show(one_column("town", ["Leeds", "York"], towns([["Leeds", "North"], ["York", "North"]])))

  _ = by_age([["20", "flu"], ["sixty", "gout"]]) catch problem {
    if problem is :not_a_number(Cell { row, column }) { Console.print("row {row}, {column}") }
    Console.print("{problem}")
  }

  _ = towns([["Leeds", "North"], ["Leeds", "South"]]) catch problem { Console.print("{problem}") }
}
END

cat > cases.expected <<'END'
20..21,flu
60..62,gout
20..21,cold
60..62,flu
sources: [0, 1, 2, 3], withheld: []
0.035714286 0.000000000
11
11
507
507
sources: [0, 1, 2, 3], withheld: []
0.663965820
20..24,flu
20..24,cold
sources: [0, 2], withheld: [1]
1.000000000 0.000000000
North
North
sources: [0, 1], withheld: []
1.000000000
row 1, age
"age" in rows[1] isn't a number of up to 5000 digits
the category "Leeds" has two parents
END

check_program cases
