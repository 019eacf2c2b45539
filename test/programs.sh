# The importing programs, for test/importer.sh and slow/release.sh. Each of those defines
# `check_program NAME`, which tests that NAME.stet prints exactly NAME.expected, and then runs this.

package=$PWD
work=$(mktemp -d)
trap 'rm -rf "$work"' EXIT

# Prints one of README.md's blocks, by its language and its number among those.
readme_block() {
  awk -v start="\`\`\`$1" -v wanted="$2" '
    /^```/ { is_shown = ($0 == start && ++seen == wanted); next }
    is_shown' "$package/README.md"
}

cd "$work"

readme_block stet 1 > example.stet
readme_block text 1 > example.expected
check_program example

readme_block stet 2 > stand_ins.stet
readme_block text 2 > stand_ins.expected
check_program stand_ins

readme_block stet 3 > limits.stet
readme_block text 3 > limits.expected
check_program limits

# This one uses every name that the package offers, so all of the package is compiled for it.
cat > cases.stet <<'END'
import local/crowds {
  Blended, Cell, Field, FieldWithStandIns, Hierarchy, HierarchyProblem, Limit, LimitProblem,
  Limited, Method, Problem,
}

// A new field of Blended or a new case of Problem would break these two, as it would any caller's.
fn show(blended: Blended) {
  Blended { rows, sources, withheld, distortions } = blended
  for row in rows { Console.print(row.join(",")) }
  Console.print("sources: {sources}, withheld: {withheld}")
  Console.print(distortions.map(share => share.to_fixed(9)).join(" "))
}

fn place(problem: Problem) -> Text {
  match problem {
    :min_size_below_one | :no_fields => "the arguments"
    :missing_column(name) | :ambiguous_column(name) | :repeated_field(name) => name
    :wrong_width(row) => "row {row}"
    :not_a_number(Cell { row, column }) | :unknown_category(Cell { row, column }) =>
      "row {row}, {column}"
  }
}

// So would a new field of Field, even with a default, or a new case of Method.
fn describe(field: Field) -> Text {
  Field { column, method } = field
  match method {
    :average | :range => "{column} has numbers"
    :ancestor(_) => "{column} has categories"
  }
}

fn with_limit(percent: Int) -> Limited fails Problem | LimitProblem {
  rows: List<List<Text>> = [["20", "flu"], ["20", "flu"], ["60", ""], ["60", ""]]
  fields = [Field { column: "age", method: :range }]
  limits = [Limit { column: "illness", percent }]
  crowds.blend_with_limits(["age", "illness"], rows, fields, 2, limits)
}

fn by_age(rows: [List<Text>]) -> Blended fails Problem {
  crowds.blend(["age", "illness"], rows, [Field { column: "age", method: :range }], min_size: 2)
}

fn one_column(name: Text, cells: [Text], method: Method) -> Blended {
  rows: List<List<Text>> = cells.map(cell => List.filled(1, cell))
  crowds.blend([name], rows, [Field { column: name, method }], min_size: 2)
}

fn towns(paths: [List<Text>]) -> Method fails HierarchyProblem { :ancestor(Hierarchy.of(paths)) }

fn main() {
  show(by_age([["20", "flu"], ["60", "gout"], ["21", "cold"], ["62", "flu"]]))
  show(one_column("income", ["10", "12", "14", "1000"], :average))
  show(by_age([["20", "flu"], ["", "gout"], ["24", "cold"]]))
  show(one_column("town", ["Leeds", "York"], towns([["Leeds", "North"], ["York", "North"]])))

  _ = by_age([["20", "flu"], ["sixty", "gout"]]) catch problem {
    Console.print(place(problem))
    Console.print("{problem}")
  }

  _ = towns([["Leeds", "North"], ["Leeds", "South"]]) catch problem { Console.print("{problem}") }

  show(with_limit(50).blended)
  _ = with_limit(0) catch LimitProblem(problem) { Console.print("{problem}") }
  Console.print(describe(Field { column: "age", method: :range }))

  age = FieldWithStandIns { column: "age", method: :range, stand_ins: ["NA"] }
  show(crowds.blend_with_stand_ins(["age"], [["NA"], ["20"], [" NA"]], [age], 2).blended)
}
END

cat > cases.expected <<'END'
20..21,flu
60..62,gout
20..21,cold
60..62,flu
sources: [0, 1, 2, 3], withheld: []
0.035714286 0.000000000
11
11
507
507
sources: [0, 1, 2, 3], withheld: []
0.663965820
20..24,flu
20..24,cold
sources: [0, 2], withheld: [1]
1.000000000 0.000000000
North
North
sources: [0, 1], withheld: []
1.000000000
row 1, age
"age" in rows[1] isn't a number of up to 5000 digits
the category "Leeds" has two parents
20..60,flu
20..60,flu
20..60,
20..60,
sources: [0, 1, 2, 3], withheld: []
1.000000000 0.000000000
the limit on "illness" isn't a percentage from 1 to 100
age has numbers
NA
NA
sources: [0, 2], withheld: [1]
0.000000000
END

check_program cases
