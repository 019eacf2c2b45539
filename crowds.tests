import random
import ./core/axis { Axis }
import ./core/gather { gather }
import ./core/improve { improve }
import ./core/neighbors { neighboring_pairs }
import ./tests/helpers { rows_of }

const header: List<Text> = ["age", "town", "income", "illness"]

fn fields() -> List<Field> {
  towns = Hierarchy.of([
    ["Leeds", "Yorkshire", "England"],
    ["York", "Yorkshire", "England"],
    ["Dover", "Kent", "England"],
    ["Lyon", "France"],
  ])

  [
    Field { column: "income", method: :average },
    Field { column: "age", method: :range },
    Field { column: "town", method: :ancestor(towns) },
  ]
}

test "similar rows are blended, and each column's distortion is measured" {
  rows = rows_of(["20,Leeds,10,flu", "60,Dover,50,gout", "24,York,30,cold", "56,Dover,70,flu"])
  blended = blend(header, rows, fields(), 2)
  expect blended.rows == rows_of([
    "20..24,Yorkshire,20,flu",
    "56..60,Dover,60,gout",
    "20..24,Yorkshire,20,cold",
    "56..60,Dover,60,flu",
  ])

  expect blended.sources == [0, 1, 2, 3] and blended.withheld == []
  expect blended.distortions.map(share => share.to_fixed(6))
    == ["0.100000", "0.250000", "0.200000", "0.000000"]
}

test "exchanges mend what gathering alone gets wrong" {
  // Gathering pairs the remote first row with the second, which leaves the last two far apart.
  rows = rows_of(["0,0", "6,4", "10,2", "3,8"])
  both = ["x", "y"].map(name => Field { column: name, method: :range })
  columns = read_columns(["x", "y"], rows, with_no_stand_ins(both)).filter_map(column => column)
  axes = columns.map(column => Axis.of(column, [0, 1, 2, 3]))
  expect gather([0, 1, 2, 3], axes, 2).any(group => group.sorted() == [0, 1])

  expect blend(["x", "y"], rows, both, 2).rows
    == rows_of(["0..3,0..8", "6..10,2..4", "6..10,2..4", "0..3,0..8"])
}

test "a row is withheld if too few others share its tree or its blanks" {
  rows = rows_of([
    "20,Leeds,10,a",
    "21,Lyon,10,b",
    ",York,10,c",
    "22,Leeds,,d",
    "23,Dover,10,e",
    ",York,20,f",
  ])

  blended = blend(header, rows, fields(), 2)
  expect blended.withheld == [1, 3] and blended.sources == [0, 2, 4, 5]
  expect blended.rows
    == rows_of(["20..23,England,10,a", ",York,15,c", "20..23,England,10,e", ",York,15,f"])
}

test "a table that's smaller than one group is withheld whole" {
  rows = rows_of(["20,Leeds,10,a", "20,Leeds,10,b"])
  blended = blend(header, rows, fields(), each(3, Int.max_value()))
  expect blended.rows == [] and blended.withheld == [0, 1]
  expect blended.distortions == [0.0, 0.0, 0.0, 0.0]
}

test "an empty table blends to an empty one" {
  blended = blend(header, [], fields(), 3)
  expect blended.rows == [] and blended.withheld == []
}

test "groups of one lose nothing" {
  rows = rows_of(["20,Leeds,10.5,a", "60,Lyon,-3,b", "21,York,7,c"])
  blended = blend(header, rows, fields(), 1)
  expect blended.rows == rows and blended.distortions == [0.0, 0.0, 0.0, 0.0]
}

test "a minimum below one is refused" {
  expect blend(header, [], fields(), each(0, -1, Int.min_value())) fails :min_size_below_one
}

test "a message says where a bad cell is, and not what it holds" {
  _ = blend(header, rows_of(["20,Leeds,10,a", "20,Secret,10,b"]), fields(), 2) catch e {
    expect "{e}" == `"town" in rows[1] isn't in its hierarchy`
    return
  }

  expect false
}

test "nor does the message for a bad number or a row of the wrong width" {
  (line, message) = each(
    ("Secret,Leeds,10,a", `"age" in rows[0] isn't a number of up to 5000 digits`),
    ("20,Leeds,Secret", "rows[0] doesn't have one cell for each column of the header"),
  )

  _ = blend(header, rows_of([line]), fields(), 2) catch e {
    expect "{e}" == message
    return
  }

  expect false
}

// The proofs stop at two panics about floats, so this tries numbers that no float could hold.
table Extreme | cell: Str {
  blank       | ""
  zero        | "0"
  one         | "1"
  above_one   | "1.0000000000000000000000001"
  tiny        | "1e-5000"
  subnormal   | "5e-324"
  large       | "1.8e308"
  huge        | "9e5000"
  minus       | "-9e5000"
}

test "numbers of any size are blended, and their distortions are from 0 to 1" (
  cells: List<(Extreme, Extreme)>,
  extra: u8,
) {
  lines = cells.first_items(10).map(((age, income)) => "{age.cell},Leeds,{income.cell},flu")
  blended = blend(header, rows_of(lines.map(line => line[..])), fields(), 1 + Int(extra) % 3)
  expect blended.distortions.all(share => 0.0 <= share <= 1.0)
}

// Files often have such a number where a value is missing.
test "one far-off number doesn't keep the others from their closest companions" {
  far = each("9.99e37", "-9.99e37", "-9223372036854775808")
  (method, low, high) = each((Method.range, "20..21", "60..61"), (Method.average, "20.5", "60.5"))
  rows = rows_of([far, far, "20", "60", "21", "61"])
  blended = blend(["x"], rows, [Field { column: "x", method }], 2)
  expect blended.rows[2..] == rows_of([low, high, low, high])
}

fn by_pay_and_town(lines: [Str], min_size: Int) -> Blended {
  chosen = fields().filter(field => field.column != "age")
  blend(["income", "town"], rows_of(lines), chosen, min_size)
}

test "an average is rounded by its column's most precise released cell" {
  (third, average) = each(("2,Leeds", "1.67"), ("2.0,Leeds", "1.667"))
  blended = by_pay_and_town(["1,Leeds", "2,Leeds", third, "1.23456,Lyon"], 3)
  expect blended.rows == List.filled(3, [average, "Leeds"]) and blended.withheld == [3]
}

test "the most precise released cell may be in another group, or under another top" {
  blended = by_pay_and_town(["1,Leeds", "2,Leeds", "2,Leeds", "7,Lyon", "7,Lyon", "7.00,Lyon"], 3)
  expect blended.rows[0] == ["1.6667", "Leeds"]
}

test "a bad cell is refused, even in a row that would be withheld" {
  expect by_pay_and_town(["1,Leeds", "2,Leeds", "2,Leeds", "abc,Lyon"], 3) fails :not_a_number(
    Cell { row: 3, column: "income" }
  )
}

// Blends one column of ages, and returns what they became and their distortion.
fn blend_ages(ages: [Int], min_size: Int, method: Method = :range) -> (List<Text>, F64) {
  rows: List<List<Text>> = ages.map(age => ["{age}"])
  blended = blend(["age"], rows, [Field { column: "age", method }], min_size)
  (blended.rows.map(row => row[0]), blended.distortions[0])
}

test "rows that are all in crowds keep their values, however those are spelled" {
  chosen = fields().filter(field => field.column != "income")
  rows = rows_of(["20,Leeds", "20.0,Leeds", "2e1,Leeds", "60,York", "60,York", "60,York"])
  kept = rows_of(["20,Leeds", "20,Leeds", "20,Leeds", "60,York", "60,York", "60,York"])
  blended = blend(["age", "town"], rows, chosen, 2)
  expect blended.rows == kept and blended.distortions == [0.0, 0.0]

  expect blend(["age", "town"], rows + rows_of(["30,Lyon", "34,Lyon"]), chosen, 2).rows
    == kept + rows_of(["30..34,Lyon", "30..34,Lyon"])
}

test "crowds of uneven sizes keep their values, in any order" {
  var ages = List<Int>()
  for age in 18..=77 { ages.grow_by(5 + age % 4, age) }
  expect ages.size == 390

  seed = each(0..4)
  var rng = random.new(seed)
  if seed > 0 { rng.shuffle(edit ages) }
  expect blend_ages(ages, 5) == (ages.map(age => "{age}"), 0.0)
}

test "a row moves to a neighboring group if its own can spare it" {
  (ages, distortion) = blend_ages([20, 20, 20, 20, 60, 60, 60, 61], 3)
  expect ages == List<Text>.filled(4, "20") + List<Text>.filled(4, "60..61")
  expect (distortion - 1.0 / 82.0).abs() < 1e-15
}

test "a group is broken up if its rows are better off with its neighbors" {
  (method, low, high, share) =
    each((Method.range, "20..22", "60..62", 1.0 / 21.0), (Method.average, "21", "61", 1.0 / 601.0))

  (ages, distortion) = blend_ages([20, 21, 22, 60, 61, 62], 2, method)
  expect ages == [low, low, low, high, high, high] and (distortion - share).abs() < 1e-15
}

test "a crowd keeps a lone row company" {
  expect blend_ages([20, 20, 20, 21], 3).0 == List.filled(4, "20..21")
}

test "groups that can't be bettered stay as they were gathered" {
  expect blend_ages([20, 21, 60, 61], 2).0 == ["20..21", "20..21", "60..61", "60..61"]
}

// Moving rows before the exchanges are done would leave some of these tables worse off.
test "no table loses more than by gathering and exchanges alone" {
  var rng = random.new(each(0..40))
  min_size = each(2, 3, 5)
  rows: List<List<Text>> =
    List.filled_by(rng.between(10, 60), _ => ["{rng.below(100)}", "{rng.below(100)}"])
  both = [Field { column: "x", method: :range }, Field { column: "y", method: :average }]
  all = List.filled_by(rows.size, row => Size(row))
  axes = read_columns(["x", "y"], rows, with_no_stand_ins(both))
    .filter_map(column => column)
    .map(column => Axis.of(column, all))

  var groups = gather(all, axes, min_size)
  pairs = neighboring_pairs(groups, axes)
  improve(edit groups, pairs, axes)
  expect blend(["x", "y"], rows, both, min_size).distortions.sum()
    <= axes.sum(axis => axis.distortion(groups))
}
