// Checks the package's promises from outside, on nothing but the text that goes in and comes out.
// The checks use none of the package's own code.

import crowds { Blended, Field, Hierarchy }
import random
import ./helpers { squared_error, width }

const header: List<Text> = ["id", "age", "pay", "town"]
const id = 0
const age = 1
const pay = 2
const town = 3

const paths: List<List<Text>> = [
  ["leeds", "yorkshire", "england"],
  ["york", "yorkshire", "england"],
  ["yorkshire", "england"],
  ["dover", "kent", "england"],
  ["bath", "england"],
  ["lyon", "france"],
  ["nice", "france"],
]

type Town = leeds | york | yorkshire | dover | bath | lyon | nice
data Person { age: i8?, cents: i16?, town: Town? }

fn table_of(people: [Person]) -> List<List<Text>> {
  List.filled_by(people.size, at => {
    person = people[at]
    [
      " row {at}",
      person.age.map(years => "{years}") else "",
      person.cents.map(cents => (F64(cents) / 100.0).to_fixed(2)) else "",
      person.town.map(name => "{name.name}") else "",
    ]
  })
}

fn blend(rows: [List<Text>], min_size: Int) -> Blended {
  fields = [
    Field { column: "town", method: :ancestor(Hierarchy.of(paths)) },
    Field { column: "age", method: :range },
    Field { column: "pay", method: :average },
  ]

  crowds.blend(header, rows, fields, min_size)
}

fn number(cell: Str) -> F64 { cell.to_float() else panic("not a number: {cell}") }

fn bounds(range: Str) -> (F64, F64) {
  (low, high) = range.cut_text("..")
  (number(low), number(high else low))
}

fn lineage(name: Str) -> List<Text> { paths.first_where(path => path[0] == name) else ["{name}"] }

// Rows with the same kinship are the ones that could be blended with each other.
fn kinship(row: [Text]) -> (Bool, Bool, Text) {
  (row[age] == "", row[pay] == "", lineage(row[town]).last() else "")
}

fn check_promises(rows: [List<Text>], min_size: Int) {
  blended = blend(rows, min_size)

  kin = rows.group_by(row => kinship(row))
  indexes = List.filled_by(rows.size, at => Size(at))
  expect blended.withheld == indexes.filter(at => kin[kinship(rows[at])].size < min_size)
  expect blended.sources == indexes.filter(at => kin[kinship(rows[at])].size >= min_size)

  originals = blended.sources.map(source => rows[source])
  expect blended.rows.map(row => row[id]) == originals.map(row => row[id])

  for shared, members in indexes[..originals.size].group_by(at => copy blended.rows[at][1..]) {
    expect members.size >= min_size
    crowd = members.map(at => originals[at])
    check_range(shared[0], crowd.map(row => row[age]))
    check_average(shared[1], crowd.map(row => row[pay]))
    check_ancestor(shared[2], crowd.map(row => row[town]))
  }

  lost = [
    0.0,
    range_loss(changes(age, originals, blended.rows)),
    average_loss(changes(pay, originals, blended.rows)),
    category_loss(changes(town, originals, blended.rows)),
  ]

  for column, share in blended.distortions {
    expect 0.0 <= share <= 1.0
    expect (share - lost[column] / F64(max(originals.size, 1))).abs() < 1e-9
  }
}

fn check_range(shared: Str, cells: [Text]) {
  if shared == "" {
    expect cells.all(cell => cell == "")
    return
  }

  values = cells.map(cell => number(cell))
  (low, high) = bounds(shared)
  expect values.min() == low and values.max() == high
}

fn check_average(shared: Str, cells: [Text]) {
  if shared == "" {
    expect cells.all(cell => cell == "")
    return
  }

  expect (number(shared) - cells.sum(cell => number(cell)) / F64(cells.size)).abs() < 0.000_050_1
}

fn check_ancestor(shared: Str, cells: [Text]) {
  lowest = lineage(cells[0]).first_where(name => cells.all(cell => lineage(cell).has(name)))
  expect lowest == shared
}

data Change { was: Text, now: Text }

// Returns what became of each of a column's cells that isn't blank.
fn changes(column: Int, originals: [List<Text>], released: [List<Text>]) -> List<Change> {
  List
    .filled_by(originals.size, at => Change {
      was: originals[at][column],
      now: released[at][column],
    })
    .filter(change => change.was != "")
}

fn original_numbers(cells: [Change]) -> List<F64> { cells.map(cell => number(cell.was)) }

fn range_loss(cells: [Change]) -> F64 {
  span = width(original_numbers(cells))
  if span == 0.0 { return 0.0 }
  cells.sum(cell => (bounds(cell.now).1 - bounds(cell.now).0) / span)
}

// This is measured from each group's mean, before that's rounded.
fn average_loss(cells: [Change]) -> F64 {
  if cells.all(cell => cell.was == cells[0].was) { return 0.0 }
  variance = squared_error(original_numbers(cells)) / F64(cells.size)
  groups = cells.group_by(cell => cell.now).values()
  groups.sum(group => squared_error(original_numbers(group))) / variance
}

fn category_loss(cells: [Change]) -> F64 {
  used = Set.of(cells.map(cell => cell.was))
  if used.size < 2 { return 0.0 }
  gained = cells.sum(cell => {
    used.count(name => lineage(name).has(cell.now) and not lineage(name).has(cell.was))
  })

  F64(gained) / F64(used.size - 1)
}

type MinSize = Int where 1 <= it <= 4

test "the promises hold for any small table" (people: List<Person>, min_size: MinSize) {
  check_promises(table_of(people), min_size)
}

test "the promises hold for a table with many groups, many ties and a few blanks" {
  var rng = random.new(each(1, 2))
  people = List.filled_by(600, _ => Person {
    age: if rng.chance(0.02) { none } else { i8(rng.between(18, 30)) },
    cents: if rng.chance(0.02) { none } else { i16(rng.between(-3, 9).pow(3)) },
    town: if rng.chance(0.02) { none } else { rng.choice(Town.all) },
  })

  check_promises(table_of(people), each(2, 5, 40))
}

fn check_no_trace(rows: [List<Text>], min_size: Int) {
  blended = blend(rows, min_size)
  alone = blend(blended.sources.map(source => rows[source]), min_size)
  expect alone.rows == blended.rows and alone.distortions == blended.distortions
}

// The numbers differ in size and in places, so a withheld one often has the most of either.
test "withheld rows leave no trace in the released rows or the distortions" {
  var rng = random.new(each(0..100))
  rows: List<List<Text>> = List.filled_by(rng.between(5, 40), at => {
    numbers = List.filled_by(2, _ => {
      if rng.chance(0.15) { "" } else { "{rng.between(-99, 99)}e{rng.between(-30, 3)}" }
    })

    ["{at}", numbers[0], numbers[1], rng.choice(Town.all).map(name => "{name.name}") else ""]
  })

  check_no_trace(rows, each(2, 3, 5))
}

test "nor do they in any small table" (people: List<Person>, min_size: MinSize) {
  check_no_trace(table_of(people), min_size)
}

// Returns English rows that come in crowds of uneven sizes. Each is given twice: in its shortest
// spelling, and in any. Some of the numbers are too close for a float to tell apart.
fn crowded_rows(
  edit rng: random.Rng,
  crowd_count: Size,
  min_size: Size,
) -> List<(List<Text>, List<Text>)> {
  numbers: List<Text> = ["-3.5", "0.5", "1.5", "1.500000000000000000000000000001", "2.5", "99.25"]
  towns: List<Text> = ["leeds", "york", "yorkshire", "dover", "bath"]
  endings: List<Text> = ["", "0", "e0", " "]

  var rows = List<(List<Text>, List<Text>)>()
  for _ in 0..crowd_count {
    (years, pounds) = (numbers[rng.below(numbers.size)], numbers[rng.below(numbers.size)])
    place = towns[rng.below(towns.size)]
    for _ in 0..min_size + rng.below(2 * min_size) {
      ending = endings[rng.below(endings.size)]
      rows.push((["", years, pounds, place], ["", years + ending, pounds + ending, " " + place]))
    }
  }

  rng.shuffle(edit rows)
  rows
}

test "a table where nobody stands out keeps all its values, and has no distortion" {
  var rng = random.new(each(0..4))
  min_size = each(1, 2, 3, 7)
  rows = crowded_rows(edit rng, each(2, 9, 120), min_size)
  blended = blend(rows.map(row => row.1), min_size)
  expect blended.rows == rows.map(row => row.0) and blended.distortions == [0.0, 0.0, 0.0, 0.0]
}

// The far-off numbers make every loss among the English rows too small for the search to see.
test "rows that can be blended together and are all in crowds keep their values, beside any others" {
  var rng = random.new(each(0..4))
  min_size = each(2, 3, 7)
  rows = crowded_rows(edit rng, each(2, 9, 120), min_size)
  far = each("", "e300")
  others: List<List<Text>> = List.filled_by(20, at => ["", "{at}{far}", "-{at}{far}", "lyon"])
  expect blend(others + rows.map(row => row.1), min_size).rows[20..] == rows.map(row => row.0)
}
