// Checks the promises about stand-ins from outside, on drawn tables. The model does by hand what
// the table's keeper had to do before there were stand-ins.

import crowds { Field, FieldWithStandIns, Hierarchy, Limit, Limited, Method }
import random

const header: List<Text> = ["age", "pay", "town", "illness"]

const paths: List<List<Text>> = [
  ["leeds", "yorkshire", "england"],
  ["york", "yorkshire"],
  ["dover", "england"],
  ["unknown", "england"],
  ["lyon", "france"],
]

// No real values blend into any of these, since rule 12 of NOTES.md has an exception for that.
const lists: List<List<Text>> = [
  ["999", "", " NA", "999.0"],
  ["refused", "-1.000", "NA "],
  [" ", "unknown", "999"],
]

// Each is a stand-in in its own column. Some are real values in another.
const missing_cells: List<List<Text>> = [
  ["999", "9.99e2", "NA", " NA ", ""],
  ["refused", "-1", "-1.000000", "NA", ""],
  ["unknown", " unknown", "999", ""],
]

type Row = List<Text>

data Trial { rows: List<Row>, lists: List<List<Text>>, min_size: Int, limits: List<Limit> }

fn Trial.draw(seed: Int) -> Trial {
  var rng = random.new(seed)
  (missing, values) = (0.4 * rng.float(), 2 + rng.below(30))
  rows = List.filled_by(rng.below(120), _ => {
    var row: Row = [
      "{rng.below(values) - 1}",
      "{999 + rng.below(values)}",
      draw_town(edit rng),
      if rng.chance(0.35) { "flu" } else { "" },
    ]

    for at, cells in missing_cells {
      if rng.chance(missing) { row[at] = cells[rng.below(cells.size)] }
    }

    row
  })

  limits = List.filled(rng.below(2), Limit { column: "illness", percent: 50 })
  Trial { rows, lists, min_size: 1 + rng.below(4), limits }
}

fn draw_town(edit rng: random.Rng) -> Text {
  towns: List<Text> = ["leeds", "york", "yorkshire", "dover", "dover", "lyon"]
  towns[rng.below(towns.size)]
}

fn methods() -> List<Method> { [:range, :average, :ancestor(Hierarchy.of(paths))] }

fn Trial.blend(self) -> Limited {
  fields = List.filled_by(3, at => FieldWithStandIns {
    column: header[at],
    method: methods()[at],
    stand_ins: @lists[at],
  })

  crowds.blend_with_stand_ins(header, @rows, fields, @min_size, @limits)
}

fn Trial.stand_in(self, row: Row, column: Int) -> Str? {
  cell = row[column].trim()
  number = if header[column] == "town" { none } else { cell.to_float() }
  for listed in @lists[column] {
    name = listed.trim()
    if name != "" and (name == cell or (number is not none and name.to_float() == number)) {
      return name
    }
  }

  none
}

// Blanks the stand-ins, and keeps them apart by one more chosen column. That has a top for each
// combination of them, so it loses nothing. Then puts them back.
fn Trial.blend_by_hand(self) -> Limited {
  blanked = @rows.map(row => {
    reasons: Row = ["why {List.filled_by(3, at => @stand_in(row, at) else "")}"]
    cells: Row = List.filled_by(3, at => if @stand_in(row, at) is none { row[at] } else { "" })
    cells + row[3..] + reasons
  })

  why = Field { column: "why", method: :ancestor(Hierarchy.of(blanked.map(row => copy row[4..]))) }
  fields = List.filled_by(3, at => Field { column: header[at], method: methods()[at] }) + [why]
  limited = crowds.blend_with_limits(header + ["why"], blanked, fields, @min_size, @limits)

  var blended = copy limited.blended
  expect blended.distortions.pop() == 0.0
  for at, edit row in blended.rows {
    row.truncate(4)
    for column in 0..3 {
      if @stand_in(@rows[blended.sources[at]], column) is some(name) { row[column] = name }
    }
  }

  Limited { ..limited, blended }
}

test "each stand-in is blended as a blank of its own kind would be, with or without a limit" {
  trial = Trial.draw(each(0..300))
  expect trial.blend() == trial.blend_by_hand()
}

test "changing a stand-in to an unused one changes nothing else" {
  trial = Trial.draw(each(0..40))
  (column, was) = each((0, "999"), (0, "NA"), (1, "-1.000"), (1, "refused"), (2, "unknown"))
  now = each("?", "-7e-300")

  var changed = copy trial, expected = trial.blend()
  for edit name in changed.lists[column] {
    if name.trim() == was { name = now }
  }

  for edit row in changed.rows {
    if trial.stand_in(row, column) == was { row[column] = now }
  }

  for edit row in expected.blended.rows {
    if row[column] == was { row[column] = now }
  }

  expect changed.blend() == expected
}

test "withheld rows leave no trace" {
  trial = Trial.draw(each(0..100))
  blended = trial.blend().blended
  alone = Trial { ..trial, rows: blended.sources.map(source => trial.rows[source]) }.blend().blended
  expect alone.rows == blended.rows and alone.distortions == blended.distortions
}

test "stand-ins that no cell matches change nothing" {
  drawn = Trial.draw(each(0..40))
  rows = drawn.rows.filter(row => [0, 1, 2].all(column => drawn.stand_in(row, column) is none))
  expect Trial { ..drawn, rows }.blend() == Trial { ..drawn, rows, lists: [[], [], []] }.blend()
}
