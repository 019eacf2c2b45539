// Checks the promises about limits from outside, on drawn tables, against a slow, plain model. The
// model uses none of the package's own code.

import crowds { Field, Hierarchy, Limit, Limited }
import random
import ./helpers { squared_error, width }

const header: List<Text> = ["age", "pay", "illness", "debt"]
const age = 0
const pay = 1

type Row = List<Text>

fn fields() -> List<Field> {
  [Field { column: "age", method: :range }, Field { column: "pay", method: :average }]
}

// All the characters that make a number's cell blank.
const spaces = "\t\n\u{b}\u{c}\r \u{85}\u{a0}\u{1680}\u{2000}\u{2001}\u{2002}\u{2003}\u{2004}"
  + "\u{2005}\u{2006}\u{2007}\u{2008}\u{2009}\u{200a}\u{200b}\u{200c}\u{200d}\u{2028}\u{2029}"
  + "\u{202f}\u{205f}\u{2060}\u{3000}\u{feff}"

fn padded(cell: Str, edit rng: random.Rng) -> Text {
  (choices, before, after) = (spaces.char_list(), rng.below(3), rng.below(3))
  pads: List<Text> = List.filled_by(before + after, _ => "{choices[rng.below(choices.size)]}")
  pads[..before].join("") + cell + pads[before..].join("")
}

// The illnesses' spellings vary. With few ages and no pay to tell them apart, many rows are equal.
data Trial { rows: List<Row>, min_size: Int, limits: List<Limit> }

fn Trial.draw(edit rng: random.Rng, row_count: Size, ages: Int, blanks: F64) -> Trial {
  illnesses: List<Text> = ["flu", " flu", "Flu", "gout", "", "none", "none ", "none"]
  percents = [20, 25, 33, 34, 40, 50, 50, 50, 60, 67, 75, 99]
  (fewest, yes) = (rng.below(3), 0.6 * rng.float())
  rows = List.filled_by(row_count, _ => {
    row: Row = [
      if rng.chance(blanks) { "" } else { "{rng.below(ages)}" },
      if rng.chance(blanks) {
        ""
      } else if ages < 100 {
        "1"
      } else {
        "{rng.below(ages)}e{rng.between(-2, 0)}"
      },
      illnesses[rng.below(illnesses.size - 2 * fewest)],
      if rng.chance(yes) { "yes" } else { "no" },
    ]

    row
  })

  limits = List.filled_by(1 + Int(rng.chance(0.3)), at => Limit {
    column: header[2 + at],
    percent: percents[rng.below(percents.size)],
    harmless: [" none", "no"],
  })

  Trial { rows, min_size: 1 + rng.below(4), limits }
}

fn Trial.blend(self, rows: [Row]) -> Limited {
  crowds.blend_with_limits(header, rows, fields(), @min_size, @limits)
}

fn Trial.is_over(self, row: Size, among: [Size]) -> Bool {
  for at, limit in @limits {
    value = @rows[row][2 + at].trim()
    if value == "" or limit.harmless.any(harmless => harmless.trim() == value) { continue }
    count = among.count(other => @rows[other][2 + at].trim() == value)
    if 100 * count > limit.percent * among.size { return true }
  }

  false
}

fn Trial.allows(self, group: [Size]) -> Bool {
  group.size >= @min_size and not group.any(row => @is_over(row, group))
}

// Returns the original indexes of the rows that share each released combination.
fn crowds_of(rows: [Row], sources: [Size]) -> List<List<Size>> {
  List
    .filled_by(rows.size, at => Size(at))
    .group_by(at => copy rows[at][..2])
    .values()
    .map(crowd => crowd.map(at => sources[at]))
}

fn Trial.cohorts(self) -> List<List<Size>> {
  List
    .filled_by(@rows.size, at => Size(at))
    .group_by(at => (@rows[at][age] == "", @rows[at][pay] == ""))
    .values()
}

fn Trial.check_withholding(self, limited: Limited) {
  var released = List<Size>(), for_limits = List<Size>()
  for cohort in @cohorts() {
    var left = copy cohort
    while left.find_last_where(row => @is_over(row, left)) is some(at) { _ = left.remove(at) }
    if left.size < @min_size { left.clear() }
    released.extend(left)
    if cohort.size >= @min_size { for_limits.extend(cohort.filter(row => not left.has(row))) }
  }

  expect limited.blended.sources == released.sorted()
  expect (limited.blended.withheld + released).sorted()
    == List.filled_by(@rows.size, at => Size(at))
  expect limited.withheld_for_limits == for_limits.sorted()
}

test "every crowd keeps the limits, and just the right rows are withheld, without a trace" {
  var rng = random.new(each(0..150))
  trial = Trial.draw(edit rng, rng.below(70), each(3, 20, 1000), blanks: 0.2)
  limited = trial.blend(trial.rows)
  blended = limited.blended
  trial.check_withholding(limited)
  expect crowds_of(blended.rows, blended.sources).all(crowd => trial.allows(crowd))

  originals = blended.sources.map(source => trial.rows[source])
  for at, row in blended.rows { expect row[2..] == originals[at][2..] }
  expect blended.distortions[2..] == [0.0, 0.0]

  alone = trial.blend(originals).blended
  expect alone.rows == blended.rows and alone.distortions == blended.distortions
}

test "spaces around the sensitive cells and harmless values change nothing but those cells" {
  var rng = random.new(each(0..60))
  trial = Trial.draw(edit rng, rng.below(70), each(3, 1000), blanks: 0.2)
  spaced = Trial {
    ..trial,
    rows: trial.rows.map(row => row[..2] + row[2..].map(cell => padded(cell, edit rng))),
    limits: trial.limits.map(limit => Limit {
      ..limit,
      harmless: limit.harmless.map(value => padded(value, edit rng)),
    }),
  }

  var expected = trial.blend(trial.rows)
  for at, source in expected.blended.sources {
    expected.blended.rows[at] = expected.blended.rows[at][..2] + spaced.rows[source][2..]
  }

  expect spaced.blend(spaced.rows) == expected
}

// The sums behind a distortion are rounded by the order of the rows that can be blended together.
test "nor does the very first row leave a trace, if it's withheld for a limit" {
  var rng = random.new(each(0..20))
  others: List<Row> = List.filled_by(40, at => {
    [if at % 3 == 0 { "" } else { "{rng.below(99)}" }, "{rng.below(9999)}", "", ""]
  })

  trial = Trial { rows: others, min_size: 2, limits: [Limit { column: "illness", percent: 1 }] }
  first: Row = ["50", "50", "flu", ""]
  (limited, alone) = (trial.blend([first] + others), trial.blend(others).blended)
  expect limited.withheld_for_limits == [0]
  expect limited.blended.rows == alone.rows and limited.blended.distortions == alone.distortions
}

test "if the crowds would keep the limits anyway, the answer is the same as without them" {
  var rng = random.new(each(0..3)), same = 0
  ages = each(3, 20, 1000)
  for _ in 0..100 {
    trial = Trial.draw(edit rng, rng.below(30), ages, blanks: 0.05)
    blended = trial.blend(trial.rows).blended
    originals = blended.sources.map(source => trial.rows[source])
    plain = crowds.blend(header, originals, fields(), trial.min_size)
    if crowds_of(plain.rows, blended.sources).all(crowd => trial.allows(crowd)) {
      expect blended.rows == plain.rows and blended.distortions == plain.distortions
      if not originals.is_empty() { same += 1 }
    }
  }

  expect same > 0
}

// Several groups often rise to the same category, and one of them may be over the limit alone.
test "so it is if they only keep the limit because two groups have the same values" {
  paths: List<List<Text>> = List.filled_by(30, town => ["{town}", "region {town / 2}", "all"])
  towns = [Field { column: "town", method: :ancestor(Hierarchy.of(paths)) }]
  limits = [Limit { column: "illness", percent: 50 }]
  var rng = random.new(each(0..4)), same = 0
  for _ in 0..100 {
    rows: List<Row> =
      List.filled_by(20, _ => ["{rng.below(30)}", if rng.chance(0.3) { "flu" } else { "" }])
    plain = crowds.blend(["town", "illness"], rows, towns, 3)
    by_town = plain.rows.group_by(row => row[0]).values()
    if by_town.all(crowd => 2 * crowd.count(row => row[1] == "flu") <= crowd.size) {
      expect crowds.blend_with_limits(["town", "illness"], rows, towns, 3, limits).blended == plain
      same += 1
    }
  }

  expect same > 0
}

test "limits of 100 change nothing" {
  var rng = random.new(each(0..30))
  drawn = Trial.draw(edit rng, rng.below(70), each(3, 1000), blanks: 0.2)
  trial = Trial { ..drawn, limits: drawn.limits.map(limit => Limit { ..limit, percent: 100 }) }
  blended = crowds.blend(header, trial.rows, fields(), trial.min_size)
  expect trial.blend(trial.rows) == Limited { blended, withheld_for_limits: [] }
}

test "rows that are all in crowds that keep the limit keep their values, while others are mended" {
  crowded: List<Row> =
    List.filled_by(40, at => ["{at % 5}", "", if at < 20 { "flu" } else { "" }, ""])
  exposed: List<Row> = List.filled_by(8, at => ["{at}", "1", if at < 4 { "flu" } else { "" }, ""])
  limits = [Limit { column: "illness", percent: 50 }]
  blended =
    crowds.blend_with_limits(header, crowded + exposed, fields(), each(1, 2, 4), limits).blended
  expect blended.rows[..40] == crowded and blended.rows[40..].all(row => row[age].contains(".."))
}

fn Trial.numbers(self, group: [Size], column: Int) -> List<F64> {
  group.map(row => @rows[row][column].to_float() else panic("no number is blank"))
}

fn Trial.loss(self, groups: [List<Size>], released: [Size]) -> F64 {
  span = width(@numbers(released, age))
  variance = squared_error(@numbers(released, pay)) / F64(released.size)
  groups.sum(group => {
    F64(group.size) * width(@numbers(group, age)) / span
      + squared_error(@numbers(group, pay)) / variance
  })
}

fn Trial.check_pair(self, ours: List<Size>, theirs: List<Size>, released: [Size]) {
  least = @loss([ours, theirs], released) - 1e-7
  for leaving in ours {
    staying = ours.filter(row => row != leaving)
    var changes = theirs.map(arriving => {
      (staying + [arriving], theirs.filter(row => row != arriving) + [leaving])
    })

    changes.push((staying, theirs + [leaving]))
    for (a, b) in changes {
      if @allows(a) and @allows(b) { expect @loss([a, b], released) > least }
    }
  }
}

fn Trial.can_divide(self, group: [Size]) -> Bool {
  for way in 0..(1 << group.size) / 2 {
    var parts: List<List<Size>> = [[], []]
    for at, row in group { parts[(way >> at) & 1].push(row) }
    if parts.all(part => @allows(part)) { return true }
  }

  false
}

// The numbers are all different, so each crowd is one group. There are few, so all are neighbors.
test "no useful exchange or move keeps the limits, and with one limit no group could be divided" {
  var rng = random.new(each(0..300))
  trial = Trial.draw(edit rng, rng.between(4, 17), 1_000_000_000, blanks: 0.0)
  blended = trial.blend(trial.rows).blended
  if blended.rows.size < 2 { return }

  groups = crowds_of(blended.rows, blended.sources)
  loss = trial.loss(groups, blended.sources)
  expect (blended.distortions.sum() - loss / F64(blended.rows.size)).abs() < 1e-9
  for ours in groups {
    expect trial.limits.size > 1 or not trial.can_divide(ours)
    for theirs in groups {
      if ours != theirs { trial.check_pair(ours, theirs, blended.sources) }
    }
  }
}
