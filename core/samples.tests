// Small tables and plain models for the tests of the search's steps.

import big
import random
import ./alike { Values }
import ./axis { Axis }
import ./column { Column, Method, Value }
import ./hierarchy { Hierarchy }
import ./rules { Rules }
import ./sensitive { Percent, Secret, Sensitive }

pub type Town = leeds | york | yorkshire | dover | deal | bath

pub data Person { age: u8, income: i8, town: Town }

pub fn first_rows(count: Size) -> List<Size> { List.filled_by(count, row => Size(row)) }

pub fn axis_of(cells: [Text], method: Method) -> Axis {
  Axis.of(Column.read("x", cells.map(cell => cell[..]), method), first_rows(cells.size))
}

pub fn numbers_axis(numbers: [Int], method: Method) -> Axis {
  axis_of(numbers.map(number => "{number}"), method)
}

// Returns one axis of each kind.
pub fn axes_of(people: [Person]) -> List<Axis> {
  towns = Hierarchy.of([
    ["leeds", "yorkshire", "england"],
    ["york", "yorkshire"],
    ["dover", "kent", "england"],
    ["deal", "kent"],
    ["bath", "england"],
  ])

  [
    numbers_axis(people.map(person => Int(person.age)), :range),
    numbers_axis(people.map(person => Int(person.income)), :average),
    axis_of(people.map(person => "{person.town.name}"), :ancestor(towns)),
  ]
}

pub fn threes(row_count: Size) -> List<List<Size>> {
  first_rows(row_count).chunks(3).map(chunk => copy chunk)
}

// Returns two averaged columns for 60 groups of three rows in turn. Every third group has three
// equal rows, so it loses nothing. Other rows are all different, so no distances tie.
pub fn scattered_axes(seed: Int) -> List<Axis> {
  var rng = random.new(seed)
  List.filled_by(2, _ => {
    numbers = List.filled_by(180, _ => rng.below(1_000_000))
    repeated = List.filled_by(180, row => numbers[if row % 9 < 3 { row - row % 9 } else { row }])
    numbers_axis(repeated, :average)
  })
}

// Adds up the columns' own losses, with no rounding to whole units.
pub fn plain_loss(groups: [List<Size>], axes: [Axis]) -> F64 {
  groups.sum(group => axes.sum(axis => axis.loss(group)))
}

pub fn in_order(groups: [List<Size>]) -> List<List<Size>> {
  groups.map(group => group.sorted()).sorted()
}

// Each character is a row's secret, and a dot is a harmless cell.
pub fn sensitive_of(cells: Str, percent: Percent) -> Sensitive {
  Sensitive {
    most: percent,
    secrets: Frozen.of(cells.bytes.map(cell => if cell == '.' { none } else { some(Size(cell)) })),
  }
}

// Draws a limit whose column has a few secrets, the first of them the commonest.
pub fn random_sensitive(edit rng: random.Rng, row_count: Size) -> Sensitive {
  percents: List<Percent> = [10, 20, 25, 33, 34, 40, 50, 50, 60, 67, 75, 99]
  (harmless, kinds) = (rng.float(), 1 + rng.below(5))
  Sensitive {
    most: percents[rng.below(percents.size)],
    secrets: Frozen.of(List<Secret?>.filled_by(row_count, _ => {
      if rng.chance(harmless) { none } else { Size(min(rng.below(kinds), rng.below(kinds))) }
    })),
  }
}

// Whether a row's secret is in too many of `rows`. This uses none of the package's own code.
pub fn is_over(row: Size, rows: [Size], sensitives: [Sensitive]) -> Bool {
  sensitives.any(sensitive => {
    sensitive.secrets[row] is some(secret)
      and sensitive.per * rows.count(other => sensitive.secrets[other] == secret)
        > sensitive.most * rows.size
  })
}

pub fn is_allowed(group: [Size], sensitives: [Sensitive], min_size: Int) -> Bool {
  group.size >= min_size and not group.any(row => is_over(row, group, sensitives))
}

// Tries every way to put a small group's rows in two parts.
pub fn has_division(group: [Size], sensitives: [Sensitive], min_size: Int) -> Bool {
  for way in 0..(1 << group.size) / 2 {
    var parts: List<List<Size>> = [[], []]
    for at, row in group { parts[(way >> at) & 1].push(row) }
    if parts.all(part => is_allowed(part, sensitives, min_size)) { return true }
  }

  false
}

pub fn values_of(numbers: [Int]) -> List<Values> {
  numbers.map(number => List.filled(1, Value.number(big.Integer.from_int(number))))
}

// These are for transfers and regrouping, which read the rows' values only under a limit. They have
// no values, so they won't do for `regather` or for division.
pub fn without_limits(min_size: Size) -> Rules { Rules { min_size, sensitives: [], values: [] } }
