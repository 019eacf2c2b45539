// Small tables for the tests of gathering and exchanging.

import ./axis { Axis }
import ./column { Column, Method }
import ./hierarchy { Hierarchy }

pub type Town = leeds | york | yorkshire | dover | deal | bath

pub data Person { age: u8, income: i8, town: Town }

pub fn first_rows(count: Size) -> List<Size> { List.filled_by(count, row => Size(row)) }

pub fn axis_of(cells: [Text], method: Method) -> Axis {
  Axis.of(Column.read("x", cells.map(cell => cell[..]), method), first_rows(cells.size))
}

pub fn numbers_axis(numbers: [Int], method: Method) -> Axis {
  axis_of(numbers.map(number => "{number}"), method)
}

// Returns one axis of each kind.
pub fn axes_of(people: [Person]) -> List<Axis> {
  towns = Hierarchy.of([
    ["leeds", "yorkshire", "england"],
    ["york", "yorkshire"],
    ["dover", "kent", "england"],
    ["deal", "kent"],
    ["bath", "england"],
  ])

  [
    numbers_axis(people.map(person => Int(person.age)), :range),
    numbers_axis(people.map(person => Int(person.income)), :average),
    axis_of(people.map(person => "{person.town.name}"), :ancestor(towns)),
  ]
}

pub fn in_order(groups: [List<Size>]) -> List<List<Size>> {
  groups.map(group => group.sorted()).sorted()
}
