// Checks from outside that the groups are found as the spec says, against a slow, plain model. The
// model uses none of the package's own code.

import crowds { Field, Hierarchy, Method }
import random
import ./helpers { mean, squared_error, width }

table Town | path: List<Text> {
  leeds    | ["leeds", "yorkshire", "england"]
  york     | ["york", "yorkshire", "england"]
  dover    | ["dover", "kent", "england"]
  deal     | ["deal", "kent", "england"]
  lyon     | ["lyon", "rhone", "france"]
  vienne   | ["vienne", "rhone", "france"]
  nice     | ["nice", "france"]
  perth    | ["perth", "scotland"]
}

data Person { id: Size, age: F64, pay: F64, town: Town }
type Group = List<Person>

// Three countries' people, mixed together. A tie could be broken either way, so the numbers are all
// different, and one town in each country is much the commonest.
fn people_from(seed: Int, count: Size) -> List<Person> {
  var rng = random.new(seed)
  List.filled_by(count, id => {
    towns: List<Town> = match id % 3 {
      0 => [:leeds, :york, :dover, :deal]
      1 => [:lyon, :vienne, :nice]
      else => [:perth]
    }

    town = towns[if rng.chance(0.7) { 0 } else { rng.below(towns.size) }]
    Person { id, age: F64(rng.below(1_000_000)), pay: F64(rng.below(1_000_000)), town }
  })
}

// Returns the groups that `blend` forms, as they show in the released rows. The table has each
// column `copies` times, which multiplies every loss by that and so should change no group.
fn blended_groups(people: [Person], min_size: Int, copies: Size = 1) -> List<Group> {
  rows: List<List<Text>> = people.map(person => {
    ["{person.age}", "{person.pay}", "{person.town.name}"].flat_map(
      cell => List.filled(copies, cell)
    )
  })

  methods: List<Method> = [
    :range,
    :average,
    :ancestor(Hierarchy.of(Town.all.map(town => town.path))),
  ]
  fields = List.filled_by(3 * copies, at => Field { column: "{at}", method: methods[at / copies] })

  blended = crowds.blend(fields.map(field => field.column), rows, fields, min_size)
  expect blended.withheld.is_empty()
  people.group_by(person => blended.rows[person.id]).values()
}

fn country(person: Person) -> Text { person.town.path[person.town.path.size - 1] }

// What README.md's table divides each column's loss by.
data Scale { span: F64, variance: F64, towns: List<Town> }

fn Scale.of(people: [Person]) -> Scale {
  Scale {
    span: width(people.map(person => person.age)),
    variance: squared_error(people.map(person => person.pay)) / F64(people.size),
    towns: Set.of(people.map(person => person.town)).keys(),
  }
}

fn Scale.loss(self, group: [Person]) -> F64 {
  ancestor = group[0].town.path.first_where(name => group.all(person => person.town.path.has(name)))
    else panic("a group is from one country")
  gained = @towns.count(town => town.path.has(ancestor)) - 1

  F64(group.size) * width(group.map(person => person.age)) / @span
    + squared_error(group.map(person => person.pay)) / @variance
    + F64(group.size * gained) / F64(@towns.size - 1)
}

fn center(people: [Person]) -> Person {
  Person {
    id: 0,
    age: mean(people.map(person => person.age)),
    pay: mean(people.map(person => person.pay)),
    town: Town.all.max_by(town => people.count(person => person.town == town)) else :leeds,
  }
}

// Gathers one country's people, with no exchanges.
fn Scale.gathered(self, people: [Person], min_size: Size) -> List<Group> {
  var left = copy people, groups = List<Group>()
  while left.size >= 2 * min_size {
    middle = center(left)
    remote = left.max_by(person => @loss([middle, person])) else panic("some are left")
    closest = left.sorted_by(person => @loss([remote, person]))
    groups.push(copy closest[..min_size])
    left = copy closest[min_size..]
  }

  groups + [left]
}

fn Scale.has_useful_exchange(self, groups: [Group]) -> Bool {
  for at, ours in groups {
    for theirs in groups[..at] {
      before = @loss(ours) + @loss(theirs)
      for leaving in 0..ours.size {
        for arriving in 0..theirs.size {
          var a = copy ours, b = copy theirs
          swap(edit a[leaving], edit b[arriving])
          if @loss(a) + @loss(b) < before - 1e-7 { return true }
        }
      }
    }
  }

  false
}

fn Scale.has_useful_move(self, groups: [Group], min_size: Int) -> Bool {
  for from, ours in groups {
    if ours.size <= min_size { continue }
    for to, theirs in groups {
      if to == from { continue }
      before = @loss(ours) + @loss(theirs)
      for leaving in ours {
        staying = ours.filter(person => person.id != leaving.id)
        if @loss(staying) + @loss(theirs + [leaving]) < before - 1e-7 { return true }
      }
    }
  }

  false
}

// Tries every way to share each group's people among the other groups.
fn Scale.has_useful_break_up(self, groups: [Group]) -> Bool {
  before = groups.sum(group => @loss(group))
  for at, broken in groups {
    for way in 0..(groups.size - 1).pow(broken.size) {
      var hosts = groups[..at] + groups[at + 1..], digits = way
      for person in broken {
        hosts[digits % hosts.size].push(person)
        digits /= hosts.size
      }

      if hosts.sum(group => @loss(group)) < before { return true }
    }
  }

  false
}

fn Scale.can_improve(self, groups: [Group], min_size: Int) -> Bool {
  @has_useful_exchange(groups) or @has_useful_move(groups, min_size)
}

fn ids(groups: [Group]) -> List<List<Size>> {
  groups.map(group => group.map(person => person.id).sorted()).sorted()
}

test "each country is gathered by all the columns, and then improved until no exchange or move helps" {
  (count, min_size) = each((21, 2), (33, 3), (60, 2), (90, 4))
  var kept = 0, improved = 0
  for seed in 0..30 {
    people = people_from(seed, count)
    scale = Scale.of(people)
    found = blended_groups(people, min_size).group_by(group => country(group[0]))

    for name, cohort in people.group_by(person => country(person)) {
      (gathered, groups) = (scale.gathered(cohort, min_size), found[name])
      expect groups.all(group => min_size <= group.size < 2 * min_size)
      expect not scale.can_improve(groups, min_size)

      if scale.can_improve(gathered, min_size) or ids(groups) != ids(gathered) {
        expect scale.can_improve(gathered, min_size) or scale.has_useful_break_up(gathered)
        expect groups.sum(group => scale.loss(group)) < gathered.sum(group => scale.loss(group))
        improved += 1
      } else {
        kept += 1
      }
    }
  }

  // Otherwise these tables would be too easy or too hard to show anything.
  expect kept > 0 and improved > 0
}

test "no exchange or move helps in a larger table either, with larger groups or more columns" {
  (min_size, copies) = each((9, 1), (9, 2), (25, 1))
  people = people_from(each(0..2), 330)
  scale = Scale.of(people)
  for _, groups in blended_groups(people, min_size, copies).group_by(group => country(group[0])) {
    expect groups.all(group => min_size <= group.size < 2 * min_size)
    expect not scale.can_improve(groups, min_size)
  }
}

test "clusters that are far apart, and each large enough for a group, are never mixed" {
  var rng = random.new(each(0..10))
  (min_size, cluster_count) = (each(2, 3, 8), each(2, 5, 40))
  var ages = List<Int>()
  for cluster in 0..cluster_count {
    for _ in 0..min_size + rng.below(2 * min_size) { ages.push(10_000 * cluster + rng.below(20)) }
  }

  rng.shuffle(edit ages)
  rows: List<List<Text>> = ages.map(age => ["{age}"])
  blended =
    crowds.blend(["age"], rows, [Field { column: "age", method: each(:range, :average) }], min_size)
  for at, row in blended.rows {
    expect row[0].split_text("..")
      .all(end => end.to_float() is some(age) and (age - F64(ages[at])).abs() < 20.0)
  }
}

// Each age fills more groups than a group has neighbors.
test "in a table of large crowds, one outlier blurs only its own group" {
  var rng = random.new(each(0..3))
  min_size = each(2, 5)
  var ages: List<Int> = [200]
  for age in 20..32 { ages.grow_by(20 * min_size + rng.below(min_size), age) }
  rng.shuffle(edit ages)

  rows: List<List<Text>> = ages.map(age => ["{age}"])
  field = Field { column: "age", method: each(:range, :average) }
  blended = crowds.blend(["age"], rows, [field], min_size)
  expect blended.rows.count(row => not rows.has(row)) == min_size
}
