# crowds

A Stet package that blends a table's records into small crowds, so that no row stands out on the
columns that you choose (k-anonymity, by microaggregation). It repeatedly groups the most remote
row with its closest companions, improves the groups by exchanging rows, moving them and breaking
groups up, and gives each group's rows the same values. A table where nobody stands out keeps all of
its values.

Add it to your project with `stet add PATH_TO_THIS_FOLDER local/crowds`, and then:

```stet
import local/crowds { Field, Hierarchy }

fn main() {
  header: List<Text> = ["age", "town", "income", "illness"]
  rows: List<List<Text>> = [
    ["20", "Leeds", "21000", "flu"],
    ["60", "Dover", "48000", "gout"],
    ["35", "Lyon", "33000", "eczema"],
    ["24", "York", "26500", "cold"],
    ["56", "Dover", "45000", "flu"],
  ]

  towns = Hierarchy.of([
    ["Leeds", "Yorkshire", "England"],
    ["York", "Yorkshire", "England"],
    ["Dover", "Kent", "England"],
    ["Lyon", "France"],
  ])

  fields = [
    Field { column: "age", method: :range },
    Field { column: "town", method: :ancestor(towns) },
    Field { column: "income", method: :average },
  ]

  blended = crowds.blend(header, rows, fields, min_size: 2)
  for row in blended.rows { Console.print(row.join(",")) }
  Console.print("withheld: {blended.withheld}")
  Console.print("age lost {blended.distortions[0].to_fixed(2)}")
}
```
```text
20..24,Yorkshire,23750,flu
56..60,Dover,46500,gout
20..24,Yorkshire,23750,cold
56..60,Dover,46500,flu
withheld: [2]
age lost 0.10
```

demo/main.stet does the same from CSV to CSV.

Adding the package takes about a minute, and your program's first `stet release` half that, since
Stet goes through the package's proofs.

## What you get
| `blended.` | What it is |
|-|-|
| `rows` | The blended rows, in their original order. **Share only this.** |
| `sources` | For each of those, its index in your rows. |
| `withheld` | The indexes of the rows that couldn't be released. |
| `distortions` | For each column of the header, the share of its detail that was lost, from 0 to 1. |

A column's distortion is the mean of what its released cells lose:

| Method | A cell becomes | and loses |
|-|-|-|
| `:range` | The group's least and greatest numbers, as `20..24`, or one number if they're equal | The range's width, over the column's span |
| `:average` | The group's mean, to two more decimal places than the column's most precise released cell | The square of its distance from the unrounded mean, over the column's variance |
| `:ancestor(hierarchy)` | The lowest category that covers the group's | The number of the column's different values that it newly covers, over one less than the number that there are |

Each path of a hierarchy lists a category and then its ancestors. `[child, parent]` pairs work too.
Numbers are exact decimals, such as `-3`, `0.25` or `1.5e6`, of up to 5,000 digits.

**Leave a missing number blank.** A stand-in such as `999999` stretches its column's span and
variance, so the real values are blended coarsely while the column's distortion looks tiny.

**A row is withheld** if it has too few possible companions. A blank cell can only be blended with
other blanks, and a category only with others under the same top. Above, nobody else is from France.
To release that row, end every path with a name such as `"Anywhere"`. The released rows and the
distortions are exactly what they'd be if the withheld rows had never been in the table.

**`blend` fails** with a `Problem` if `min_size` is below 1, there are no fields, a field doesn't
name exactly one column or is repeated, a row isn't as wide as the header, or a chosen cell isn't a
number or isn't in its hierarchy. `Hierarchy.of` fails on a blank name, a second parent or a cycle.

## What it doesn't hide
- The other columns. Remove names and ids yourself. If a whole crowd has one illness, it shows.
- The order. If your rows are sorted by something identifying, shuffle them.
- The ends of a range, which are real values from its group.

## Speed
Time grows with the square of the number of rows. With four chosen columns and a minimum of 5, one
core took 0.2 s for 10,000 rows, 9 s for 100,000 and 65 s for 250,000. For 100,000 rows, a column
with 40,000 categories in place of 500 took 65 s.

It also grows with the minimum, and with a hierarchy's depth. For 100,000 rows, a minimum of 500
took 12 s, and one of 5,000 took 12 minutes. 4,000 rows in a hierarchy 4,000 levels deep took 17 s.

Moves and break-ups seldom add much to the time of gathering and exchanges. The exception is one
smooth column of numbers with a large minimum and many rows left over. With a minimum of 5,000,
100,000 random numbers took under 0.1 s to average, but 104,999 took 0.5 s. As many evenly spaced
ones took 1.1 s as ranges.

## What's proved
For every call of `blend`, from the text that goes in to the text that comes out:
- It never loops forever, and it fails only for the reasons listed above, and always for those.
- Every released combination of the chosen fields is shared by at least `min_size` rows.
- Each released range covers the number that it replaced, and each released category is the
  original or one of its ancestors. A cell is released blank only if it was blank.
- Other fields are untouched, and rows keep their order.
- Each row is either released once or listed once as withheld. It's withheld exactly when fewer than
  `min_size` rows, counting itself, have blanks in the same chosen fields and categories under the
  same tops.

For its steps, whose joining up in `blend` is otherwise only tested:
- No row is in two groups, and a row's chosen cells are its own group's. A group's range is the
  narrowest that covers its numbers, its category is the lowest that covers its categories, and its
  average is its exact mean, rounded. It's rounded by the most precise released cell, but counting
  a cell's decimal places is only tested.
- Take the rows that can be blended together. If each has the same values as at least `min_size` of
  them, counting itself, each is grouped only with its equals. Telling which cells are equal is only
  tested.
- Otherwise each of their groups has fewer than twice `min_size` rows. Those groups are the ones
  that were first gathered, or else lose less than those.
- An exchange, a break-up or a batch of moves between two groups is kept only if it reduces the
  total loss. That the loss is measured as the table above says is only tested, and so is that a
  useful change does get made.
- `Hierarchy.of` never loops forever. A hierarchy that it returns has the names and links of its
  paths, and no others. Which paths it refuses is only tested.

The proofs take Stet's own libraries on trust, including its sort.

**Panics.** No index, lookup or integer sum in the package can go wrong, which is proved too. Two
facts about floats are checked on every call instead, and would panic if they were false: that a
number's place in its column's span can be held in a float, and that a group's loss is from 0 to
about four billion cells. They're tested on numbers from `1e-5000` to `9e5000`. The proofs don't
cover running out of memory or stack, or a panic inside Stet's own libraries, such as `big`.

## What's only tested
- The distortions that are reported, which tests/promises.tests works out again from the text.
- That withheld rows leave no trace, and that a table where nobody stands out comes back with its
  values and with distortions of 0. tests/promises.tests draws tables for both.
- That the most remote row and its closest companions are the ones gathered, by all the chosen
  columns. tests/search.tests compares that with a plain model.
- Which groups are neighbors, and that no useful exchange or move is left between them. The search
  is a heuristic, so the groups may not be the best possible.
- That each move in a batch gains, and that no table loses more than by exchanges alone.
- That the exchanges and moves which are ruled out unseen, to save time, couldn't have helped.
- That a large minimum doesn't stall the search, which tests/speed.tests tries on 8,000 rows and
  more.
- Which `Problem` an invalid table gets, and that its message doesn't hold a cell's contents.
- That numbers are released in their shortest spelling.
- That another program can import the package, and be built and released. test/importer.sh builds
  the example above and a program that uses every public name. test/claims.sh looks for the kind of
  claim that passes here and fails in an importer's release. slow/release.sh, which is run by hand,
  adds the package to both programs and releases them.
