# crowds

This Stet package is for anyone who has to share a table about people, such as patients or survey
answers, without letting a reader pick one person out. Removing names isn't enough, since an age, a
town and an income together often belong to just one person.

You choose those columns and a minimum size. The package puts similar rows into groups, and gives
each group the same values, so that every row is in a *crowd* of at least that many which look alike
(k-anonymity, by microaggregation). Numbers become ranges or averages, and categories become broader
ones. It keeps as much detail as it can, and tells you how much was lost and which rows it had to
withhold. [Stand-ins](#stand-ins) such as `999` or `NA` can mark a missing value, and
[limits](#limits) keep a crowd from giving away its members' secret.

## Blending a table
Add the package to your project with `stet add PATH_TO_THIS_FOLDER local/crowds`. That takes about
two minutes, and your first `stet release` takes about one, since Stet goes through the proofs. Then
put this in src/main.stet, and run it with `stet run`:

```stet
import local/crowds { Field, Hierarchy }

fn main() {
  header: List<Text> = ["age", "town", "income", "illness"]
  rows: List<List<Text>> = [
    ["20", "Leeds", "21000", "flu"],
    ["60", "Dover", "48000", "gout"],
    ["35", "Lyon", "33000", "eczema"],
    ["24", "York", "26500", "cold"],
    ["56", "Dover", "45000", "flu"],
  ]

  towns = Hierarchy.of([
    ["Leeds", "Yorkshire", "England"],
    ["York", "Yorkshire", "England"],
    ["Dover", "Kent", "England"],
    ["Lyon", "France"],
  ])

  fields = [
    Field { column: "age", method: :range },
    Field { column: "town", method: :ancestor(towns) },
    Field { column: "income", method: :average },
  ]

  blended = crowds.blend(header, rows, fields, min_size: 2)
  for row in blended.rows { Console.print(row.join(",")) }
  Console.print("withheld: {blended.withheld}")
  Console.print("age lost {blended.distortions[0].to_fixed(2)}")
}
```
```text
20..24,Yorkshire,23750,flu
56..60,Dover,46500,gout
20..24,Yorkshire,23750,cold
56..60,Dover,46500,flu
withheld: [2]
age lost 0.10
```

demo/main.stet does the same from CSV to CSV. Run it in this folder with `stet run demo/main.stet`.

## What you get
| `blended.` | What it is |
|-|-|
| `rows` | The blended rows, in their original order. **Share only this.** |
| `sources` | For each of those, its index in your rows. |
| `withheld` | The indexes of the rows that couldn't be released. |
| `distortions` | For each column of the header, the share of its detail that was lost, from 0 to 1. |

A column's distortion is the mean of what its released cells lose:

| Method | A cell becomes | and loses |
|-|-|-|
| `:range` | The group's least and greatest numbers, as `20..24`, or one number if they're equal | The range's width, over the column's span |
| `:average` | The group's mean, to two more decimal places than the column's most precise released cell | The square of its distance from the unrounded mean, over the column's variance |
| `:ancestor(hierarchy)` | The lowest category that covers the group's | The number of the column's different values that it newly covers, over one less than the number that there are |

Each path of a hierarchy lists a category and then its ancestors. `[child, parent]` pairs work too.
Numbers are exact decimals, such as `-3`, `0.25` or `1.5e6`, of up to 5,000 digits.

A table where nobody stands out keeps all of its values. Where a few rows do, the others are blurred
only to keep them company, or because the table then loses less in all.

**A row is withheld** if it has too few possible companions. A blank cell can only be blended with
other blanks, and a category only with others under the same top. Above, nobody else is from France.
To release that row, end every path with a name such as `"Anywhere"`. The released rows and the
distortions are exactly what they'd be if the withheld rows had never been in the table.

**`blend` fails** with a `Problem` if `min_size` is below 1, there are no fields, a field doesn't
name exactly one column or is repeated, a row isn't as wide as the header, or a chosen cell isn't a
number or isn't in its hierarchy. `Hierarchy.of` fails on a blank name, a second parent or a cycle.

**Take care:**
- **A name is one category at every level of a hierarchy.** With the paths `Atlanta, Georgia, USA`
  and `Tbilisi, Georgia`, Tbilisi is in the USA, and may be released as `USA`. Give different places
  different names.
- **An average can round a rare value away.** With a minimum of 200, one `1` among 999 of `0` is
  released as `0` in every row, so the table says that it never happened. A range would show it.
- **A low distortion can mislead.** It's a share of the column's span or variance, which an outlier
  or an unlisted stand-in stretches. The ages 20, 24, 56 and 60 lose 0.1, but with two of `999`
  beside them, the same ranges lose 0.003. Every distortion is also 0 if nothing is released, so
  look at `withheld` too.

## Stand-ins
If your table marks a missing value with `999`, `NA` or `refused`, list those for its field.
Otherwise a word is refused, and a number is taken as real, which stretches its column's span and
has the other rows blended coarsely. Use `FieldWithStandIns` in place of `Field`, and call
`blend_with_stand_ins`:

```stet
import local/crowds { FieldWithStandIns }

fn main() {
  header: List<Text> = ["age", "income"]
  rows: List<List<Text>> = [
    ["20", "999"],
    ["22", "1001"],
    ["NA", "1003"],
    ["999", "1010"],
    ["NA", "1005"],
    ["999.0", "1020"],
  ]

  fields = [
    FieldWithStandIns { column: "age", method: :range, stand_ins: ["999", "NA"] },
    FieldWithStandIns { column: "income", method: :average },
  ]

  blended = crowds.blend_with_stand_ins(header, rows, fields, min_size: 2).blended
  for row in blended.rows { Console.print(row.join(",")) }
}
```
```text
20..22,1000
20..22,1000
NA,1004
999,1015
NA,1004
999,1015
```

It also takes `limits`, and it returns and fails as [`blend_with_limits`](#limits) does.

**Matching.** Stand-ins and cells are trimmed of ASCII whitespace, and then compared exactly. In a
column of numbers, a number also matches its other spellings. The first match in the list wins, and
a blank in the list is ignored. A stand-in applies to its own field alone. It needn't be a number or
in the hierarchy, and it's a stand-in even if it is.

**A cell that matches is missing.** It comes back as its stand-in, trimmed and spelled as in your
list, and its row's other fields are blended as usual. Like a blank, it loses nothing and counts in
the mean, and has no part in its column's span, variance, different values or decimal places.

**Take care:**
- **Real values can blend into something that reads like a stand-in.** With the stand-in `99`, the
  scores 98 and 100 still average to `99`, and a category can rise to an ancestor that you listed.
  Your readers can't tell those cells from missing ones, and for a limit, rows that read the same
  are one crowd. So choose stand-ins that no blend can give, such as `NA`.
- **A rare stand-in has its rows withheld.** Each is only blended with itself, and never with
  another stand-in or a blank.

## Limits
A crowd hides nobody if most of it has one illness. `blend_with_limits` takes any number of limits,
and sees that no one value of a limit's column is in more than its percentage of any crowd's rows.

```stet
import local/crowds { Field, Limit }

fn main() {
  header: List<Text> = ["age", "illness"]
  rows: List<List<Text>> = [
    ["20", "flu"],
    ["21", "flu"],
    ["22", "none"],
    ["23", "flu"],
    ["24", "flu"],
    ["25", "gout"],
  ]

  fields = [Field { column: "age", method: :average }]
  limits = [Limit { column: "illness", percent: 50, harmless: ["none"] }]
  limited = crowds.blend_with_limits(header, rows, fields, min_size: 2, limits: limits)

  for row in limited.blended.rows { Console.print(row.join(",")) }
  Console.print("withheld for a limit: {limited.withheld_for_limits}")
}
```
```text
21,flu
23,flu
21,none
23,gout
withheld for a limit: [3, 4]
```

`limited.blended` is what `blend` returns. Exactly the percentage is allowed. Blanks and `harmless`
values have no limit, and their rows count in a crowd's size. Sensitive cells come back untouched,
and their column's distortion is 0.

**Rows are withheld** if a value is too common among all those that can be blended together. While
one is over its limit among those that are left, the last row with any such value goes. If fewer
than `min_size` are then left, they go too. All of these are in `blended.withheld`, and leave no
trace. Losing them skews your counts, so `withheld_for_limits` lists those that would have been
released without limits.

**Groups are mended** only if they need it. If the crowds that `blend` makes of the released rows
keep the limits, you get those. Otherwise any group may change, and one may end up with twice the
minimum or more. Rows that were already in a crowd may lose detail to dilute another.

**Take care:**
- **A sorted table can gain a false trend,** since it's the last rows that are withheld. Take twelve
  people aged 20 to 31, in that order, of whom every other one has flu. A limit of 25 withholds
  those with flu from 24 up, so flu seems to strike only the youngest. Shuffle your rows first.
- **A tight limit costs much detail.** In a table of 100,000 rows and four chosen columns, where a
  fifth have flu, the distortions add up to 0.19 with no limit or a limit of 50, 0.22 with 25, 0.34
  with 21 and 0.39 with 20. With 10 they're 0.53, and over half of the rows with flu are withheld.
- **A looser limit can lose more.** If the same rows are released, it usually loses about the same
  or less. But of 300 random tables, each under the 14 tightest limits that withheld nobody, 30 had
  a limit that lost a tenth more than a tighter one, and 7 a quarter more. The worst was 1.9 times.
- **A limit with no room to spare makes large crowds, unless it's a round one.** Withholding stops
  just at the limit, and rows that are 21% flu need crowds of up to 100, where 20% need five. Of
  5,000 rows with 21.5% flu, a limit of 20 withheld 94 and lost 0.07, and a limit of 21 withheld 32
  and lost 0.31. So if your table is over a limit or close to it, try 20, 25 or 50.
- **Spellings count apart.** Cells and harmless values are trimmed of Unicode spaces and zero-width
  ones, and then compared exactly, so a crowd can be half `Flu` and half `flu`. Make your spellings
  agree first.
- **Limits hide less from someone who knows how the groups were chosen.** If a crowd is wider or
  larger than it had to be, they can infer that its closest rows had the same secret. A missing row
  may give its secret away too.

**It fails** with a `Problem` as `blend` does, or with a `LimitProblem` if a percentage isn't from 1
to 100, or a limit's column is missing, is in the header twice, has another limit or is chosen for
blending. A limit that can't be met is never a failure.

## What it doesn't hide
- The other columns are untouched, so remove names and ids yourself. If a whole crowd has one
  illness, it shows, unless you set a limit.
- The rows keep their order. If they're sorted by something identifying, shuffle them.
- The ends of a range are real values from its group.

## Speed
Time grows with the square of the number of rows. With four chosen columns and a minimum of 5, one
core took 0.2 s for 10,000 rows, 8 s for 100,000 and 55 s for 250,000. If nobody stands out, there's
no search, and 100,000 rows take about a tenth of a second. Stand-ins add next to nothing, unless
you list hundreds.

On a table that needs a search, a limit of 50 on a value that a fifth of the rows have takes up to
twice as long as none. Tight limits on columns that follow a chosen one, such as bands of age,
usually take three to twelve times as long. These are the slowest tables that are known:

| The table | Rows | It took |
|-|-|-|
| A minimum of 5,000, with four chosen columns | 100,000 | 12 minutes |
| A column with 40,000 categories | 100,000 | 65 s |
| A hierarchy 4,000 levels deep | 4,000 | 17 s |
| A minimum of 1 and a limit, which calls for a search | 100,000 | 28 s, or 0.2 s with no limit |
| A limit that isn't a simple share, such as 33 or 49 | 100,000 | 12 s, with two chosen columns |
| Two tight limits on bands, and a minimum of 100 | 100,000 | 10 s, or 0.6 s with none |
| Six chosen columns, and three limits with no room to spare | 10,000 | 4 s, or 0.1 s with none |

## What's proved
**For every call** of the three `blend` functions, from the text that goes in to the text that comes
out:
- It never loops forever. It fails only for the reasons listed above, and always for those.
- Every released combination of the chosen fields is shared by at least `min_size` rows.
- No crowd has more of one value than its limit allows. Each spelling is a value of its own,
  whatever spaces are around it.
- Each released range covers the number that it replaced, and each released category is the
  original or one of its ancestors. A cell is released blank only if it was blank.
- A cell that matches a stand-in is never refused. If its row is released, it comes back as the
  first stand-in that it matches, trimmed.
- Other fields are untouched, and rows keep their order.
- Each row is either released once or listed once as withheld.
- A row is withheld if fewer than `min_size` rows, counting itself, can be blended with it. Those
  are the rows with blanks and the same stand-ins in the same chosen fields, and with categories
  under the same tops.
- Without limits, no other row is withheld. With limits, `withheld_for_limits` lists just the other
  withheld rows, once each and in order.

That much would allow a wrong average, a needlessly wide range, or too many rows withheld for a
limit. The rules against those are **proved of single steps**, and it's only tested that a call puts
the steps together rightly:
- No row is in two groups, and each row gets its own group's values. A stand-in is only grouped with
  itself.
- A group's range is the narrowest that covers its numbers, and its category is the lowest that
  covers its categories.
- A group's average is its exact mean, rounded to two more places than the column's most precise
  released cell. Counting a cell's decimal places is only tested.
- A row is withheld for a limit exactly when the rule under [Limits](#limits) says so.
- If nobody stands out among the rows that can be blended together, each is grouped only with its
  equals. Otherwise each group has fewer than twice `min_size` rows, and the groups lose no more in
  all than when they were first gathered. Mending for a limit may undo any of that. Telling which
  cells are equal is only tested.
- The groups that are formed around existing crowds are taken only if they lose no more than the
  first search's. The two losses are compared on every call.
- An exchange, a break-up or a batch of moves between two groups is kept only if it reduces the
  total loss. After mending, the groups also have to keep the limits. It's only tested that the loss
  is measured as under [What you get](#what-you-get), and that a useful change does get made.

**`Hierarchy.of`** never loops forever. A hierarchy that it returns has the names and links of its
paths, and no others. Which paths it refuses is only tested.

Nothing is proved about how long a call takes, or how much detail mending costs.

The proofs take Stet's own libraries on trust, including its sort.

**Panics.** No index, lookup or integer sum in the package can go wrong, which is proved too. Two
facts about floats are checked on every call instead, and would panic if they were false: that a
number's place in its column's span can be held in a float, and that a group's loss is from 0 to
about four billion cells. They're tested on numbers from `1e-5000` to `9e5000`. The proofs don't
cover running out of memory or stack, or a panic inside Stet's own libraries, such as `big`.

## What's only tested
These are tested on examples and on drawn tables, mostly against slow, plain models:
- The distortions that are reported are those of the released table, and numbers are released in
  their shortest spelling.
- Withheld rows leave no trace, and a table where nobody stands out comes back with its values and
  with distortions of 0.
- With limits, the answer is `blend`'s if its crowds keep them. Under one limit, no group whose rows
  differ could be divided, and a looser limit loses at most 15% more on the tables that are tried.
- Stand-ins have no part in a column's scale or decimal places. Changing one to an unused one
  changes nothing else, unless there are limits and a blend reads like a stand-in.
- The search gathers the most remote row with its closest companions, leaves no useful exchange or
  move between neighboring groups, and blurs few others for a few rows that stand out. It's a
  heuristic, so the groups may not be the best possible.
- A large minimum or a limit doesn't stall the search, on tables of up to 250,000 rows.
- An invalid table or limit gets the right problem, and its message doesn't hold a cell's contents.
- The examples above print what's shown, in programs of their own that import the package.

## Working on the package
crowds.stet has the public functions and their claims. Read core/search.stet next, which says how
the groups are found. NOTES.md has the rules that a change has to keep.

A change has to pass `stet prove --thorough` and `stet test --thorough --scripts`. Two more checks
are run by hand. After changing a claim or a proof, run `sh slow/release.sh`, since a proof can pass
here and fail in an importer's release. After changing how limits are met, run `sh slow/bands.sh`,
which times them.
