# Notes

## Open questions about the spec
- **Should an outlier set a column's scale?** It does, so the column's other rows count for almost
  nothing. Adding five ages of 999999 to 1,000 rows of age and income took the others' ranges from 3
  years wide to 49, while age's distortion fell from 0.05 to 0.00005. The alternative is a scale
  that ignores outliers, or one that the caller gives.
- **Should identical rows stay together, in a larger group?** They don't, so a table where nobody
  stands out can still lose detail. With a minimum of 2, three rows of 20 and three of 60 come back
  with two of them as `20..60`. The alternative is groups of varying size.
- **Should the exchanges stop early if the minimum is in the thousands?** They go on until none
  helps, which can take minutes. The alternative is a limit, and a little more loss.
- **Should an average's distortion count its rounding?** It doesn't, so it's a hair below that of
  the released text, which rule 6 could be read to forbid.

## Rules that must always hold
1. Nobody stands out: every released combination of the chosen fields is shared by at least the
   minimum number of rows.
2. Nothing false is released: each range or category covers the value that it replaced, and each
   average is its group's.
3. My other fields come back untouched, with their own record, and in the order that I gave.
4. No record goes missing: each is either released once or listed as withheld, and is withheld only
   if too few others could be blended with it.
5. An exchange is kept only if it reduces the loss.
6. The distortion that's reported is that of the table that I get.
7. A valid table is always blended, and never refused.
8. A withheld row leaves no trace: the released rows and the distortions are exactly what I'd get if
   it had never been in the table. A bad cell in it is still refused.
9. A table where nobody stands out comes back with all its values, and with distortions of 0. So
   does any set of rows with the same blanks and tops in which nobody stands out, whatever the other
   rows are. Equal numbers are the same value, however they're spelled.

## Other rules
- A row is withheld only if it can't be in any group: fewer than the minimum have categories with a
  common ancestor and blanks in the same fields. An outlier is never withheld just to lower the loss.
- The loss is the sum of the chosen columns' distortions, and each column weighs the same.
- An exchange is one record for another, so it never changes a group's size.
- The most remote row is the furthest from the center of the rows that are left, which has each
  column's mean or commonest category. Two rows are as far apart as what they'd lose as a pair.
- The search uses floats. It may take two numbers or two distances as equal if they agree to about
  15 digits, and two numbers if they differ by less than 1e-150 of their column's span.
- A group has exactly the minimum number of rows, except that the last one among rows that can be
  blended together takes the remainder.
- Exchanges are tried between each group and its 16 nearest, and between each group that loses
  something and the 16 nearest that also do. Groups are as far apart as their most central rows
  were when they were gathered. An exchange has to gain a hundred-millionth of a cell's detail.
- The same input always gives the same output.
- A column's span, variance and different values are those of the released rows. A blank cell loses
  nothing and counts in the mean. If nothing is released, every distortion is 0.
- An average that's halfway between two roundings goes to the even one.
- Numbers are released with no exponent, plus sign or needless zeros, so a postal code should be a
  category. An exponent can be from -5,000 to 5,000.
- Chosen cells and a hierarchy's names are trimmed of ASCII whitespace, and otherwise have to match
  exactly. A cell may name a category at any level.
- A number's cell is also blank if it has nothing but other spaces, such as no-break ones.
- A name that's repeated next to itself in a path is one category.
- A minimum of 1 is allowed, and hides nobody.
- A problem with a cycle names a category that's in the cycle.
- A `Problem` gives a bad cell's row and column, and never its contents.
