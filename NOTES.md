# Notes

## Open questions about the spec
None.

## Rules that must always hold
1. Nobody stands out: every released combination of the chosen fields is shared by at least the
   minimum number of rows, and those rows keep every limit, whatever spaces surround their sensitive
   cells.
2. Nothing false is released: each range or category covers the value that it replaced, and each
   average is its group's, however the groups change. A missing cell is never blended with a real
   value.
3. My other fields come back untouched, with their own record, and in the order that I gave.
4. No record goes missing: each is either released once or listed as withheld, and is withheld only
   as follows. Take each set of rows that can be blended together. While a value is over its limit
   among those that are left, the last row that has any such value is withheld. If fewer than the
   minimum are then left, so are they.
5. An exchange, a move or a break-up is kept only if it reduces the loss, and the groups still keep
   the limits. Unless a limit makes it, no table loses more than by gathering and exchanges alone.
6. The distortion that's reported is that of the table that I get, except that an average's is
   measured from the unrounded mean.
7. A valid table is always blended, and never refused, even if a limit can't be met.
8. A withheld row leaves no trace: the released rows and the distortions are exactly what I'd get if
   it had never been in the table. A bad cell in it is still refused.
9. A table where nobody stands out comes back with all its values, and with distortions of 0. So
   does any set of rows with the same blanks, stand-ins and tops in which nobody stands out,
   whatever the other rows are. Both need the crowds to keep the limits. Equal numbers are the same
   value, however they're spelled.
10. If the groups that the released rows would have without limits keep the limits, the answer is
    the same as without them. So no limits, or only limits of 100, change nothing.
11. No message holds a cell or a harmless value.
12. A released cell that matched a stand-in is still that stand-in, trimmed and spelled as in my
    list.
13. Changing a stand-in to another unused one, in both the list and the table, changes nothing else.
    The one exception is a blend that reads like a stand-in, where rule 10 wins, since a reader sees
    one crowd. With the stand-in `99`, the scores 98 and 100 average to `99`, and are in one crowd
    with the missing rows, which may keep a limit. With `NA` they're a crowd of their own, which may
    have to be mended.
14. Programs written for an earlier version of the package build unchanged. So no public record
    gains a field, and no public variant gains a case. They may get other groups, but without limits
    no table loses more than it did.

## Other rules
- Rows can be blended together if they have categories with a common ancestor, and blanks and the
  same stand-ins in the same fields. An outlier is never withheld just to lower the loss.
- A cell is missing if it's blank or matches one of its own field's stand-ins. Both are trimmed of
  ASCII whitespace and compared exactly, or in a column of numbers, as numbers if both are. The
  first match in the list wins, even if the cell is also a number or in the hierarchy.
- A stand-in that would be a blank cell in its column is ignored. One with too many digits or too
  large an exponent to be read as a number only matches its own spelling.
- A set of rows keeps a limit if no one value of its column is in more than its percentage of them.
  Blanks and harmless values have no limit, and count in the set's size. Sensitive cells and
  harmless values are trimmed of all the characters that make a number's cell blank, and then
  compared exactly as text.
- Groups that would be released with the same values count as one when deciding whether the answer
  without limits will do. That includes a blend that reads like a stand-in.
- On a table that needs a search without limits, a limit of 50 on a value that a fifth of the rows
  have may take three times as long as none. Tighter limits, or several, may take twelve times. For
  other tables, the times in README.md will do.
- If the same rows are released, a looser limit should lose about the same or less. So mending is
  tried with each limit rounded down to the simplest share that the rows keep, such as 1 in 5 for
  21%, with finer shares, and with the limits as they stand. What loses least is then improved.
- A group that's over a limit takes in the nearest groups that aren't over those shares, until it
  keeps them all, and is then divided. Groups whose rows all have the same values become one, which
  is halved while it's large, and the neighbors are chosen afresh. So mending may change any group
  among the rows that can be blended with it.
- If the rows are just over a simpler share, one more way is tried. Some at one edge of the table
  take all the excess, in larger crowds, so that the rest can be divided by that share.
- A table that `blend` would refuse gets its `Problem`, even if a limit is bad too.
- The withheld rows that would have been released without limits are also listed on their own.
- The loss is the sum of the chosen columns' distortions, and each column weighs the same.
- An outlier sets its column's scale, unless it's listed as a stand-in.
- An exchange is one record for another. A move takes a row from a group that has more than the
  minimum. A break-up gives each of a group's rows in turn to the neighbor where it adds the least
  loss.
- The improving goes on until nothing helps, however large the minimum and however long it takes, so
  no useful exchange or move that keeps the limits is left between neighbors. A change has to gain a
  hundred-millionth of a cell's detail.
- Limits aside, a row that's already in a crowd should be blurred only to keep company with rows
  that stand out, or because the table then loses less. So if the search blurs one, it's run again
  from groups that leave the crowds as they are. There, rows that stand out borrow the nearest that
  can be spared, or join a group, and the neighbors are chosen afresh. That answer is taken unless
  it loses more.
- The most remote row is the furthest from the center of the rows that are left, which has each
  column's mean or commonest category. Two rows are as far apart as what they'd lose as a pair.
- The search uses floats. It may take two numbers or two distances as equal if they agree to about
  15 digits, and two numbers if they differ by less than 1e-150 of their column's span.
- A group whose rows differ is never left whole if it could be divided into two that keep the
  minimum and a single limit. So without limits it has fewer than twice the minimum. With several
  limits, a way to divide it may be missed. Two groups may still be released with the same values.
- A group's neighbors are its 16 nearest when they're gathered, and if it loses something, the 16
  nearest that also do. Groups are as far apart as their most central rows.
- If some groups have the same values and lose nothing once the first exchanges are done, they count
  as one, and each group gains the 16 that are then nearest. A part that's split off has its group's
  neighbors.
- The same input always gives the same output.
- A column's span, variance, different values and decimal places are those of the released cells
  that aren't missing. A missing cell loses nothing and counts in the mean. If nothing is released,
  every distortion is 0.
- An average that's halfway between two roundings goes to the even one.
- Numbers are released with no exponent, plus sign or needless zeros, so a postal code should be a
  category. An exponent can be from -5,000 to 5,000.
- Chosen cells and a hierarchy's names are trimmed of ASCII whitespace, and otherwise have to match
  exactly. A cell may name a category at any level.
- A number's cell is also blank if it has nothing but Unicode spaces and zero-width ones.
- A name that's repeated next to itself in a path is one category.
- A minimum of 1 is allowed, and hides nobody.
- A problem with a cycle names a category that's in the cycle.
- A `Problem` gives a bad cell's row and column, and never its contents.
