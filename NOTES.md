# Notes

## Open questions about the spec
None.

## Rules that must always hold
1. Nobody stands out: every released combination of the chosen fields is shared by at least the
   minimum number of rows, and those rows keep every limit, whatever spaces surround their sensitive
   cells.
2. Nothing false is released: each range or category covers the value that it replaced, and each
   average is its group's. A missing cell is never blended with a real value, and one that matched a
   stand-in is still that stand-in, trimmed and spelled as in my list.
3. My other fields come back untouched, with their own record, and in the order that I gave.
4. No record goes missing: each is either released once or listed as withheld, and is withheld only
   as follows. Take each set of rows that can be blended together. While a value is over its limit
   among those that are left, the last row that has any such value is withheld. If fewer than the
   minimum are then left, so are they.
5. An exchange, a move or a break-up is kept only if it reduces the loss, and the groups still keep
   the limits. Unless a limit makes it, no table loses more than by gathering and exchanges alone,
   or than it did in an earlier version.
6. The distortion that's reported is that of the table that I get, except that an average's is
   measured from the unrounded mean.
7. A valid table is always blended, and never refused, even if a limit can't be met.
8. A withheld row leaves no trace: the released rows and the distortions are exactly what I'd get if
   it had never been in the table. A bad cell in it is still refused.
9. A table where nobody stands out comes back with all its values, and with distortions of 0. So
   does any set of rows with the same blanks, stand-ins and tops in which nobody stands out,
   whatever the other rows are. Both need the crowds to keep the limits. Equal numbers are the same
   value, however they're spelled.
10. If the crowds that the released rows would have without limits keep the limits, the answer is
    the same as without them. Groups that would be released with the same values are one crowd.
11. No message holds a cell or a harmless value. A `Problem` gives a bad cell's row and column.
12. Changing a stand-in to another unused one, in both the list and the table, changes nothing else.
    The one exception is a blend that reads like a stand-in, where rule 10 wins. With the stand-in
    `99`, the scores 98 and 100 average to `99`, and are in one crowd with the missing rows, which
    may keep a limit. With `NA` they're a crowd of their own, which may have to be mended.
13. Programs written for an earlier version of the package build unchanged. So no public record
    gains a field, and no public variant gains a case.

## Other rules
- The same input always gives the same output.
- The loss is the sum of the chosen columns' distortions, and each column weighs the same.
- The improving goes on until nothing helps, however large the minimum and however long it takes. A
  change has to gain a hundred-millionth of a cell's detail.
- A group whose rows differ is never left whole if it could be divided into two that keep the
  minimum and a single limit. With several limits, a way to divide it may be missed.
- The search uses floats. It may take two numbers or two distances as equal if they agree to about
  15 digits, and two numbers if they differ by less than 1e-150 of their column's span.
- On a table that needs a search without limits, a limit of 50 on a value that a fifth of the rows
  have may take three times as long as none. Tighter limits, or several, may take twelve times.
  README.md lists the tables that are known to take longer.
- An average that's halfway between two roundings goes to the even one.
- Numbers are released with no exponent, plus sign or needless zeros, so a postal code should be a
  category. An exponent can be from -5,000 to 5,000.
- Chosen cells and a hierarchy's names are trimmed of ASCII whitespace, and otherwise have to match
  exactly. A number's cell is also blank if it has nothing but Unicode spaces and zero-width ones.
- A stand-in that would be a blank cell in its column is ignored. One with too many digits or too
  large an exponent to be read as a number only matches its own spelling.
- A cell may name a category at any level, and a name that's repeated next to itself in a path is
  one category.
- A minimum of 1 is allowed, and hides nobody.
- A table that `blend` would refuse gets its `Problem`, even if a limit is bad too.
- A problem with a cycle names a category that's in the cycle.
