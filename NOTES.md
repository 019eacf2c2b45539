# Notes

## Open questions about the spec
- **Which records "had to" be withheld?** Only those that can't be in any group: fewer than the
  minimum have categories with a common ancestor and blanks in the same fields. An outlier is never
  withheld just to lower the loss.
- **What is "the loss"?** The spec names no measure. It's the sum of the chosen columns'
  distortions, which README.md defines, and every chosen column weighs the same.
- **Is an "exchange" always one record for another?** Here it is, so it never changes a group's size.

## Rules that must always hold
1. Nobody stands out: every released combination of the chosen fields is shared by at least the
   minimum number of rows.
2. Nothing false is released: each range or category covers the value that it replaced, and each
   average is its group's.
3. My other fields come back untouched, with their own record, and in the order that I gave.
4. No record goes missing: each is either released once or listed as withheld, and is withheld only
   if too few others could be blended with it.
5. An exchange is kept only if it reduces the loss.
6. The distortion that's reported is that of the table that I get.
