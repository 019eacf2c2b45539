# Reviews

## 2027-01-09, at f0d6ee6
I found two bugs, both about time with limits. I found no wrong answer and no panic.

### What I tried
All of it went through `blend_with_stand_ins`, from a separate program.
- 270,000 random tables of up to 150 rows, with every method, blanks, stand-ins, ties, odd spellings,
  huge numbers and up to three limits. An exact model agreed on the crowds, the withheld rows, the
  averages and the distortions. Rules 8, 9 and 10 of NOTES.md held. Rule 13 failed three times, each
  time as in the first question below.
- 130,000 small tables under one limit, by brute force. No useful exchange or move was left, and no
  group of up to 12 rows could be divided.
- Malformed numbers, Unicode spaces, `-0`, `1e-5000`, and stand-ins such as `.` and `1..2`.
- The times of about 4,000 tables of 20,000 to 250,000 rows, most of them with and without limits.

### Bugs
The times are from a release build that added the package as README.md says. A plain build's are
much the same. Rows count from `i` = 0, and `/` rounds down.

**1. A limit of 50 can take minutes on one column with five values.**

Input: `score` is `i % 5`, as an `:average`, with a minimum of 5. `illness` is `flu` if
`(i / 5) % 40` is below 28 where the score is 4, or below 3 for the other scores, and otherwise
`none`. So a fifth have flu. The limit is 50 on `illness`, with `none` harmless.

Right: about a second for 100,000 rows. Nobody stands out in this table, so NOTES.md holds it to
README.md's times, which are 0.09 to 1.2 s for such tables with a minimum of 2 or 5.

It did this, and gave a good answer in the end:

| Rows | Method | No limit | The limit |
|-|-|-|-|
| 50,000 | `:average` | 0.1 s | 0.3 s |
| 100,000 | `:average` | 0.4 s | **29 s** |
| 250,000 | `:average` | 1 s | **408 s** |
| 100,000 | `:range` | 0.2 s | 0.6 s |

Random tables of 100,000 rows in this shape took 21 to 57 s, with minimums of 2, 5 and 10. Others
that look much the same took under a second.

**2. Limits on columns that follow a chosen one take 15 to 56 times as long as none.**

Input: 100,000 rows. With `a = i % 73`, `age` is `18 + a`, and `income` is `i * 7919 % 100003`, as an
`:average`. With `d = [-2, -1, -1, 0, 0, 0, 1, 1, 2]`, `band1` is `a * 5 / 73 + d[i % 9]` and `band2`
is `a * 5 / 73 + d[(i / 9) % 9]`, both clamped to be from 0 to 4. `code` is `i % 101`. No band is in
more than 23% of the rows, no code is in more than 1%, and no row is withheld.

Right: at most three times as long as with no limits, as NOTES.md says of a table that needs a
search. README.md's worst case is 12 times, for three or four limits with no room to spare.

It did this:

| Age as | Minimum | Limits | No limits | With them |
|-|-|-|-|-|
| `:range` | 5 | 25 on both bands, and 2 on `code` | 3.2 s | **181 s** |
| `:range` | 100 | 30 on both bands | 0.9 s | **35 s** |
| `:average` | 100 | 25 on `band1` | 0.8 s | **12 s** |

Random tables with such bands and a skewed code took up to 240 s, against 2 s.

### For the owner to decide
README.md or NOTES.md names each of these, but each could hurt a user. The minimum is 2 unless it's
given, and a limit is 50 with `none` harmless.
1. **Should a stand-in's spelling decide whether a limit is kept?** Average (98, flu), (100, flu),
   (99, none), (99, none), (10, none) and (11, none), with the stand-in `99`. The first four all read
   `99`, and the distortion is 0.0002. Yet both people who gave a high score have flu, and analysts
   will take them as missing. With `NA` for `99`, the groups are mended and the distortion is 0.67.
   That breaks the ticket's "must hold" 2.
2. **Should a limit see through spellings?** A crowd of `flu` and `Flu` keeps it. So does one of `1`
   and `1.0`, and one of `flu` with and without a no-break space after it, which the keeper can't see.
3. **Should a blank dilute a secret?** A crowd of `flu` and a blank keeps the limit, though everyone
   in it who answered has flu.
4. **Should an empty release report no distortion?** A limit of 10 on six rows, with no harmless
   value, withholds them all. The call succeeds with distortions of 0, which looks perfect to a
   caller who checks only those.
5. **Should an unlisted stand-in lower the distortion?** The ages 20, 24, 56 and 60 report 0.1. Add two
   of 999, and the same ranges report 0.003.
6. **Should rare stand-ins cost their rows?** One `NA`, one `999` and one blank are all withheld,
   though they're enough for a crowd of missing ages.
7. **Is a large minimum fast enough?** 30,011 rows of four skewed columns, with a minimum of 2,000 and
   no limits, took 36 s.

## 2027-01-09, again, at 20c040f
I found two bugs, both of which lose detail for no reason. No promise about privacy was broken, and
nothing panicked. The code hasn't changed since the review above, so its bugs and questions stand.

### What I tried
I looked where that review didn't, from separate programs.
- Tables built from a known answer, and one table under each of a run of percentages. These found
  the bugs.
- Rule 14 of NOTES.md. On 20,000 random tables, `blend` or `blend_with_limits` gave the same answers
  and messages as before stand-ins, and `blend` as before limits. `blend` was about as fast.
- 100,000 random lists of paths against a model, with blanks, repeats, second parents and cycles,
  and a chain and a cycle of 500,000 names. The right ones were refused.
- 20,000 small tables with no limit, two or three, by brute force. No useful exchange or move was
  left.
- An importer built for JavaScript and for Wasm. On 3,060 tables, both agreed with the native build.
- The times of 1,500 tables of 30,000 rows, with many ties, up to ten columns, minimums of up to
  500, or thousands of secrets. The slowest, at 100,000 rows, took 87 s for ten columns and a
  minimum of 500.

### Bugs
README.md says that the groups may not be the best possible. I count these anyway, since the first
is what the ticket at 3526592 called a fault, and the package's own answer shows up the second. Both
are from a release build. Rows count from `i` = 0, and `/` rounds down.

**1. One rare town can cost 39% of the rows their town.**

Input: 5,001 rows, with a minimum of 3 and no limits. The one column is `town`, which is `t` and
then `i / 5`. Each of `t0` to `t1000` is directly under `England`. So 1,000 towns have five rows
each, and the last has one.

Right: three rows become `England`, with a distortion of 0.0006. One town can spare two rows for the
lone one, and everyone else is already in a crowd. Without the last row, the package changes nothing.
tests/search.tests expects that "one outlier blurs only its own group".

It released **1,953** rows as `England`, with a distortion of 0.39. Other tables do the same:

| Table | Minimum | Rows that need blurring | Rows blurred |
|-|-|-|-|
| 3,801 rows, with the town `i / 19` | 10 | 10 | **1,640** |
| 661 rows, with the age `18 + i / 11` as a `:range` | 10 | 12 | **529** |
| 100,000 random rows, in 3,000 categories of uneven sizes under one top | 10 | 1,853 | **10,535** |

**2. Loosening a limit from 20 to 21 loses 4 to 11 times as much detail.**

Input: `age` is `18 + i % 73` and `income` is `i * 7919 % 100003`, with a minimum of 3. `illness` is
`flu` if `i % 5` is 0, and otherwise `none`. The one limit is on `illness`, with `none` harmless. No
row is withheld under any of these limits.

Right: about the loss that a limit of 20 gives, or less, since the package's own answer for 20 keeps
21, 22 and 23 too. The ticket at 92cad4e asks for groups "losing as little as you can", and README.md
tells a keeper that it's tight limits which cost detail.

The distortions added up to these:

| Rows | Both columns as | A limit of 20 | 21 | 22 | 23 |
|-|-|-|-|-|-|
| 500 | `:range` | 0.22 | **0.83** | 0.64 | 0.47 |
| 5,000 | `:range` | 0.056 | **0.27** | 0.16 | 0.16 |
| 5,000 | `:average` | 0.0026 | **0.029** | 0.012 | 0.014 |
| 100,000 | `:range` | 0.0056 | **0.020** | 0.0088 | 0.0066 |

In the second of those, a limit of 20 gave crowds of five, and a median age range of 2 years. With
21, 3,853 rows were in crowds of 50 to 100, and the median was 12 years. Random ages and incomes did
the same. So did 41 against 40 where two fifths have flu, and 51 against 50 where half do.

### For the owner to decide
Each follows the rules as they're written, but could hurt a user.
1. **Should two places with one name be taken as one?** With the paths `[Atlanta, Georgia, USA]`,
   `[Austin, Texas, USA]` and `[Tbilisi, Georgia]`, rows from Tbilisi and Austin are both released as
   `USA`, with no warning. README.md doesn't say that a name has to be unique across all levels.
2. **Should the rows that are withheld for a limit always be the last?** Take 5,000 rows with the age
   `18 + i / 70`, and flu if `i % 5` is below 2. With a minimum of 3 and a limit of 25, everyone over
   53 who has flu is withheld, and nobody younger. So a sorted table gains a trend that it never had.
   README.md only advises shuffling to hide the order.
3. **Should withholding stop just at the limit?** Give bug 2's 5,000 rows flu if `i % 5` is below 2,
   and use ranges. A limit of 33 leaves exactly 33% with flu, which puts nearly every row in a crowd
   of 100, and loses 0.37. A limit of 25 withholds 1,000 rows in place of 523, but loses only 0.05.
4. **Should an average round a rare value away?** With a minimum of 200, one `1` among 999 of `0` is
   released as 1,000 of `0`, so the table says that it never happened.
