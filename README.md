# tablemaker

Prints correctly rounded tables of common logarithms (1 to 10) or sines (0 to 90 degrees) for hand
use, with instructions and a worked example for each section. Build it with `stet build`, which
writes tmp/main.

    tmp/main log --places 5 --pages 4 > logarithms.txt
    tmp/main sin --places 4 --pages 1

Pages are plain text, 80 characters by 60 lines, with form feeds between them. Print them in a
fixed-width font. Here's the start of one section:

    Section 1: x from 1 to 1.1 in steps of 0.005. Error at most 1.14 units.

    Example: 1.01685 is 0.37 of a step past the row for 1.015.
        that row's entry                0.00647
        0.37 * 213 = 78.81, rounded         +79
        log 1.01685                     0.00726
        true value, to 2 more places    0.0072569

        x   log x   d |     x   log x   d |     x   log x   d |     x   log x   d
    ------------------+-------------------+-------------------+------------------
    1.000 0.00000 217 | 1.025 0.01072 212 | 1.050 0.02119 206 | 1.075 0.03141 201
    1.005    0217 215 | 1.030    1284 210 | 1.055    2325 206 | 1.080    3342 201

A table that won't fit is refused, and nothing is printed:

    $ tmp/main log --places 7 --pages 12
    tablemaker: log to 7 places won't fit: it needs 27 pages, and the limit is 12. A table to 6 places fits, in 10 pages.

The exit code is 1 for that, 2 for a wrong command line, and 3 if the output couldn't be written.
A closed pipe, as with `| head`, ends it quietly with 141.

| Places | 3 | 4 | 5 | 6 | 7 | 8 | 10 | 14 | 18 |
|-|-:|-:|-:|-:|-:|-:|-:|-:|-:|
| Pages of log | 1 | 2 | 4 | 10 | 27 | 80 | 1,172 | 117,002 | 23,400,002 |
| Pages of sin | 1 | 1 | 3 | 7 | 25 | 55 | 797 | 79,601 | 15,920,001 |

It writes about 100,000 pages a second, and holds only one page in memory.

## How it works
- **Spacing** (src/spacing.stet). Each section has the widest round step at which a bound on the
  curve's bend, its distance from the straight line between rows, is within half a unit of the last
  place. Its stated error is that bound, plus half a unit for the entries' rounding and half a unit
  for the reader's.
- **Entries** (src/engine.stet). A difference engine adds seven orders of 192-bit differences. It
  restarts from the series before its error bound passes 1/65,536 of a unit. An entry that's that
  close to halfway comes from the series instead, with as many bits as it takes.
- **Series** (src/series.stet). They're summed in interval arithmetic, with their tails bounded.
  There's no floating point anywhere.

## What's proved
The prover has no real numbers, so the proofs start from three pieces of textbook mathematics:

1. A logarithm or a sine is the sum of its power series. src/exact.stet defines a *true value* as
   that sum, in exact fractions, to 2^63 terms.
2. An eighth difference is at most step^8 times the largest eighth derivative.
3. A curve strays from a chord by at most step^2 / 8 times its largest second derivative.

The last two are in src/calculus.stet, and use the derivatives' formulas in src/curve.stet. The
series and those formulas are only tested. How the two theorems are written down is checked only by
reading: if one were wrong, the proofs that rest on it would still pass, and mean nothing.

Given all three, for both functions and 1 to 18 places:

- **Every entry that's passed to the code that sets the rows is correctly rounded,** and is the one
  for that row's x (from 1 and 2). This covers the interval arithmetic, the series' tails, the
  three-word sums, the engine's drift, its restarting in time, and the entries that are close to
  halfway. Turning the numbers into digits and columns is only tested.
- **Reading between two rows stays within the section's stated error,** which is never above 1.5
  units (from 1 and 3). That's for a reader who multiplies the difference by the exact fraction of a
  step, rounds a half either way, and adds it to the entry, for any number of up to 12 decimal
  places. Longer numbers, which the finest tables call for, are only tested. So is that the printed
  instructions and headings say this.
- **The plan leaves out no row.** The sections cover the range with no gap or overlap, and each row
  is planned onto exactly one page. That the printer sets each planned row is only tested.
- **A table is refused exactly when its planned pages are over the limit.** Only one that's within
  the limit, and has the function and places that were asked for, is passed to the printer.
- **The printer sends exactly the planned number of pages,** unless writing fails, and never more.
  There's one form feed between each two, and none inside one. A page has at most 60 lines, and a
  section's columns fit across 80 characters. That nothing but those pages reaches the output is
  only tested.

The proofs are about runs that don't panic. That none does, and that each ends, is only tested.

## What's checked at run time
Each of these stops the program, so that nothing wrong is printed:
- A line of more than 80 characters, or prose with a control character that could break the layout.
- A number that's too wide for its column.
- Series values that are less precise at a restart than the drift bound assumes.

## What's only tested
- **The series and the bounds.** The series are compared with other calculators. In every table, the
  eighth differences and the bend are measured at the ends of the sections, against the program's
  bounds.
- **That rows are no closer than they need to be,** so that a table is planned no longer than its
  bend requires. Every table's steps are compared with a model in floating point.
- **The printed rows.** Python scripts read them as a person would, and use their own arithmetic.
  They check every entry and difference up to 12 places, and sampled pages from start to end up to
  16. At 17 and 18 places they read the first 20 MB, and only slow/largest.py goes to the end.
- **The later sections of long tables.** In every table, Stet tests write each section's first,
  middle and last pages, and read them back. From 13 places on, they also check the entries that
  are close to halfway in one run of the engine at each section's end.
- **The instructions.** test/instructions.py takes the unit, the choice of row, the sign and the
  identities from the printed words, follows them, and checks the answers. That includes sines and
  cosines from -720 to 720 degrees, and logarithms of very large and very small numbers.
- **The worked examples.** Every one in every table is worked again from its printed rows.
- **The smaller table** that a refusal offers.
