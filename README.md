# tablemaker

tablemaker prints tables of logarithms and sines for people who calculate by hand. It was written
for a historical society's workshop on calculating before computers, where the organizer prints the
pages and learners work from them.

Every entry is correctly rounded. The pages say how to read between two rows, work an example, and
state how far out the answer can be. This guide shows how to print and use a table, and then says
[what's proved](#whats-proved) and [what's only tested](#whats-only-tested).

## Printing a table
Build the program, which writes tmp/main, and then ask it for a table:

    $ stet build
    $ tmp/main log --places 5 --pages 4 > logarithms.txt

- The first word chooses the function. `log` gives the common logarithms of 1 to 10, and `sin` gives
  the sines of 0 to 90 degrees, with decimal fractions of a degree.
- `--places` is the number of decimal places in each entry, from 1 to 18. More places usually
  need closer rows, and so more pages.
- `--pages` is the most pages that you're willing to print, instructions included. It's only a
  limit, so spare pages don't make a table any finer.

The pages are plain text, 80 characters by 60 lines, with a form feed between each two. Print them
in a fixed-width font.

The first page begins with the instructions. The rows follow in *sections*, each of which has one
*step* from row to row. In logarithms.txt, the first section starts like this:

    Section 1: x from 1 to 1.1 in steps of 0.005. Error at most 1.14 units.

    Example: 1.01685 is 0.37 of a step past the row for 1.015.
        that row's entry                0.00647
        0.37 * 213 = 78.81, rounded         +79
        log 1.01685                     0.00726
        true value, to 2 more places    0.0072569

        x   log x   d |     x   log x   d |     x   log x   d |     x   log x   d
    ------------------+-------------------+-------------------+------------------
    1.000 0.00000 217 | 1.025 0.01072 212 | 1.050 0.02119 206 | 1.075 0.03141 201
    1.005    0217 215 | 1.030    1284 210 | 1.055    2325 206 | 1.080    3342 201

Blank leading digits are those of the nearest full entry above, so log 1.005 is 0.00217. A *unit* is
one in the last place, which is 0.00001 here, and column d counts the units to the next entry. To
read between rows, you add the right fraction of d, as if the curve were straight between them.

### When a table won't fit
A table that needs too many pages is refused, and none of it is printed. The message offers the most
places that would fit, if any would:

    $ tmp/main log --places 7 --pages 12
    tablemaker: log to 7 places won't fit: it needs 27 pages, and the limit is 12. A table to 6 places fits, in 10 pages.

These are the pages that each whole table needs:

| Places | 3 | 4 | 5 | 6 | 7 | 8 | 10 | 14 | 18 |
|-|-:|-:|-:|-:|-:|-:|-:|-:|-:|
| Pages of log | 1 | 2 | 4 | 10 | 27 | 80 | 1,172 | 117,002 | 23,400,002 |
| Pages of sin | 1 | 1 | 3 | 7 | 25 | 55 | 797 | 79,601 | 15,920,001 |

The program writes about 100,000 pages a second, and holds only one page in memory.

### Exit codes
The exit code is 0 for a table that was printed, 1 for one that won't fit, 2 for a wrong command
line, and 3 if a table or the help couldn't be written. A closed pipe, as with `| head`, ends the
program quietly with 141. `tmp/main --help` lists the options.

## Printing just a part
`--from X` and `--to X` choose a *part* of a table, by where it starts and ends. Either may be given
alone, and the other end is then the whole table's. Seven-place logarithms take 27 pages, but those
from 2 to 3 take 5:

    $ tmp/main log --places 7 --pages 5 --from 2 --to 3 | head -1
    COMMON LOGARITHMS TO 7 PLACES, FROM 2 TO 3                           page 1 of 5

X is a plain decimal number: a whole number of tenths from 1 to 10 for logarithms, or of degrees
from 0 to 90 for sines. 2, 2.0 and 2.00 are the same. Any other X, or a start that isn't below the
end, is a wrong command line. Giving the whole range is the same as giving neither option.

A part has the whole table's rows and entries. Its sections are numbered from 1, each states the
error for its own rows, and its last row has no d. Only its own pages count toward the limit, and a
refusal offers tables of the same range:

    $ tmp/main log --places 7 --pages 4 --from 2 --to 3
    tablemaker: log to 7 places won't fit: it needs 5 pages, and the limit is 4. A table to 6 places fits, in 2 pages.

The offer is the most places that fit. That can be more than you asked for, since a finer part may
have fewer sections, and so fewer examples. `log --pages 1 --from 1.5 --to 2 --backwards` is refused
at 4 places, and offers 5.

A part can't answer for a number outside its range, so its instructions name both ends:

    To read between rows (only for x from 20 to 60):

That x is the one that you look up, after moving the point or changing the angle. These pages give
cos 40, which is sin 50, but not cos 10, which is sin 80.

With `--backwards`, the list of errors covers just the part, and only a value from its first entry
to its last can be read. If that last entry is below 1, the instructions say to stop there. So for
an exercise in multiplying, choose a range that has the product's digits as well as the factors'.

## Reading backwards
With `--backwards`, the pages also say how to find x from its log, or an angle from its sine. The
rows are the same. The first page gains instructions and a list of errors in x, and each section
gains a second example, which reads the first one's answer backwards.

Those lines count toward the page limit, and add at most one page to a whole table:

    $ tmp/main sin --places 5 --pages 3 --backwards
    tablemaker: sin to 5 places won't fit: it needs 4 pages, and the limit is 3. A table to 4 places fits, in 2 pages. Without --backwards, a table to 5 places fits, in 3 pages.

### A product from start to end
To multiply 2.345 by 67.89, print `tmp/main log --places 5 --pages 4 --backwards`. These are the
rows that you'll need, with their shared digits filled in:

       x   log x   d    step
    1.59 0.20140 272    0.01
    2.34 0.36922 369    0.02
    6.75 0.82930 321    0.05

1. **Find log 2.345.** It's 0.25 of a step past the row for 2.34, and 0.25 * 369 rounds to 92 units.
   So it's 0.36922 + 0.00092 = 0.37014.
2. **Find log 67.89.** Move the point to get 6.789, which is 0.78 of a step past the row for 6.75.
   0.78 * 321 rounds to 250 units, so log 6.789 is 0.83180, and log 67.89 is 1.83180.
3. **Add the logs.** 0.37014 + 1.83180 = 2.20194. Subtract two 1s to reach 0.20194.
4. **Read that backwards.** It's 54 units past the row for 1.59. That row's d has three digits, so
   round 54 / 272 to three places, 0.199. Then x is 1.59 + 0.199 * 0.01 = 1.59199.
5. **Move the point** one place right for each 1 subtracted. The product is 159.199.

The true product is 159.20205. The list gives an error of 0.0001 for x from 1.4 to 2.8, which moves
with the point to 0.01. But that's for an exact value, and this one is the sum of two readings, each
of which may be out by as much as its section states. Each can cost about the listed error again, so
trust this product to about 0.03.

## What's proved
The prover has no real numbers, so the proofs start from four pieces of textbook mathematics:

1. A logarithm or a sine is the sum of its power series. src/exact.stet defines a *true value* as
   that sum, in exact fractions, to 2^63 terms.
2. An eighth difference is at most step^8 times the largest eighth derivative.
3. A curve strays from a chord by at most step^2 / 8 times its largest second derivative.
4. Within its whole table, each curve rises, and does so ever more slowly.

The last three are at the top of src/calculus.stet, and 2 and 3 use the derivatives' formulas in
src/curve.stet. src/inverse.stet uses the rising to say where a true x lies. How those theorems are
written down is checked only by reading: if one were wrong, the proofs that rest on it would still
pass, and mean nothing.

Given all four, these hold for both functions, 1 to 18 places, whole tables or parts, and with or
without `--backwards`. The two about reading cover only an x of up to 12 decimal places, and none
says anything of a run that panics or never ends.

- **Every entry that's worked out for a row is correctly rounded** (from 1 and 2). This covers the
  interval arithmetic, the series' tails, the three-word sums, the engine's drift, its restarting in
  time, and the entries that are close to halfway.
- **Reading between two rows stays within the section's stated error,** which is never above 1.5
  units (from 1 and 3). The reader uses the exact fraction of a step, and may round a half either
  way.
- **Reading an exact value backwards finds an x that's within its listed error of the true one**
  (from 1, 3 and 4). That's for any value from the first entry to the last, even where entries
  repeat or the true x is outside a part. The reader may round a half either way. The list has a
  line for every x, and where two lines meet, both errors hold. One case is checked on every call
  instead: a part's last entry, whose true x may be past the part's end.
- **The true x that's worked out for a value is correctly rounded** (from 1 and 4).
- **The plan leaves out no row.** The sections cover the table's range with no gap or overlap, and
  each row is planned onto exactly one page.
- **A table is refused exactly when its planned pages are over the limit.** Otherwise the printer
  gets the plan for the table that was asked for.
- **The table that's chosen for a refusal's offer has the most places whose planned pages fit,** for
  the same range and options, and its count of pages is that plan's. There's no such offer only if
  none fits.
- **The printer sends exactly the planned number of pages,** unless writing fails, and never more.
  There's one form feed between each two, and none inside one. A page has at most 60 lines, and a
  section's columns fit across 80 characters.

## What's checked at run time
Each of these stops the program, so that nothing wrong is printed:
- A line of more than 80 characters, or prose with a control character that could break the layout.
- A number that's too wide for its column.
- Series values that are less precise at a restart than the drift bound assumes, or too rough to
  settle an error in x or a true x.
- A part whose last entry has its true x beyond the listed error. A test tries every end.
- Instructions that don't fit on the first page, or a backward example whose row isn't on its page.

## What's only tested
The proofs leave out everything in this list.

- **The series and the derivatives' formulas,** which the proofs start from. The series are compared
  with other calculators. In every whole table, the eighth differences and the bend are measured at
  the ends of the sections, against the program's bounds.
- **An x of more than 12 decimal places,** read forwards or found backwards. Reading backwards gives
  such an x from 12 places on for logarithms, and from 14 for sines. So in the finest tables, most
  readings are outside the proof.
- **That rows are no closer than they need to be,** so that a table is planned no longer than its
  bend requires. Every whole table's steps are compared with a model in floating point.
- **That a part has the whole table's steps,** and so the same rows. Generated parts are compared
  with whole tables: their steps up to 18 places, and their printed rows up to 6. test/parts.py
  compares chosen parts up to 8 places, and reads them forwards and backwards.
- **The printed rows:** each row's x, digits and d, the headings above them, and that every planned
  row is printed. Python scripts read them as a person would, and use their own arithmetic. In whole
  tables, they check every entry and difference up to 12 places, and sampled pages from start to end
  up to 16. At 17 and 18 places they read the first 20 MB, and only slow/largest.py goes to the end.
- **The later sections of long tables.** In every whole table and in generated parts, Stet tests
  write each section's first, middle and last pages, and read them back. From 13 places on, they
  also check the entries that are close to halfway in one run of the engine at the end of each
  section of a whole table.
- **The instructions.** test/instructions.py takes the unit, the choice of row, the sign and the
  identities from the printed words, follows them, and checks the answers. That includes sines and
  cosines from -720 to 720 degrees, and logarithms of very large and very small numbers. It
  reads generated parts too, which have to turn away exactly the numbers that are outside them.
- **Reading backwards from the pages.** test/backwards.py follows the instructions for every value
  up to 5 places, and for values around each tenth or degree up to 12. It also tries other logs,
  negative sines and cosines. From 13 places on, Stet tests try values around the edges of the
  sections and of the list's lines.
- **The list of errors in x:** how it's printed, and that each error is the smallest that its rule
  allows. Every whole table's list is compared with a model, and so are those of generated parts.
- **The worked examples,** forwards and backwards. Every one in every whole table is worked again
  from its printed rows, and so are those of generated parts and of short ones with few places.
- **The command around the table:** reading the options, the exit codes, and that nothing but the
  pages reaches the output.
- **A refusal's message:** that it names the chosen table, and that asking for that prints as many
  pages as it says. The offer of a table without `--backwards` is only tested too.
- **That every run ends, and doesn't panic.**

## How it works
src/main.stet reads the options. src/design.stet plans every page before any row is worked out,
src/page_limit.stet refuses a plan that's too long, and src/printer.stet prints one that fits.

- **Spacing** (src/spacing.stet). Each section has the widest round step at which a bound on the
  curve's bend, its distance from the straight line between rows, is within half a unit of the last
  place. Its stated error is that bound, plus half a unit for the entries' rounding and half a unit
  for the reader's.
- **Entries** (src/engine.stet). A difference engine adds seven orders of 192-bit differences. It
  restarts from the series before its error bound passes 1/65,536 of a unit. An entry that's that
  close to halfway comes from the series instead, with as many bits as it takes.
- **Series** (src/series.stet). They're summed in interval arithmetic, with their tails bounded.
  There's no floating point anywhere.
- **Errors in x** (src/x_errors.stet). Reading forwards from the x that was found gives the reader's
  value back, so the curve there is within the section's stated error of it. The listed error is a
  round width over which the curve rises by that much, where it's flattest.
- **True x** (src/inverse.stet). A backward example's last line is found by bisection on the series.

## Working on the program
`stet prove --thorough` checks the proofs, and `stet test --thorough --scripts` runs the tests.
NOTES.md has the rules that a change has to keep.

- Each module's tests are beside it in src/, and its longer lemmas are in src/proofs/. The pages in
  src/expected/ are the owner's samples.
- The scripts in test/ run the built program. What they share is in test/helpers/.
- slow/largest.py prints the longest tables to their ends. It takes twenty minutes or more, so you
  have to run it yourself, with `PROGRAM=tmp/main slow/largest.py`.
