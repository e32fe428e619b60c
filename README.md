# tablemaker

Prints correctly rounded tables of common logarithms (1 to 10) or sines (0 to 90 degrees) for hand
use, with instructions and a worked example for each section. Build it with `stet build`, which
writes tmp/main.

    tmp/main log --places 5 --pages 4 > logarithms.txt
    tmp/main sin --places 4 --pages 1

Pages are plain text, 80 characters by 60 lines, with form feeds between them. Print them in a
fixed-width font. Here's the start of one section:

    Section 1: x from 1 to 1.1 in steps of 0.005. Error at most 1.14 units.

    Example: 1.01685 is 0.37 of a step past the row for 1.015.
        that row's entry                0.00647
        0.37 * 213 = 78.81, rounded         +79
        log 1.01685                     0.00726
        true value, to 2 more places    0.0072569

        x   log x   d |     x   log x   d |     x   log x   d |     x   log x   d
    ------------------+-------------------+-------------------+------------------
    1.000 0.00000 217 | 1.025 0.01072 212 | 1.050 0.02119 206 | 1.075 0.03141 201
    1.005    0217 215 | 1.030    1284 210 | 1.055    2325 206 | 1.080    3342 201

A table that won't fit is refused, and nothing is printed:

    $ tmp/main log --places 7 --pages 12
    tablemaker: log to 7 places won't fit: it needs 27 pages, and the limit is 12. A table to 6 places fits, in 10 pages.

The exit code is 1 for that, 2 for a wrong command line, and 3 if the output couldn't be written.

| Places | 3 | 4 | 5 | 6 | 7 | 8 | 10 | 14 | 18 |
|-|-:|-:|-:|-:|-:|-:|-:|-:|-:|
| Pages of log | 1 | 2 | 4 | 10 | 27 | 80 | 1,172 | 117,002 | 23,400,002 |
| Pages of sin | 1 | 1 | 3 | 7 | 25 | 55 | 797 | 79,601 | 15,920,001 |

It writes about 100,000 pages a second, and holds only one page in memory.

## How it works
- **Spacing** (src/spacing.stet). Each section has the widest round step at which the curve stays
  within half a unit of the last place from the straight line between rows. Its stated error is that
  bend, plus half a unit for the entries' rounding and half a unit for the reader's.
- **Entries** (src/engine.stet). A difference engine adds seven orders of 192-bit differences. It
  restarts from the series before its error bound passes 1/65,536 of a unit. An entry that's that
  close to halfway comes from the series instead, with as many bits as it takes.
- **Series** (src/series.stet). They're summed in interval arithmetic, with their tails bounded.
  There's no floating point anywhere.

## What's proved
- The engine's three-word sums and differences are exact.
- When the engine rounds a value itself, the result is the nearest whole unit to every number within
  1/65,536 of a unit of that value. That the true value is so close is only tested.
- If two entries are correctly rounded and the curve stays within the section's bend, a reader who
  follows the instructions is within the stated error, which is never above 1.5 units. That the
  curve does stay within the bend is only tested.
- A table is refused exactly when its planned page count is over the limit, and only one within the
  limit is passed to the printer. That the printer then writes that many pages is only tested.
- The plan for a section puts each of its rows on exactly one page.

## What's only tested
- The interval arithmetic, the series, and the bounds on derivatives and on the engine's drift. The
  bounds rest on calculus that's explained in comments, and are compared with measured errors.
- The printed pages. A Python script reads them as a person would, and checks entries, differences,
  examples, page sizes, and interpolation in mid-step against its own arithmetic. It checks every
  row up to 8 places, and a sample of pages from 9 to 18. Above 14 places, only slow/largest.py
  follows a table to its end.

At run time, each restart checks that its series values are as precise as the drift bound assumes,
and a number that's too wide for its column stops the program rather than losing a digit.
