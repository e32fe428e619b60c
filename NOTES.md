# Notes

## Rules that must always hold
1. Every entry that I read is the true value, correctly rounded.
2. When I read between rows as instructed, on a whole table or a part, either my answer is within
   the error that its section states, or I've been told that my number is outside these pages.
3. I never get more pages than I allowed, or a page over 80 characters by 60 lines, with or without
   `--backwards`. If the table won't fit, I'm told so and nothing is printed.
4. Every number in the range has a row to start from: no row is missing or printed twice.
5. What's on the page reads back as what was computed: shared digits give the right entry, and each
   difference leads to the next entry.
6. If I follow a worked example with the printed rows, I get its answer. A backward example's true x
   is correctly rounded.
7. When I read an exact value backwards as instructed, rounding a half either way, the true x is
   within the error listed for the x that I found. That includes section edges, repeated entries and
   the top of the sine table. An x at which two lines of the list meet is within both errors. In a
   part, it holds even where the true x is outside the part.
8. A part has exactly the whole table's rows from its start to its end, with the same entries.
9. The table that a refusal offers does print, in the pages that it says, and no table with more
   places would fit that limit with the same options.

## Other rules
These are the ones that neither SPEC.md nor README.md gives.

### The command line
- If an option is repeated, the last one counts.
- X is written as digits, with or without a point and more digits. Leading and trailing zeros don't
  matter. A sign, an exponent, a space or a bare point, as in "2.", is a wrong command line.
- A wrong command line's message names each X that's wrong. If the ends are in the wrong order, it
  names the ones that were given.
- A refusal doesn't name the range. If the places asked for would fit without `--backwards`, its
  last sentence says so.

### Rows
- Steps are 1, 2 or 5 times a power of ten, and at most 0.1 or one degree. They change only at
  tenths or whole degrees.
- The row at which two sections meet is printed once, in the later one.
- An entry is printed in full at the top of each group of ten rows, and where its shared digits
  change.
- A part is designed and set as if the table began and ended there. Each page's title ends with its
  range, without trailing zeros, and its instructions name both ends in the same way, even if only
  one was given.

### Instructions
- They say how to bring any positive number, or the sine or cosine of any angle, into the whole
  table's range. With `--backwards`, two more lines cover other logs, or negative sines and cosines.
  A part has the same words, though the result may be outside it.
- To read backwards, the reader has a value with the table's places. They take the last row whose
  entry isn't above it, even where entries repeat, divide the units past that entry by d, round to
  as many places as d has digits, and add that fraction of a step. At the closing row they add
  nothing.

### The list of errors in x
- The list cuts the range at every tenth or whole degree. A piece's error is the smallest w, of 1, 2
  or 5 times a power of ten, over which the true curve rises by at least the largest error that any
  printed section states. Neighbouring pieces with the same error share a line.
- The rise is from the piece's upper end to w beyond it, or over the last w of what's printed if
  that would pass its end. That may begin before a part does, but a w that would begin before the
  whole table is measured from the whole table's start.

### Worked examples
- An example rounds halves up, and stays with its section's first rows.
- The second example may start from another row than the first. Its fraction keeps all its places,
  the x found has those plus the step's, and the true x has two more. Its three numbers line up by
  its own longest label. Its count of units has no commas, and says "1 unit" for one.
- If it starts from a part's closing row, it says "no d, so add nothing", and its fraction is 0,
  with no places. Its true x is the curve's, even if that's outside the part.
