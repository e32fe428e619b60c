# Notes

## Open questions about the spec
None.

## Rules that must always hold
1. Every entry that I read is the true value, correctly rounded.
2. When I read between rows as instructed, on a whole table or a part, either my answer is within
   the error that its section states, or I've been told that my number is outside these pages.
3. I never get more pages than I allowed, or a page over 80 characters by 60 lines, with or without
   `--backwards`. If the table won't fit, I'm told so and nothing is printed.
4. Every number in the range has a row to start from: no row is missing or printed twice.
5. What's on the page reads back as what was computed: shared digits give the right entry, and each
   difference leads to the next entry.
6. If I follow a worked example with the printed rows, I get its answer. A backward example's true x
   is correctly rounded.
7. When I read an exact value backwards as instructed, rounding a half either way, the true x is
   within the error listed for the x that I found. That includes section edges, repeated entries and
   the top of the sine table. An x at which two lines of the list meet is within both errors. In a
   part, it holds even where the true x is outside the part.
8. A part has exactly the whole table's rows from its start to its end, with the same entries.
9. The table that a refusal offers does print, in the pages that it says, and no table with more
   places would fit that limit with the same options.

## Other rules
- No section states an error of more than 1.5 units of the last place: at most half a unit each for
  the curve's bend, the rounding of the entries and the rounding of the reader's product.
- The tables are of common logarithms of 1 to 10, and sines of 0 to 90 decimal degrees.
- Reading between rows is along a straight line, with first differences.
- A table has 1 to 18 places.
- A full page is 60 lines, and a form feed parts it from the next.
- Steps are 1, 2 or 5 times a power of ten, and at most 0.1 or one degree. They change only at
  tenths or whole degrees.
- The instructions say how to bring any positive number, or the sine or cosine of any angle, into
  the whole table's range. A part has the same words, though the result may be outside it.
- The instructions count toward the page limit. Spare pages aren't used to make a table finer.
- A refusal offers the most places, of all from 1 to 18, that fit with the same function, range and
  options. In a part, that may be more than were asked for. If none fit, it has no such sentence.
- The row at which two sections meet is printed once, in the later one.
- An entry is printed in full at the top of each group of ten rows, and where its shared digits change.
- A worked example rounds halves up. The stated error holds whichever way a reader rounds them.

### With `--from` and `--to`
- X is a whole number of tenths from 1 to 10 for logarithms, or of degrees from 0 to 90 for sines.
  It's written as digits, with or without a point and more digits. Leading and trailing zeros don't
  matter. A sign, an exponent, a space or a bare point, as in "2.", is a wrong command line.
- An end that isn't given is the whole table's. The start has to be below the end.
- A wrong command line's message names each X that's wrong. If the ends are in the wrong order, it
  names the ones that were given.
- A part is designed and set by every other rule here, as if the table began and ended there. Its
  steps are the whole table's, its sections count from 1 and state the errors of their own rows, and
  the row at its end closes its last section, with no d.
- Each page's title ends with the range, without trailing zeros, unless that's the whole range.
- A part's instructions name both of its ends as the title does, even if only one was given: "To
  read between rows (only for x from 20 to 60):". The whole range has no such words.
- Only the part's pages count toward the limit. A refusal counts and offers tables of the same
  range, and doesn't name it.

### With `--backwards`
- Sections, steps and rows are the same. The pages gain instructions, a list of errors in x and a
  second example in each section, and those lines count toward the page limit.
- The reader has a value from the first entry to the last, with the table's places. They take the
  last row whose entry isn't above it, even where entries repeat, divide the units past that entry
  by d, round to as many places as d has digits, and add that fraction of a step. At the closing row
  they add nothing.
- If a part's last entry is below 1, the instructions ask for a value "(up to the last entry)".
- Two lines of the instructions cover other logs, or negative sines and cosines.
- The list cuts the range at every tenth or whole degree. A piece's error is the smallest w, of 1, 2
  or 5 times a power of ten, over which the true curve rises by at least the largest error that any
  section states. The rise is from the piece's upper end to w beyond it, or over the table's last w
  if that would pass its end. Neighbouring pieces with the same error share a line.
- A part's list goes by its own sections and its own end. Its last w may begin before the part does,
  but a w that would begin before the whole table is measured from the whole table's start.
- The second example reads the first one's answer backwards, so it may start from another row. Its
  fraction keeps all its places, the x found has those plus the step's, and the true x has two more.
  Its three numbers line up by its own longest label. Both examples stay with the section's first
  rows.
- If the second example starts from a part's closing row, it says "no d, so add nothing", and its
  fraction is 0, with no places. Its true x is the curve's, even if that's outside the part.
- The second example's count of units has no commas, as in column d, and says "1 unit" for one.
- A refusal gives the pages needed with the new lines, and offers the most places that fit with
  them, if any do. If the places asked for would fit without the option, its last sentence says so.
