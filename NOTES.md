# Notes

## Open questions about the spec
- **How accurate is "that accuracy"?** The spec has the organizer choose only the places. Here a
  table of N places keeps the error from the curve's bend within half a unit of the last place.
  With the rounding of the entries and of the reader's own product, no section states more than
  1.5 units.
- **Which logarithm, and which angles?** Common logarithms of 1 to 10, and sines of 0 to 90 decimal
  degrees, since every other value follows from those.
- **Which interpolation?** Straight-line, with first differences. Second differences would make
  long tables much shorter, but are harder to teach.
- **How many places?** The spec gives no limit, but an entry is one machine word, so the command
  takes 1 to 18. At 18 places a table already has millions of pages.
- **How many lines does the society's printer take?** A full page here is 60 lines and then a form
  feed. A printer that takes fewer, or that ejects the sheet itself after line 60, would use two
  sheets for it, and so pass the page limit. Shorter pages would avoid that, but make the
  tables longer.

## Rules that must always hold
1. Every entry that I read is the true value, correctly rounded.
2. When I read between rows as instructed, my answer is within the error that its section states.
3. I never get more pages than I allowed. If the table won't fit, I'm told so and nothing is printed.
4. Every number in the range has a row to start from: no row is missing or printed twice.
5. What's on the page reads back as what was computed: shared digits give the right entry, and each
   difference leads to the next entry.
6. If I follow a worked example with the printed rows, I get its answer.

## Other rules
- Steps are 1, 2 or 5 times a power of ten, and at most 0.1 or one degree. They change only at
  tenths or whole degrees.
- The instructions say how to bring any positive number, or the sine or cosine of any angle, into
  the table's range.
- The instructions count toward the page limit. Spare pages aren't used to make a table finer.
- The row at which two sections meet is printed once, in the later one.
- An entry is printed in full at the top of each group of ten rows, and where its shared digits change.
- A worked example rounds halves up. The stated error holds whichever way a reader rounds them.
