# Reviews

## 2027-01-09, after `--from` and `--to` (ace16db)
**No bug found.** I read the built program's pages with a separate reader, in 60-digit arithmetic.

- **Tables.** About 36,000 were read from end to end: whole ones up to 10 places, every range up to
  4, every single tenth or degree up to 12, and random ranges up to 9. I checked every row's x and
  d, the page sizes and both examples. At sampled rows and section edges, I checked the entry, and
  read forwards and backwards with halves going both ways.
- **Every range from 5 to 18 places,** with `--backwards`, as far as its first examples. None
  panicked, those examples' true values were right, and each last entry's true x was within its
  listed error.
- **The longest tables.** Both 18-place tables, and parts of 13 to 16 and 18 places, ran to their
  ends with `--backwards`. The sampled entries were right. The slowest took about two minutes.
- **Parts and limits.** 400 random parts had the whole table's rows. About 770 page limits, at and
  below the need, gave the right table or the right offer. All 16 given cases match.
- **Odd use.** Empty, signed, huge, very long and non-ASCII values of X, ends in the wrong order, a
  full disk and a closed output all gave the documented exit codes.

### For the owner to decide
1. **Should a part warn that a number past its end can't be read forwards?** In
   `sin --places 5 --pages 9 --from 20 --to 60`, the page says "cos x = sin (90 - x)" and "Find the
   last row whose x is not above your number". For cos 10, that leads to the closing row, 0.86603,
   and the true value is 0.98481. The title, the heading and the missing d are the only warnings.
   With `--backwards`, the first page also says "If it has no d, add nothing", which a beginner
   could carry over. Only the backward instructions say where to stop. It isn't a bug, since the
   ticket's samples have these words and NOTES.md names the gap. But a learner could be misled.

## 2027-01-09, a second look at the same code (820fa90)
**One bug found,** in what a refusal offers. I found nothing wrong on any printed page.

### Bug: a part's refusal offers fewer places when more would fit
    $ tmp/main log --places 4 --pages 1 --from 1.5 --to 2 --backwards
    tablemaker: log to 4 places won't fit: it needs 2 pages, and the limit is 1. A table to 3 places fits, in 1 page. Without --backwards, a table to 4 places fits, in 1 page.

- **The right answer** is "A table to 5 places fits, in 1 page." The same command with `--places 5`
  prints one page, of 57 lines. NOTES.md says that a refusal with `--backwards` "offers the most
  places that fit", as that option's ticket did, and a part's offers are for the same range.
- **What it did:** it offered 3 places. So the organizer is led to give up a place, or reading
  backwards, when they could keep both and gain a place.
- **Other inputs,** each with `--pages 1 --backwards`:

  | Input | Places offered | Most that fit |
  |-|-:|-:|
  | `log --places 3 --to 1.5` | 2 | 4 |
  | `sin --places 5 --from 30 --to 34` | 4 | 6 |
  | `sin --places 7 --to 2` | 6 | 8 |

- **How often.** I counted the pages of all 8,190 ranges, at 1 to 12 places, with and without
  `--backwards`. In 115 ranges (81 of log and 34 of sin), one more place takes fewer pages. All
  have `--backwards`, and go from 2 pages to 1. No whole table does it.

### What else I tried
The first review sampled entries and readings, and stopped most parts at their first examples. So I
wrote another reader, which checks every row, and works every example again.

- **Every row of all 36 whole tables,** 3 billion in all, with `--backwards`. Each x, d and entry
  was right, with blank digits filled in as the page says. About 119,000 entries were within
  0.00002 of a unit of halfway.
- **The proofs' gap at an x of more than 12 places.** In every step of those tables, I bounded the
  worst reading at any x, in floating point. Forwards, it's at most 99.9% of the stated error.
  Backwards, it's within the listed error too. In the last few steps of the sines, where that bound
  is too loose, I read every value instead, with halves going both ways.
- **Parts to their ends,** checked in the same way: every range at 5 to 8 places, and 105 parts of 9
  to 18 places that start just before a change of step and end just after one.
- **71,000 refusals:** every range up to 7 places, at a limit of 1 and at one page too few. Apart
  from the bug, each had the right count and offers. README.md's page counts are right.
- **The output.** A non-blocking pipe, a reader that waits 70 seconds, stopping and continuing, a
  terminal, a socket and appending all gave the same bytes. A file size limit gave exit 3, even one
  byte short, and a signal never gave exit 0. An 800,000-page table took under 14 MB of memory.
- **The command line:** repeated, joined, shortened and empty options, odd numbers and invalid UTF-8.
  The last of a repeated option wins. `--help > /dev/full` exits with Stet's own 101, where a table
  gives README.md's 3. I didn't count either as a bug.

The first review's question for the owner is still open.
