# Reviews

## 2027-01-09, after `--from` and `--to` (ace16db)
**No bug found.** I read the built program's pages with a separate reader, in 60-digit arithmetic.

- **Tables.** About 36,000 were read from end to end: whole ones up to 10 places, every range up to
  4, every single tenth or degree up to 12, and random ranges up to 9. I checked every row's x and
  d, the page sizes and both examples. At sampled rows and section edges, I checked the entry, and
  read forwards and backwards with halves going both ways.
- **Every range from 5 to 18 places,** with `--backwards`, as far as its first examples. None
  panicked, those examples' true values were right, and each last entry's true x was within its
  listed error.
- **The longest tables.** Both 18-place tables, and parts of 13 to 16 and 18 places, ran to their
  ends with `--backwards`. The sampled entries were right. The slowest took about two minutes.
- **Parts and limits.** 400 random parts had the whole table's rows. About 770 page limits, at and
  below the need, gave the right table or the right offer. All 16 given cases match.
- **Odd use.** Empty, signed, huge, very long and non-ASCII values of X, ends in the wrong order, a
  full disk and a closed output all gave the documented exit codes.

### For the owner to decide
1. **Should a part warn that a number past its end can't be read forwards?** In
   `sin --places 5 --pages 9 --from 20 --to 60`, the page says "cos x = sin (90 - x)" and "Find the
   last row whose x is not above your number". For cos 10, that leads to the closing row, 0.86603,
   and the true value is 0.98481. The title, the heading and the missing d are the only warnings.
   With `--backwards`, the first page also says "If it has no d, add nothing", which a beginner
   could carry over. Only the backward instructions say where to stop. It isn't a bug, since the
   ticket's samples have these words and NOTES.md names the gap. But a learner could be misled.
