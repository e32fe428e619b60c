usage: tablemaker [options] FUNCTION
Prints a correctly rounded table for hand use. FUNCTION is log, for common logarithms of 1 to 10,
or sin, for sines of 0 to 90 degrees. To print just a part, give --from, --to or both. X is a
whole number of tenths for log, such as 2.5, or of degrees for sin.
  --places N   decimal places in each entry (1 to 18) (required)
  --pages N    the most pages to print, instructions included (at least 1) (required)
  --from X     start at this x, and not at 1 or 0
  --to X       end at this x, and not at 10 or 90
  --backwards  add instructions, errors and examples for finding x from its value
  -h, --help
