// tablemaker FUNCTION --places N --pages N [--from X] [--to X] [--backwards]
import cli
import io
import system
import ./curve { Curve, Places }
import ./design { Design }
import ./page_limit { TooLong, within_limit }
import ./printer
import ./range { Range, parse_end }

// Prints a correctly rounded table for hand use. FUNCTION is log, for common logarithms of 1 to 10,
// or sin, for sines of 0 to 90 degrees. To print just a part, give --from, --to or both. X is a
// whole number of tenths for log, such as 2.5, or of degrees for sin.
data Options {
  function: Curve,
  places: Places,    // decimal places in each entry
  pages: PageLimit,  // the most pages to print, instructions included
  from: Text?,       // start at this x, and not at 1 or 0
  to: Text?,         // end at this x, and not at 10 or 90
  backwards: Bool,   // add instructions, errors and examples for finding x from its value
}

Options is cli.Cli { function as "FUNCTION", from as "--from X", to as "--to X" }

type PageLimit = Int where it >= 1

fn main() -> u8 {
  options = cli.read<Options>("tablemaker", prints_help: false) catch e {
    return if e.reason is :help { print_help(e.help) } else { cli.report(e) }
  }

  range = chosen_range(options) catch e { return cli.report(e) }
  print_table(options, range) catch e {
    return match e {
      TooLong(refusal) => report(1, explain(options, refusal))
      io.Error(error) => report_lost("the table", error)
    }
  }

  0
}

// cli can print the help too, but then lost output exits with 101.
fn print_help(lines: [LogLine]) -> u8 {
  io.with_stdout(add => for line in lines { add("{line.unquoted()}\n") }) catch e {
    return report_lost("the help", e)
  }

  0
}

fn chosen_range(options: Options) -> Range {
  claim if succeeds { result.curve == options.function }

  curve = options.function
  start = if options.from is some(text) { parse_end(curve, text) } else { curve.first }
  end = if options.to is some(text) { parse_end(curve, text) } else { curve.last }
  (from, to) = match (start, end) {
    (some(a), some(b)) => (a, b)
    (none, some(_)) => fail not_an_end(curve, "--from")
    (some(_), none) => fail not_an_end(curve, "--to")
    (none, none) => fail not_an_end(curve, "--from and --to")
  }

  if from < to { return Range { curve, from, to } }
  if options.to is none { fail wrong("--from must be below the table's end") }
  if options.from is none { fail wrong("--to must be above the table's start") }
  fail wrong("--from must be below --to")
}

fn not_an_end(curve: Curve, names: Str) -> cli.Error {
  match curve {
    :log => wrong("{names} must be a whole number of tenths from 1 to 10")
    :sin => wrong("{names} must be a whole number of degrees from 0 to 90")
  }
}

fn wrong(message: Str) -> cli.Error { cli.invalid("tablemaker", system.unquoted_line(message)) }

fn print_table(options: Options, range: Range) {
  // A table that fits the organizer's own limit is never refused, and is printed once.
  spec fits = Design(range, options.places, options.backwards).pages <= options.pages
  claim (fails TooLong { .. }) == not fits
  claim if succeeds { printer.print.calls.size == 1 }
  claim before printer.print(table, _) { table.pages <= options.pages }
  claim before printer.print(table, _) { table.is_for(range, options.places, options.backwards) }

  table = within_limit(range, options.places, options.pages, options.backwards)
  io.with_stdout(add => printer.print(table, add))
}

fn explain(options: Options, refusal: TooLong) -> Text {
  var message = "{options.function.name} to {places_text(options.places)} won't fit: it needs "
    + "{pages_text(refusal.pages_needed)}, and the limit is {options.pages.with_commas()}."
  if refusal.offer is some(best) { message.add(" A {offer_text(best)}") }
  if refusal.forwards_only is some(plain) {
    message.add(" Without --backwards, a {offer_text(plain)}")
  }

  message
}

fn offer_text(table: Design) -> Text {
  "table to {places_text(table.places)} fits, in {pages_text(table.pages)}."
}

fn places_text(places: Int) -> Text { places.with_noun("place", "places") }

fn pages_text(pages: Int) -> Text {
  "{pages.with_commas()} {if pages == 1 { "page" } else { "pages" }}"
}

// A closed pipe only gets here if SIGPIPE is ignored. It ends as quietly as by that signal.
fn report_lost(output: Str, error: io.Error) -> u8 {
  if error.reason is :closed { 141 } else { report(3, "{output} is incomplete: {error.text()}") }
}

fn report(exit_code: u8, message: Str) -> u8 {
  io.report(exit_code, "tablemaker: {system.unquoted_line(message)}")
}
