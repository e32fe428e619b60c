// These tests run the real main on a simulated machine.
import server/scenarios { CommandResult, run_command, start_command }
import ./helpers { Mark, between }
import ./x_text { argument_text }

fn with_tool(scene: fn()) { scenarios.run(main, autostart: false, scene) }

test "prints a table that fits" with scenarios {
  with_tool(() => {
    run = run_command("sin --places 4 --pages 1")
    expect run.exit_code == 0 and run.stderr == ""
    expect run.stdout.starts_with("SINES OF DEGREES TO 4 PLACES")
    expect run.stdout.contains("30 0.5000 150")
    expect run_command("sin --places 4 --pages 500") == run
  })
}

const log_5_backwards: Str = embed "expected/log-5-backwards.txt"
const sin_5_backwards: Str = embed "expected/sin-5-backwards.txt"
const sin_2_backwards: Str = embed "expected/sin-2-backwards.txt"
const sin_1_backwards: Str = embed "expected/sin-1-backwards.txt"
const sin_4: Str = embed "expected/sin-4.txt"
const log_7_part: Str = embed "expected/log-7-from-2-to-2.2.txt"
const sin_5_part: Str = embed "expected/sin-5-from-20-to-60.txt"
const log_5_start: Str = embed "expected/log-5-to-1.1.txt"
const sin_4_end: Str = embed "expected/sin-4-from-45.txt"
const log_4_backwards: Str = embed "expected/log-4-backwards.txt"
const log_5_part_backwards: Str = embed "expected/log-5-from-1.5-to-2-backwards.txt"
const sin_3: Str = embed "expected/sin-3.txt"
const log_4: Str = embed "expected/log-4.txt"
const sin_1_part_backwards: Str = embed "expected/sin-1-from-80-to-85-backwards.txt"
const sin_10_start_backwards: Str = embed "expected/sin-10-to-1-backwards.txt"
const log_3_part: Str = embed "expected/log-3-from-2-to-3.txt"

test "prints the owner's sample tables, to the letter" with scenarios {
  (arguments, pages) = each(
    ("log --places 5 --pages 4 --backwards", log_5_backwards),
    ("sin --places 5 --pages 4 --backwards", sin_5_backwards),
    ("sin --places 2 --pages 9 --backwards", sin_2_backwards),
    ("sin --places 1 --pages 2 --backwards", sin_1_backwards),
    ("sin --places 4 --pages 1", sin_4),
    ("log --places 7 --pages 2 --from 2 --to 2.2", log_7_part),
    ("sin --places 5 --pages 2 --from 20 --to 60.0", sin_5_part),
    ("log --places 5 --pages 1 --to 1.10", log_5_start),
    ("sin --places 4 --pages 1 --from 45", sin_4_end),
    ("log --places 4 --pages 3 --from 1 --to 10 --backwards", log_4_backwards),
    ("sin --places 5 --pages 9 --from 20 --to 60", sin_5_part),
    ("log --places 5 --pages 1 --from 1.50 --to 2 --backwards", log_5_part_backwards),
    ("sin --places 3 --pages 1 --from 0 --to 90", sin_3),
    ("log --places 4 --pages 2", log_4),
    ("sin --places 1 --pages 1 --from 80 --to 85 --backwards", sin_1_part_backwards),
    ("sin --places 10 --pages 9 --to 1 --backwards", sin_10_start_backwards),
  )
  with_tool(() => {
    expect run_command(arguments) == CommandResult { exit_code: 0, stdout: pages }
  })
}

test "the last of a repeated option is the one that counts" with scenarios {
  with_tool(() => {
    expect run_command("log --places 9 --places 3 --pages 1 --from 02 --to 3.00")
      == CommandResult { exit_code: 0, stdout: log_3_part }
  })
}

const help_text: Str = embed "expected/help.txt"

test "prints the help, to the letter" with scenarios {
  arguments = each("--help", "-h", "log --places 4 --pages 1 --help")
  with_tool(() => {
    expect run_command(arguments) == CommandResult { exit_code: 0, stdout: help_text }
  })
}

test "giving the whole range is the same as giving neither option" with scenarios {
  (function, first, last) = each(("log", "1.0", "10"), ("sin", "0", "90.00"))
  ends = each("--from {first}", "--to {last}", "--to {last} --from {first}")
  command = "{function} --places 5 --pages {each(3, 4)} {each("", "--backwards")}"
  with_tool(() => {
    expect run_command("{command} {ends}") == run_command(command)
  })
}

// A refusal says this and nothing else, and prints none of the table.
fn check_refusal(arguments: Str, message: Str) {
  with_tool(() => {
    expect run_command(arguments)
      == CommandResult { exit_code: 1, stderr: "tablemaker: {message}\n" }
  })
}

test "says when a table won't fit, and prints none of it" with scenarios {
  check_refusal(
    "log --places 7 --pages 12",
    "log to 7 places won't fit: it needs 27 pages, and the limit is 12. A table to 6 places fits, in 10 pages.",
  )
}

test "a refusal counts the backward lines, and says if the table fits without them" with scenarios {
  (arguments, message) = each(
    (
      "sin --places 5 --pages 3",
      "sin to 5 places won't fit: it needs 4 pages, and the limit is 3. A table to 4 places fits, in 2 pages. Without --backwards, a table to 5 places fits, in 3 pages.",
    ),
    (
      "log --places 3 --pages 1",
      "log to 3 places won't fit: it needs 2 pages, and the limit is 1. Without --backwards, a table to 3 places fits, in 1 page.",
    ),
    (
      "log --places 18 --pages 7480002",
      "log to 18 places won't fit: it needs 23,400,003 pages, and the limit is 7,480,002. A table to 16 places fits, in 1,660,003 pages.",
    ),
    (
      "log --places 5 --pages 1",
      "log to 5 places won't fit: it needs 4 pages, and the limit is 1.",
    ),
  )
  check_refusal("{arguments} --backwards", message)
}

test "a refusal counts and offers tables of the same range" with scenarios {
  (arguments, message) = each(
    (
      "log --places 7 --pages 4 --from 2 --to 3",
      "log to 7 places won't fit: it needs 5 pages, and the limit is 4. A table to 6 places fits, in 2 pages.",
    ),
    (
      "log --places 7 --pages 2 --from 2 --to 2.2 --backwards",
      "log to 7 places won't fit: it needs 3 pages, and the limit is 2. A table to 6 places fits, in 1 page. Without --backwards, a table to 7 places fits, in 2 pages.",
    ),
  )
  check_refusal(arguments, message)
}

test "a refusal offers the most places that fit, even more than were asked for" with scenarios {
  (arguments, message) = each(
    (
      "log --places 4 --pages 1 --from 1.5 --to 2",
      "log to 4 places won't fit: it needs 2 pages, and the limit is 1. A table to 5 places fits, in 1 page. Without --backwards, a table to 4 places fits, in 1 page.",
    ),
    (
      "log --places 3 --pages 1 --to 1.5",
      "log to 3 places won't fit: it needs 2 pages, and the limit is 1. A table to 4 places fits, in 1 page. Without --backwards, a table to 3 places fits, in 1 page.",
    ),
    (
      "sin --places 5 --pages 1 --from 30 --to 34",
      "sin to 5 places won't fit: it needs 2 pages, and the limit is 1. A table to 6 places fits, in 1 page. Without --backwards, a table to 5 places fits, in 1 page.",
    ),
    (
      "sin --places 7 --pages 1 --to 2",
      "sin to 7 places won't fit: it needs 2 pages, and the limit is 1. A table to 8 places fits, in 1 page. Without --backwards, a table to 7 places fits, in 1 page.",
    ),
    (
      "log --places 5 --pages 1 --to 1.3",
      "log to 5 places won't fit: it needs 2 pages, and the limit is 1. A table to 4 places fits, in 1 page. Without --backwards, a table to 5 places fits, in 1 page.",
    ),
  )
  check_refusal("{arguments} --backwards", message)
}

type FewPages = Int where 1 <= it <= 3

test "an offer prints in the pages that it says" (
  curve: Curve,
  places: Places,
  a: Mark,
  b: Mark,
  limit: FewPages,
  backwards: Bool,
) with scenarios {
  range = between(curve, a, b) else return
  ends = "--from {argument_text(range.from, 1)} --to {argument_text(range.to, 1)}"
  command = "{curve.name} {ends} --pages {limit} {if backwards { "--backwards" } else { "" }}"
  with_tool(() => {
    refusal = run_command("{command} --places {places}").stderr
    (_, some(sentence)) = refusal.cut_text("A table to ") else return
    [offered_places, _, "fits,", "in", pages, ..] =
      sentence.words().list() else panic("not an offer: {sentence}")
    table = run_command("{command} --places {offered_places}")
    expect table.exit_code == 0 and table.stdout.split(12).count() == pages.to_int()
  })
}

test "a wrong range names the options at fault" with scenarios {
  (arguments, message) = each(
    ("log --from 2.05", "--from must be a whole number of tenths from 1 to 10"),
    ("log --from 2 --to 10.1", "--to must be a whole number of tenths from 1 to 10"),
    ("sin --from -1 --to 5", "--from must be a whole number of degrees from 0 to 90"),
    ("sin --from 0.5 --to x", "--from and --to must be a whole number of degrees from 0 to 90"),
    ("sin --from 2. --to +5", "--from and --to must be a whole number of degrees from 0 to 90"),
    ("sin --from 45 --to 45", "--from must be below --to"),
    ("log --from 3 --to 2.9", "--from must be below --to"),
    ("log --from 10", "--from must be below the table's end"),
    ("sin --to 0", "--to must be above the table's start"),
  )
  with_tool(() => {
    expect run_command("{arguments} --places 5 --pages 4")
      == CommandResult { exit_code: 2, stderr: "tablemaker: {message} (see --help)\n" }
  })
}

test "refuses a wrong command line" with scenarios {
  arguments = each(
    "tan --places 4 --pages 1",
    "log --places 0 --pages 1",
    "log --places 19 --pages 1",
    "log --places 4 --pages 0",
    "log --places 4",
    "",
  )
  with_tool(() => {
    run = run_command(arguments)
    expect run.exit_code == 2 and run.stdout == "" and run.stderr != ""
  })
}

test "a reader that goes away ends the tool with 141" with scenarios {
  with_tool(() => {
    process = start_command("log --places 3 --pages 1")
    process.close_output()
    expect process.wait_for_exit(1m) == 141
  })
}
