// These tests run the real main on a simulated machine.
import server/scenarios { CommandResult, run_command, start_command }

fn with_tool(scene: fn()) { scenarios.run(main, autostart: false, scene) }

test "prints a table that fits" with scenarios {
  with_tool(() => {
    run = run_command("sin --places 4 --pages 1")
    expect run.exit_code == 0 and run.stderr == ""
    expect run.stdout.starts_with("SINES OF DEGREES TO 4 PLACES")
    expect run.stdout.contains("30 0.5000 150")
    expect run_command("sin --places 4 --pages 500") == run
  })
}

const log_5_backwards: Str = embed "expected/log-5-backwards.txt"
const sin_5_backwards: Str = embed "expected/sin-5-backwards.txt"
const sin_2_backwards: Str = embed "expected/sin-2-backwards.txt"
const sin_1_backwards: Str = embed "expected/sin-1-backwards.txt"
const sin_4: Str = embed "expected/sin-4.txt"

test "prints the owner's sample tables, to the letter" with scenarios {
  (arguments, pages) = each(
    ("log --places 5 --pages 4 --backwards", log_5_backwards),
    ("sin --places 5 --pages 4 --backwards", sin_5_backwards),
    ("sin --places 2 --pages 9 --backwards", sin_2_backwards),
    ("sin --places 1 --pages 2 --backwards", sin_1_backwards),
    ("sin --places 4 --pages 1", sin_4),
  )
  with_tool(() => {
    expect run_command(arguments) == CommandResult { exit_code: 0, stdout: pages }
  })
}

test "the help describes --backwards" with scenarios {
  with_tool(() => {
    help = run_command("--help").stdout
    expect help.contains("--backwards") and help.contains("finding x from its value")
  })
}

test "says when a table won't fit, and prints none of it" with scenarios {
  with_tool(() => {
    expect run_command("log --places 7 --pages 12") == CommandResult {
      exit_code: 1,
      stderr: "tablemaker: log to 7 places won't fit: it needs 27 pages, and the limit is 12. "
        + "A table to 6 places fits, in 10 pages.\n",
    }
  })
}

test "a refusal counts the backward lines, and says if the table fits without them" with scenarios {
  (arguments, message) = each(
    (
      "sin --places 5 --pages 3",
      "sin to 5 places won't fit: it needs 4 pages, and the limit is 3. A table to 4 places fits, in 2 pages. Without --backwards, a table to 5 places fits, in 3 pages.",
    ),
    (
      "log --places 3 --pages 1",
      "log to 3 places won't fit: it needs 2 pages, and the limit is 1. Without --backwards, a table to 3 places fits, in 1 page.",
    ),
    (
      "log --places 18 --pages 7480002",
      "log to 18 places won't fit: it needs 23,400,003 pages, and the limit is 7,480,002. A table to 16 places fits, in 1,660,003 pages.",
    ),
    (
      "log --places 5 --pages 1",
      "log to 5 places won't fit: it needs 4 pages, and the limit is 1.",
    ),
  )
  with_tool(() => {
    expect run_command("{arguments} --backwards")
      == CommandResult { exit_code: 1, stderr: "tablemaker: {message}\n" }
  })
}

test "refuses a wrong command line" with scenarios {
  arguments = each(
    "tan --places 4 --pages 1",
    "log --places 0 --pages 1",
    "log --places 19 --pages 1",
    "log --places 4 --pages 0",
    "log --places 4",
    "",
  )
  with_tool(() => {
    run = run_command(arguments)
    expect run.exit_code == 2 and run.stdout == "" and run.stderr != ""
  })
}

test "a reader that goes away ends the tool with 141" with scenarios {
  with_tool(() => {
    process = start_command("log --places 3 --pages 1")
    process.close_output()
    expect process.wait_for_exit(1m) == 141
  })
}
