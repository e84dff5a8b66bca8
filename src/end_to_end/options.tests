// The command line: its limits, its defaults and its help.
import server/scenarios { CommandResult, read_file, run_command }
import ../main { with_tool }
import ./common { fed_values }

test "options that make no sense are refused" with scenarios {
  option = each(
    "--jobs 0",
    "--stretch 0",
    "--overlap 0",
    "--run-up 0",
    "--run-up 10000 --max-run-up 5000",
    "--tolerance=-1",
    "--timeout 0s",
    "--repeats=-1",
    "--repeats 1000000000000000001",
  )
  with_tool(() => {
    expect run_command("-i in -o out {option} sum 1").exit_code == 2
    expect read_file("out") is none
  })
}

test "a length above 10000000 is refused with --mirror, and only with it" with scenarios {
  option = each("--run-up", "--max-run-up", "--look-ahead")
  with_tool(() => {
    refused = run_command("-i in -o out --mirror {option} 10000001 sum 1")
    expect refused.exit_code == 2 and refused.stdout == "" and read_file("out") is none
    expect refused.stderr.contains("with --mirror, {option} can't be above 10000000")
    expect run_command("-i in -o out {option} 10000001 sum 1").exit_code == 0
  })
}

// Prints the number of each line, so it only settles with a run-up from the recording's start.
fn count_lines(_program: Str) -> u8 {
  values = fed_values() catch _ { return 1 }
  for line_number in 1..=values.size { Console.print("{line_number}") }
  0
}

test "either run-up may be given alone, beyond the other's default" with scenarios {
  recording = List.filled_by(8, index => "{index + 1} {index + 1}0\n").join("")
  lengths = "--stretch 4 --overlap 1"
  with_tool(filter: count_lines, () => {
    short = run_command("-o out {lengths} --max-run-up 3 count", input: recording)
    expect short.exit_code == 1 and short.stdout == "unsettled 5 difference 1 run-up 3\n"

    expect run_command("-o out {lengths} --run-up 1000000 count", input: recording)
      == CommandResult {
        stderr: "seamless: 8 samples, 0 gaps, 1 seam accepted (longest run-up 4), 0 unsettled\n",
      }
  })
}

test "the help shows the defaults of both run-ups" with scenarios {
  (option, length) = each(("--run-up", "10000"), ("--max-run-up", "640000"))
  with_tool(() => {
    help = run_command("--help").stdout
    line = help.lines().first_where(line => line.trim().starts_with(option)) else ""
    expect line.split_in(ascii_set(" (),")).has(length)
  })
}

test "the recording may be standard input" with scenarios {
  with_tool(() => {
    expect run_command("-o out sum 1", input: "7 70\n").exit_code == 0
    expect read_file("out") == "7 70\n"
  })
}
