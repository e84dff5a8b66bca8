// What a filter has to print, and what happens when it fails.
import exec { Script }
import tasks
import server/scenarios { CommandResult, read_file, run_command, write_file }
import ../main { with_tool }
import ./common { fed_values, print_sums }

fn printing(output: Str, code: Int = 0) -> Script {
  Script { code, steps: [:read_to_end, :stdout(output)] }
}

test "a filter's last line needs no line feed" with scenarios {
  with_tool(() => {
    Exec.register("terse", printing("10\n20"))
    expect run_command("-o out terse", input: "4 1\n5 2\n").exit_code == 0
    expect read_file("out") == "4 10\n5 20\n"
  })
}

test "a filter that fails leaves the earlier result alone" with scenarios {
  (script, reason) = each(
    (printing("1\n2\n", code: 7), "it exited with code 7"),
    (printing("1\n"), "it was fed 2 and printed 1"),
    (printing("1\n2\n3\n"), "it was fed 2 and printed 3"),
    (printing("1\n2.5\n"), "line 2 of its output isn't an integer of 64 bits"),
    (printing("1\n".repeat(999)), "it printed far more than an integer for each sample"),
    (Script { steps: [:read_to_end, :sleep(1h)] }, "it timed out"),
  )
  with_tool(() => {
    Exec.register("broken", script)
    write_file("out", "earlier")
    expect run_command("-o out --timeout 5s broken", input: "4 1\n5 2\n") == CommandResult {
      exit_code: 3,
      stderr: "seamless: the filter failed on samples 4 to 5: {reason}\n",
    }

    expect read_file("out") == "earlier"
  })
}

// Like `moving_sum`, but fails or hangs if it's fed just `count` samples of 7.
fn balking_sum(count: Int, hangs: Bool) -> u8 {
  values = fed_values() catch _ { return 1 }
  if values != List.filled(count, 7) { return print_sums(values) }
  if hangs { _ = tasks.sleep(forever) }
  9
}

test "both runs of each try of a start are needed, up to the one that's written" with scenarios {
  // The tries have run-ups of 3, 6 and 11, and their check runs 1, 3 and 5.
  (run_up, hangs) = (each(1, 3, 5, 6, 11), each(false, true))
  command = "-o out -j {each(1, 4)} --mirror --run-up 3 --max-run-up 11 --timeout 5s"
  reason = if hangs { "it timed out" } else { "it exited with code 9" }
  with_tool(filter: _ => balking_sum(run_up + 1, hangs), () => {
    write_file("out", "earlier")
    ran = run_command("{command} sum 6", input: "1 1\n3 7\n")
    expect ran.exit_code == 3 and read_file("out") == "earlier"
    expect ran.stderr
      == "seamless: the filter failed on samples 3 to 3 and {run_up} mirrored: {reason}\n"

    // This one settles at the second try.
    shorter = run_command("{command} sum 4", input: "1 1\n3 7\n")
    expect shorter.exit_code == if run_up is 5 | 11 { 0 } else { 3 }
  })
}
