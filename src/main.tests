// These tests run the real main on a simulated machine.
import server/scenarios { CommandResult, read_file, run_command, write_file }

fn with_tool(scene: fn()) {
  scenarios.run(main, autostart: false, files: [("in", "1 10\n2 20\n5 50\n")], scene)
}

test "the recording is a file or standard input" with scenarios {
  with_tool(() => {
    expect run_command("-i in -o out") == CommandResult {}
    expect read_file("out") == "1 10\n2 20\n5 50\n"
    expect run_command("-o out", input: "7 70") == CommandResult {}
    expect read_file("out") == "7 70\n"
  })
}

test "a bad recording leaves the earlier result alone" with scenarios {
  with_tool(() => {
    write_file("out", "earlier")
    expect run_command("-o out", input: "1 1\n1 2\n") == CommandResult {
      exit_code: 2,
      stderr: "seamless: line 2 of the recording: the position isn't after the one before it\n",
    }

    expect run_command("-i missing -o out")
      == CommandResult { exit_code: 2, stderr: "seamless: \"missing\": no such file or folder\n" }
    expect read_file("out") == "earlier"
  })
}
