// What's written and listed at gaps, seams and starts.
import random
import server/scenarios { CommandResult, read_file, run_command }
import ../main { with_tool }
import ../model
import ./common { fed_values, sums_of_three }

test "a run-up carries the filter over a seam, but not over a gap" with scenarios {
  with_tool(() => {
    expect run_command("-i in -o out --stretch 2 --run-up 1 sum 3") == CommandResult {
      stdout: "gap 7 8\n",
      stderr: "seamless: 8 samples, 1 gap, 2 seams accepted (longest run-up 2), 0 unsettled\n",
    }

    expect read_file("out") == sums_of_three
  })
}

test "a gap of one sample is listed, and so is one across nearly all positions" with scenarios {
  recording = "-999999999999999999 1\n-999999999999999997 2\n999999999999999999 3\n"
  with_tool(() => {
    expect run_command("-o out sum 3", input: recording) == CommandResult {
      stdout: "gap -999999999999999998 -999999999999999998\n"
        + "gap -999999999999999996 999999999999999998\n",
      stderr: "seamless: 3 samples, 2 gaps, 0 seams accepted, 0 unsettled\n",
    }

    expect read_file("out") == recording
  })
}

test "a seam that never settles is listed, and its samples are still written" with scenarios {
  with_tool(() => {
    expect run_command("-i in -o out --stretch 3 --run-up 1 --max-run-up 2 sum 99")
      == CommandResult {
        exit_code: 1,
        stdout: "unsettled 4 difference 1 run-up 2\ngap 7 8\n",
        stderr: "seamless: 8 samples, 1 gap, 0 seams accepted, 1 unsettled\n",
      }

    expect read_file("out") == "1 1\n2 3\n3 6\n4 9\n5 14\n6 20\n9 10\n10 30\n"
  })
}

test "with --mirror, each start is judged, and is counted apart from the seams" with scenarios {
  with_tool(() => {
    expect run_command("-i in -o out --mirror --stretch 3 --run-up 1 sum 3") == CommandResult {
      stdout: "gap 7 8\n",
      stderr: "seamless: 8 samples, 1 gap, 1 seam accepted (longest run-up 2), 0 unsettled; "
        + "2 starts accepted (longest run-up 4), 0 unsettled\n",
    }

    mirrored_sums = "1 6\n2 5\n3 6\n4 9\n5 12\n6 15\n9 40\n10 50\n"
    expect read_file("out") == mirrored_sums

    expect run_command("-i in -o short --mirror --max-run-up 3 sum 3") == CommandResult {
      exit_code: 1,
      stdout: "unsettled-start 1 difference 3 run-up 3\ngap 7 8\n"
        + "unsettled-start 9 difference 10 run-up 3\n",
      stderr: "seamless: 8 samples, 1 gap, 0 seams accepted, 0 unsettled; "
        + "0 starts accepted, 2 unsettled\n",
    }

    expect read_file("short") == mirrored_sums
  })
}

// Prints 0 for the first `warm_up` samples, and copies the rest.
fn warming_copy(warm_up: Int) -> u8 {
  values = fed_values() catch _ { return 1 }
  for index, value in values { Console.print("{if index < warm_up { 0 } else { value }}") }
  0
}

test "no spike is lost to a warm-up that the longest run-up covers" (
  seed: u16,
  stretch: model.Small,
  run_up: model.Small,
  extra_overlap: model.Small,
  extra_warm_up: model.Small,
  jobs: model.Small,
) with scenarios {
  warm_up = run_up + 2 * extra_warm_up
  var recording = "", uncut = "", rng = random.new(seed)
  for position in 0..60 {
    value = Int(rng.below(6) == 0)
    recording.add("{position} {value}\n")
    uncut.add("{position} {if position < warm_up { 0 } else { value }}\n")
  }

  lengths = "--stretch {3 * stretch} --overlap {1 + extra_overlap} --run-up {run_up}"
  with_tool(filter: _ => warming_copy(warm_up), () => {
    ran = run_command("-o out -j {jobs} {lengths} --max-run-up {warm_up} warm", input: recording)
    expect ran.exit_code == 0 and read_file("out") == uncut
  })
}
