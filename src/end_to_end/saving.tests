// The result is saved whole or not at all, and never over the recording.
import tasks
import unix
import server/scenarios {
  CommandResult, check_all_or_nothing, read_file, run_command, start_command, write_file,
}
import ../main { with_tool }
import ./common { sample_recording, sums_of_three }

test "the result never replaces the recording" with scenarios {
  with_tool(() => {
    expect run_command("-i in -o ./in sum 2") == CommandResult {
      exit_code: 2,
      stderr: "seamless: --out is the recording, which would be lost\n",
    }

    expect read_file("in") == sample_recording
  })
}

test "a signal at any moment leaves the earlier result or the whole new one" with scenarios {
  delay = 250ms * each(0..12)
  (signal, signal_number): (unix.SignalKind, Int) = each((:hup, 1), (:int, 2), (:term, 15))
  with_tool(() => {
    write_file("out", "earlier")
    process = start_command("-i in -o out -j 2 --stretch 2 --run-up 1 sum 3")
    _ = tasks.sleep(delay)
    process.signal(signal)
    exit_code = process.wait_for_exit(3s)
    if read_file("out") == "earlier" {
      expect exit_code == 128 + signal_number
    } else {
      expect read_file("out") == sums_of_three and process.stdout() == "gap 7 8\n"
    }
  })
}

test "no result is saved if its list can't be printed" with scenarios {
  with_tool(() => {
    process = start_command("-i in -o out sum 3")
    process.close_output()
    expect process.wait_for_exit(1m) == 2 and read_file("out") is none
  })
}

test "a kill, a power loss or a failing disk leaves no partial result" with scenarios {
  with_tool(() => {
    write_file("out", "earlier")
    check_all_or_nothing("-i in -o out -j 2 --stretch 3 sum 3")
  })
}
