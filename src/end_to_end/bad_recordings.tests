// Recordings that are refused: those with a bad line, and those with no samples.
import server/scenarios { CommandResult, read_file, run_command, write_file }
import ../main { with_tool }
import ../model
import ../source { ReadSize }
import ./common { FewBytes, cut_short, not_a_sample, out_of_order, refused_at, too_long }

test "a bad recording leaves the earlier result alone" with scenarios {
  with_tool(() => {
    write_file("out", "earlier")
    expect run_command("-o out sum 1", input: "1 1\n1 2\n") == refused_at(2, out_of_order)

    expect run_command("-i missing -o out sum 1")
      == CommandResult { exit_code: 2, stderr: "seamless: \"missing\": no such file or folder\n" }
    expect read_file("out") == "earlier"
  })
}

test "a bad line in a later read has its own number, and leaves no partial result" with scenarios {
  read_size = ReadSize { excerpts: each(1, 2), bytes_per_excerpt: each(6, 8, 12) }
  (line, problem) = each(("5 0", out_of_order), ("6 x", not_a_sample), ("6 1234567890", too_long))
  with_tool(read_size: read_size, () => {
    write_file("out", "earlier")
    recording = "1 1\n\n2 2\r\n3 3\n# a\n4 4\n5 5\n# b\n# c\n{line}\n7 7\n"
    expect run_command("-o out -j 1 --stretch 1 --overlap 1 sum 1", input: recording)
      == refused_at(10, problem)
    expect read_file("out") == "earlier"
  })
}

test "a bad line is reported before a later one that's cut short, wherever a read ends"
    with scenarios {
  read_size = ReadSize { excerpts: each(1, 2, 32), bytes_per_excerpt: each(4..=16) }
  (line, problem) = each(("2 0", out_of_order), ("3 x", not_a_sample))
  with_tool(read_size: read_size, () => {
    expect run_command("-o out sum 1", input: "1 1\n2 2\n{line}\n4 4") == refused_at(3, problem)
  })
}

type AnyLine = sample | comment | step_back | garbage | long_line

type FewRepeats = Int where 0 <= it <= 2

test "of any bad lines, the first is reported, wherever a read ends" (
  good_count: model.Small,
  later: List<AnyLine>,
  is_cut_short: Bool,
  repeats: FewRepeats,
  excerpts: model.Small,
  bytes_per_excerpt: FewBytes,
) with scenarios {
  var recording = "", refusals = List<CommandResult>()
  for index, kind in List.filled(good_count, AnyLine.sample) + later.first_items(12) {
    (line, problem): (Text, Str?) = match kind {
      :sample => ("{index} 5", none)
      :comment => ("#", none)
      :step_back => ("-2 5", out_of_order)
      :garbage => ("x y", not_a_sample)
      :long_line => ("7".repeat(bytes_per_excerpt), too_long)
    }

    recording.add("{line}\n")
    if problem is some(message) { refusals.push(refused_at(index + 1, message)) }
  }

  if is_cut_short {
    refusals.push(refused_at(recording.count("\n") + 1, cut_short))
    recording.add("99 5")
  }

  with_tool(read_size: ReadSize { excerpts, bytes_per_excerpt }, () => {
    ran = run_command("-o out --repeats {repeats} sum 1", input: recording)
    if refusals.first() is some(first) {
      expect ran.exit_code == 2 and ran.stderr == first.stderr
    } else {
      expect ran.exit_code == 0
    }
  })
}

test "a recording that's cut short is refused, and leaves the earlier result alone" with scenarios {
  (recording, line_number) =
    each(("1 50000\n2 50001\n3 50", 3), ("1 5\r\n2 6\r", 2), ("100 5\n101 6\n10", 3), ("7 70", 1))
  with_tool(() => {
    write_file("out", "1 7\n5 8\n")
    write_file("cut", recording)
    expect run_command("-o out sum 1", input: recording) == refused_at(line_number, cut_short)
    expect run_command("-i cut -o out sum 1") == refused_at(line_number, cut_short)
    expect read_file("out") == "1 7\n5 8\n"

    again = run_command("-i out -o again sum 1")
    expect again.exit_code == 0 and again.stdout == "gap 2 4\n"
  })
}

test "a last line that's blank or a comment needs no line feed" with scenarios {
  last_line = each("# the end", " #", " \t", "\r")
  with_tool(() => {
    ran = run_command("-o out sum 1", input: "1 5\n4 6\n{last_line}")
    expect ran.exit_code == 0 and ran.stdout == "gap 2 3\n"
    expect read_file("out") == "1 5\n4 6\n"
  })
}

const no_samples = CommandResult {
  exit_code: 2,
  stderr: "seamless: the recording has no samples\n",
}

test "a recording with no samples is refused, and leaves the earlier result alone" with scenarios {
  recording = each("", "# no data today\n\n", " \r\n#")
  command = "-o out {each("", "-i empty ")}{each("", "--mirror ", "--repeats 5 ")}sum 1"
  with_tool(() => {
    write_file("empty", recording)
    expect run_command(command, input: recording) == no_samples and read_file("out") is none

    write_file("out", "1 7\n5 8\n")
    expect run_command(command, input: recording) == no_samples
    expect read_file("out") == "1 7\n5 8\n"
  })
}

// The longest line has 9 bytes.
const varied_recording = "1 10\n\n # a b\r\n2\t-200 \r\n \t\r\n 3 +30\n#\n4 4000\n"

test "wherever a recording is cut, and a read ends, only whole lines give values" with scenarios {
  recording = varied_recording[..each(0..=varied_recording.size)]
  read_size = ReadSize { excerpts: each(1, 2, 32), bytes_per_excerpt: each(9, 10, 13, 64) }
  lines = recording.split('\n').list()
  last_word = lines[lines.size - 1].words().first() else "#"
  samples = ["1 10\n", "", "", "2 -200\n", "", "3 30\n", "", "4 4000\n"]
  with_tool(read_size: read_size, () => {
    write_file("out", "earlier")
    ran = run_command("-o out --stretch 1 --overlap 1 sum 1", input: recording)
    if recording.is_empty() {
      expect ran == no_samples and read_file("out") == "earlier"
    } else if last_word.starts_with("#") {
      expect ran.exit_code == 0 and read_file("out") == samples[..lines.size - 1].join("")
    } else {
      expect ran == refused_at(lines.size, cut_short) and read_file("out") == "earlier"
    }
  })
}
