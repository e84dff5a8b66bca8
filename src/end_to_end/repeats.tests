// Which lines --repeats skips, and that skipping them changes nothing else.
import random
import server/scenarios { CommandResult, read_file, run_command, write_file }
import ../main { with_tool }
import ../model { Case }
import ../source { ReadSize }
import ./common {
  FewBytes, FewExcerpts, cut_short, not_a_repeat, not_a_sample, out_of_order, picky_sum, refused_at,
}

test "repeats are skipped, and are counted at the end of the summary" with scenarios {
  (repeated, count) = each(
    ("", "0 repeats"),
    ("100 -1\n", "1 repeat"),
    ("98 5\n99 6\n100 7\n", "3 repeats"),
    ("100 -1\n98 -1\n".repeat(1236), "2,472 repeats"),
  )
  (flag, starts) =
    each(("", ""), ("--mirror ", "; 1 start accepted (longest run-up 2), 0 unsettled"))
  with_tool(() => {
    recording = "98 5\n99 6\n100 7\n# next day\n{repeated}101 8\n"
    expect run_command("-o out --repeats 3 --run-up 2 {flag}sum 1", input: recording)
      == CommandResult {
        stderr: "seamless: 4 samples, 0 gaps, 0 seams accepted, 0 unsettled{starts}; {count} skipped\n",
      }

    expect read_file("out") == "98 5\n99 6\n100 7\n101 8\n"
  })
}

test "--repeats may reach across nearly all positions" with scenarios {
  recording = "-999999999999999999 1\n0 2\n"
  with_tool(() => {
    command = "-o out --repeats 1000000000000000000 sum 1"
    expect run_command(command, input: recording + recording).exit_code == 0
    expect read_file("out") == recording
    expect run_command(command, input: "{recording}1 3\n{recording}") == refused_at(4, out_of_order)
  })
}

test "only a whole line that repeats a recent position is skipped, wherever a read ends"
    with scenarios {
  read_size = ReadSize { excerpts: each(1, 2, 32), bytes_per_excerpt: each(6, 12, 16, 64) }
  (repeats, recording, refusal) = each(
    (3, "97 4\n98 5\n99 6\n100 7\n99 6\n98 5\n97 4\n101 8\n", refused_at(7, out_of_order)),
    (0, "1 10\n2 20\n2 20\n3 30\n", refused_at(3, out_of_order)),
    (3, "1 1\n2 2\n6 6\n4 4\n7 7\n", refused_at(4, not_a_repeat)),
    (3, "5 5\n5 5\n4 4\n", refused_at(3, not_a_repeat)),
    (5, "1 10\n2 20\n2 2", refused_at(3, cut_short)),
    (5, "1 1\n1 1\n1 x\n", refused_at(3, not_a_sample)),
  )
  with_tool(read_size: read_size, () => {
    write_file("out", "earlier")
    expect run_command("-o out --repeats {repeats} sum 1", input: recording) == refusal
    expect read_file("out") == "earlier"
  })
}

test "repeats change nothing that's fed, written or listed, wherever a read ends" (
  case: Case,
  reach: model.Small,
  jobs: model.Small,
  excerpts: FewExcerpts,
  bytes_per_excerpt: FewBytes,
) with scenarios {
  expected = case.expected()
  (recording, count) = case.repeating(reach * reach)
  with_tool(
    filter: _ => picky_sum(expected.feeds, :exit_with_error),
    read_size: ReadSize { excerpts, bytes_per_excerpt },
    () => {
      arguments = "-j {jobs} {case.arguments()}"
      ran = run_command("-o out --repeats {reach * reach} {arguments}", input: recording)
      expect ran.stdout == expected.list and read_file("out") == expected.result

      plain = run_command("-o plain {arguments}", input: case.recording())
      expect ran.exit_code == plain.exit_code
      expect ran.stderr == "{plain.stderr.trim()}; {count.with_noun("repeat", "repeats")} skipped\n"
    },
  )
}

test "each line is kept, skipped or refused as in the model, wherever a read ends" (
  seed: u16,
  repeats: model.Small,
  excerpts: FewExcerpts,
  bytes_per_excerpt: FewBytes,
) with scenarios {
  var recording = "", kept = "", refusal: CommandResult? = none
  var positions = List<Int>(), rng = random.new(seed)
  for line_number in 1..=1 + rng.below(30) {
    position = (positions.max() else -5) + [1, 1, 1, 1, 1, 3, 0, -rng.below(8)][rng.below(8)]
    line = "{position} {line_number}\n"
    match model.fate(positions, position, repeats) {
      :kept => kept.add(line)
      :skipped => {}
      :too_far_back => refusal = refusal else refused_at(line_number, out_of_order)
      :never_recorded => refusal = refusal else refused_at(line_number, not_a_repeat)
    }

    recording.add(line)
    positions.push(position)
  }

  with_tool(read_size: ReadSize { excerpts, bytes_per_excerpt }, () => {
    // With such short lengths, a repeat's first value has often been forgotten.
    lengths = "--stretch 1 --overlap 1 --max-run-up 1"
    ran = run_command("-o out -j 1 --repeats {repeats} {lengths} sum 1", input: recording)
    if refusal is some(expected) {
      expect ran.exit_code == 2 and ran.stderr == expected.stderr and read_file("out") is none
    } else {
      expect ran.exit_code == 0 and read_file("out") == kept
    }
  })
}
