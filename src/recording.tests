import ./positions { Span }
import ./result_text

fn parse_all(text: [u8]) -> List<Block> { parse_after([], text, repeats: 0).blocks }

fn parse_after(spans: [Span], text: [u8], repeats: Length) -> Parsed {
  var earlier = Recent.new(repeats)
  for span in spans { earlier.add(span) }
  Excerpt { first_line: 1, text }.parse(earlier)
}

fn all_lines(block: Block) -> List<u8> { result_text.chunks(block).flat_map(chunk => chunk) }

test "a skipped position starts a new block" {
  expect parse_all("-1 5\n0 -6\n2 7\n")
    == [Block { start: -1, values: [5, -6] }, Block { start: 2, values: [7] }]
}

test "comments, blank lines, extra spaces and CR LF are allowed" {
  expect parse_all("# station\n\n 1\t+5 \r\n2   6") == [Block { start: 1, values: [5, 6] }]
}

test "a damaged line is refused" {
  line = each("2", "2 x", "2 1.5", "2 1 1", "2,1", "- 1", "2 -", "2 9223372036854775808")
  expect parse_all("1 1\n{line}\n") fails BadLine { line_number: 2, problem: :not_a_sample }
}

test "a line with no line feed only ends the recording if it's short, and blank or a comment" {
  expect check_unfinished(each("", " \r", "# end"), 9, max_bytes: 6) succeeds
  expect check_unfinished("1 500", 9, max_bytes: 6) fails BadLine {
    line_number: 9,
    problem: :cut_short,
  }

  expect check_unfinished(each("1 5000", "# ends"), 9, max_bytes: 6) fails BadLine {
    line_number: 9,
    problem: :too_long,
  }
}

test "positions have to rise, from one excerpt to the next too" {
  expect parse_all("4 0\n5 0\n{each(5, 3)} 0\n") fails BadLine {
    line_number: 3,
    problem: :out_of_order,
  }

  excerpt = Excerpt { first_line: 8, text: "# comment\n5 0\n".bytes }
  var earlier = Recent.new(0)
  earlier.add(Span { start: 0, end: 5 })
  parsed = excerpt.parse(earlier)
  expect parsed.follows(5) and not parsed.follows(6)
  earlier.add(Span { start: 5, end: 6 })
  expect excerpt.parse(earlier) fails BadLine { line_number: 9, problem: :out_of_order }
}

test "a repeat is skipped, whether its first line is in the same excerpt or an earlier one" {
  text = "2 -1\n3 30\n1 -1\n3 -1\n4 40\n6 60\n4 -1\n6 -1\n"
  expect parse_after([Span { start: 1, end: 3 }], text, repeats: 3) == Parsed {
    blocks: [Block { start: 3, values: [30, 40] }, Block { start: 6, values: [60] }],
    skipped: 5,
  }
}

test "a step back is measured from the highest position, and not from the latest" {
  expect parse_after(
    [Span { start: 90, end: 101 }],
    "99 0\n98 0\n97 0\n",
    repeats: 3,
  ) fails BadLine { line_number: 3, problem: :out_of_order }
}

test "a step back into a gap, or before the first sample, isn't a repeat" {
  earlier = [Span { start: 1, end: 3 }, Span { start: 4, end: 5 }]
  expect parse_after(earlier, "6 0\n8 0\n{each(0, 3, 5, 7)} 0\n", repeats: 99) fails BadLine {
    line_number: 3,
    problem: :not_a_repeat,
  }
}

test "the farthest positions and the largest values are kept exactly" {
  text = "-999999999999999999 -9223372036854775808\n999999999999999999 9223372036854775807\n"
  expect parse_all(text).flat_map(all_lines) == text.bytes
  expect parse_all(each("1000000000000000000 0", "-1000000000000000000 0")) fails BadLine {
    line_number: 1,
    problem: :far_position,
  }
}

test "what's written reads back the same" (start: i32, first: Int, rest: List<Int>) {
  block = Block { start, values: List.filled(1, first) + rest }
  expect parse_all(all_lines(block)) == [block]
}
