fn parse_all(text: [u8]) -> List<Block> { Excerpt { first_line: 1, text }.parse().blocks }

fn all_lines(block: Block) -> List<u8> { block.lines(0, block.values.size) }

test "a skipped position starts a new block" {
  expect parse_all("-1 5\n0 -6\n2 7\n")
    == [Block { start: -1, values: [5, -6] }, Block { start: 2, values: [7] }]
}

test "comments, blank lines, extra spaces and CR LF are allowed" {
  expect parse_all("# station\n\n 1\t+5 \r\n2   6") == [Block { start: 1, values: [5, 6] }]
}

test "a damaged line is refused" {
  line = each("2", "2 x", "2 1.5", "2 1 1", "2,1", "- 1", "2 -", "2 9223372036854775808")
  expect parse_all("1 1\n{line}\n") fails BadLine { line_number: 2, problem: :not_a_sample }
}

test "positions have to rise, from one excerpt to the next too" {
  expect parse_all("4 0\n5 0\n{each(5, 3)} 0\n") fails BadLine {
    line_number: 3,
    problem: :out_of_order,
  }

  parsed = Excerpt { first_line: 8, text: "# comment\n5 0\n".bytes }.parse()
  parsed.check_follows(5)
  expect parsed.check_follows(6) fails BadLine { line_number: 9, problem: :out_of_order }
}

test "the farthest positions and the largest values are kept exactly" {
  text = "-999999999999999999 -9223372036854775808\n999999999999999999 9223372036854775807\n"
  expect parse_all(text).flat_map(all_lines) == text.bytes
  expect parse_all(each("1000000000000000000 0", "-1000000000000000000 0")) fails BadLine {
    line_number: 1,
    problem: :far_position,
  }
}

test "what's written reads back the same" (start: i32, first: Int, rest: List<Int>) {
  block = Block { start, values: List.filled(1, first) + rest }
  expect parse_all(all_lines(block)) == [block]
}
