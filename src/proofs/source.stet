// Splitting a text between two lines leaves its lines as they were.
part of source

proof fn lines_split(contents: [u8], from: Int, to: Int) {
  claim if 0 <= from <= to <= contents.size and is_between_lines(contents, from) {
    contents[..to].line_list() == contents[..from].line_list() + contents[from..to].line_list()
  }

  if 0 <= from <= to <= contents.size and is_between_lines(contents, from) {
    prove contents[..to] == contents[..from] + contents[from..to]
  }
}
