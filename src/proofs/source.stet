// Splitting a text between two lines leaves its lines as they were.
part of source

proof fn lines_join(first: [u8], second: [u8]) {
  require first.is_empty() or second.is_empty() or first.last() == '\n'
  claim (first + second).line_list() == first.line_list() + second.line_list()
  decreases first.size

  if not first.is_empty() and not second.is_empty() {
    spec end = first.find_or_end('\n')
    prove end < first.size and (first + second).find_or_end('\n') == end
    prove (first + second)[end + 1..] == first[end + 1..] + second
    lines_join(first[end + 1..], second)
  }
}

proof fn lines_split(contents: [u8], from: Int, to: Int) {
  claim if 0 <= from <= to <= contents.size and is_between_lines(contents, from) {
    contents[..to].line_list() == contents[..from].line_list() + contents[from..to].line_list()
  }

  if 0 <= from <= to <= contents.size and is_between_lines(contents, from) {
    prove contents[..to] == contents[..from] + contents[from..to]
    lines_join(contents[..from], contents[from..to])
  }
}
