type Few = Int where 0 <= it <= 3

test "it knows which of the latest positions were recorded" (repeats: u8, steps: List<(Few, Few)>) {
  var recent = Recent.new(repeats), recorded = Set<Int>(), end = -9
  for (missing, extra) in steps {
    start = end + missing
    end = start + 1 + extra
    recent.add(Span { start, end })
    for position in start..end { recorded.add(position) }
    for position in end - repeats..=end {
      expect recent.was_recorded(position) == recorded.has(position)
    }
  }
}

test "it only takes memory for the parts that may be stepped back to" {
  (repeats, step, parts) = each((0, 2, 0), (4, 2, 2), (5, 2, 3), (position_limit, 1, 1))
  var recent = Recent.new(repeats)
  for start in 0..1000 by step { recent.add(Span { start, end: start + 1 }) }
  expect recent.parts.size == parts
}
