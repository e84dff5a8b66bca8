import ./positions { position_limit }

// Returns the samples for `feed`, from a part that has `values` from `start` on.
fn fed(start: Int, values: [Int], feed: Feed) -> List<Int> {
  span = originals(Span { start, end: start + values.size }, feed)
  extend(span, values[span.start - start..span.end - start], feed)
}

test "a part is mirrored back and forth, without repeating its ends" {
  start = each(1 - position_limit, -1, position_limit - 3)
  (values, expected): (List<Int>, List<Int>) = each(
    ([1, 2, 3], [2, 1, 2, 3, 2, 1, 2, 3, 2, 1, 2, 3]),
    ([1, 2], [2, 1, 2, 1, 2, 1, 2, 1, 2, 1, 2]),
    ([7], [7, 7, 7, 7, 7, 7, 7, 7, 7, 7]),
  )
  recorded = Span { start, end: start + values.size }
  expect fed(start, values, Feed { before: 5, recorded, after: 4 }) == expected
}

test "a mirror shows samples beyond the recorded ones that are fed, and needs no others" {
  digits = [0, 1, 2, 3, 4, 5, 6, 7, 8, 9]
  whole = Span { start: 0, end: 10 }

  at_start = Feed { before: 4, recorded: Span { start: 0, end: 2 } }
  expect fed(0, digits, at_start) == [4, 3, 2, 1, 0, 1]
  expect originals(whole, at_start) == Span { start: 0, end: 5 }

  at_end = Feed { recorded: Span { start: 8, end: 10 }, after: 4 }
  expect fed(0, digits, at_end) == [8, 9, 8, 7, 6, 5]
  expect originals(whole, at_end) == Span { start: 5, end: 10 }
}
