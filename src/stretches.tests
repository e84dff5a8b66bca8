const lengths = Lengths { stretch: 10, max_run_up: 15, overlap: 3, look_ahead: 2 }

fn span(start: Position, end: Position) -> Span { Span { start, end } }

// Cuts whatever it can after each span, as the program does.
fn cut_all(spans: [Span], take cutter: Cutter) -> List<Stretch> {
  var found = List<Stretch>()
  for each_span in spans {
    cutter.add(each_span)
    while cutter.next() is some(stretch) { found.push(stretch) }
  }

  cutter.end_recording()
  while cutter.next() is some(stretch) { found.push(stretch) }
  found
}

test "run-ups, overlaps and look-aheads stop at a gap" {
  expect cut_all([span(0, 22), span(23, 24)], Cutter.new(lengths)) == [
    Stretch { own: span(0, 10), overlap: span(10, 13), reach: span(0, 15) },
    Stretch { own: span(10, 20), overlap: span(20, 22), reach: span(0, 22) },
    Stretch { own: span(20, 22), overlap: span(22, 22), reach: span(5, 22) },
    Stretch { own: span(23, 24), overlap: span(24, 24), reach: span(23, 24) },
  ]
}

test "a stretch is cut as soon as all that it's fed has been read" {
  var cutter = Cutter.new(lengths)
  cutter.add(span(0, 14))
  expect cutter.next() is none
  cutter.add(span(14, 15))
  expect cutter.next()?.own == span(0, 10)
}

test "the longest lengths work at the farthest positions" {
  most = position_limit
  longest = Lengths { stretch: most, max_run_up: most, overlap: most, look_ahead: most }
  spans = [span(1 - most, 5 - most), span(most - 5, most)]
  expect cut_all(spans, Cutter.new(longest)).map(stretch => stretch.reach) == spans
}

type Small = Int where 1 <= it <= 40

test "the stretches don't depend on how the recording arrives" (sizes: List<Small>) {
  var segments = List<Span>(), samples = List<Span>(), start = 0
  for size in sizes {
    segments.push(span(start, start + size))
    for position in start..start + size { samples.push(span(position, position + 1)) }
    start += size + 1
  }

  expect cut_all(samples, Cutter.new(lengths)) == cut_all(segments, Cutter.new(lengths))
}
