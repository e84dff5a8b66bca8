const lengths = Lengths { stretch: 10, max_run_up: 15, overlap: 3, look_ahead: 2 }

fn span(start: Position, end: Position) -> Span { Span { start, end } }

fn stretch_of(
  own: Span,
  overlap: Span,
  reach: Span,
  run_up: Length,
  look_ahead: Length,
) -> Stretch {
  Stretch { own, overlap, reach, longest_run_up: run_up, look_ahead }
}

// Cuts whatever it can after each span, as the program does.
fn cut_all(spans: [Span], take cutter: Cutter) -> List<Stretch> {
  var found = List<Stretch>()
  for each_span in spans {
    cutter.add(each_span)
    while cutter.next() is some(stretch) { found.push(stretch) }
  }

  cutter.end_recording()
  while cutter.next() is some(stretch) { found.push(stretch) }
  found
}

test "run-ups, overlaps and look-aheads stop at a gap" {
  expect cut_all([span(0, 22), span(23, 24)], Cutter.new(lengths)) == [
    stretch_of(span(0, 10), overlap: span(10, 13), reach: span(0, 15), run_up: 0, look_ahead: 2),
    stretch_of(span(10, 20), overlap: span(20, 22), reach: span(0, 22), run_up: 10, look_ahead: 0),
    stretch_of(span(20, 22), overlap: span(22, 22), reach: span(5, 22), run_up: 15, look_ahead: 0),
    stretch_of(span(23, 24), overlap: span(24, 24), reach: span(23, 24), run_up: 0, look_ahead: 0),
  ]
}

test "with mirroring, run-ups and look-aheads go on past a gap, but overlaps don't" {
  found = cut_all([span(0, 22), span(23, 24)], Cutter.new(Lengths { ..lengths, mirror: true }))
  expect found.map(stretch => stretch.kept())
    == [span(0, 13), span(10, 22), span(20, 22), span(23, 24)]
  expect found.map(stretch => stretch.feed(stretch.longest_run_up)) == [
    Feed { before: 15, recorded: span(0, 15) },
    Feed { before: 5, recorded: span(0, 22), after: 2 },
    Feed { recorded: span(5, 22), after: 2 },
    Feed { before: 15, recorded: span(23, 24), after: 2 },
  ]
}

test "a stretch waits for the samples that its longest run-up mirrors" {
  var cutter = Cutter.new(Lengths { ..lengths, mirror: true })
  cutter.add(span(0, 15))
  expect cutter.next() is none
  cutter.add(span(15, 16))
  expect cutter.next()?.reach == span(0, 16)
}

test "a stretch reaches back for the samples that its look-ahead mirrors" {
  cutter = Cutter.new(Lengths { ..lengths, look_ahead: 25, mirror: true })
  expect cut_all([span(0, 41)], cutter).last()?.reach == span(15, 41)
}

test "a stretch is cut as soon as all that it's fed has been read" {
  var cutter = Cutter.new(lengths)
  cutter.add(span(0, 14))
  expect cutter.next() is none
  cutter.add(span(14, 15))
  expect cutter.next()?.own == span(0, 10)
}

test "the longest lengths work at the farthest positions" {
  most = position_limit
  longest = Lengths { stretch: most, max_run_up: most, overlap: most, look_ahead: most }
  spans = [span(1 - most, 5 - most), span(most - 5, most)]
  expect cut_all(spans, Cutter.new(longest)).map(stretch => stretch.reach) == spans
}

type Small = Int where 1 <= it <= 40

test "the stretches don't depend on how the recording arrives" (sizes: List<Small>, mirror: Bool) {
  var parts = List<Span>(), samples = List<Span>(), start = 0
  for size in sizes {
    parts.push(span(start, start + size))
    for position in start..start + size { samples.push(span(position, position + 1)) }
    start += size + 1
  }

  cutter = Cutter.new(Lengths { ..lengths, mirror })
  expect cut_all(samples, cutter) == cut_all(parts, cutter)
}
