const after_an_hour = Reuse { after: 60, slack: 2 }

fn span(start: Int, seconds: Int) -> Span { Span { start, seconds } }

fn stretches_of(spans: [Span], reuse: Reuse) -> List<Span> { Timeline.of(spans, reuse).stretches }

test "a gap of just the setting is well clear, and a second less isn't" {
  expect stretches_of([span(3690, 30), span(0, 90)], after_an_hour) == [span(0, 90), span(3690, 30)]
  expect stretches_of([span(3689, 30), span(0, 90)], after_an_hour) == [span(0, 3719)]
}

test "a gap of just the slack isn't well clear, and a second more is" {
  spans = [span(0, 900), span(1020, 30)]
  expect stretches_of(spans, Reuse { after: 1, slack: 120 }).size == 1
  expect stretches_of(spans, Reuse { after: 1, slack: 119 }).size == 2
}

test "a gap is measured from the latest end, and not from the latest fragment's" {
  expect stretches_of([span(0, 7200), span(600, 60), span(9000, 30)], after_an_hour)
    == [span(0, 9030)]
}

test "with never, no gap is long enough" {
  never_reused = Reuse { after: none, slack: 2 }
  expect stretches_of([span(0, 1), span(1 << 34, 0)], never_reused) == [span(0, 1 << 34)]
  expect stretches_of([], never_reused).is_empty()
}

test "a span is clear of a timeline just if it's clear of each span in it" (
  drawn: List<(u8, u8)>,
  start: u8,
  seconds: u8,
) {
  spans = drawn.map(((at, length)) => span(Int(at) * 10, length))
  probe = span(Int(start) * 10, seconds)
  is_clear = spans.all(other => {
    other.start - probe.start - probe.seconds >= 60
      or probe.start - other.start - other.seconds >= 60
  })

  expect Timeline.of(spans, Reuse { after: 1, slack: 2 }).is_clear_of(probe) == is_clear
}
