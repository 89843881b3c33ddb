// The rule that tells apart calls which share a reference. It goes by their times alone.

pub type Minutes = Int where 1 <= it <= 43_200

// Some time on a switch's own clock.
pub data Span { start: Int, seconds: Int } where seconds >= 0

pub spec fn Span.end(self) -> Int { @start + @seconds }

pub spec fn Span.covers(self, inner: Span) -> Bool {
  @start <= inner.start and inner.end() <= @end()
}

// `after` is a switch's setting, which is none for never, and `slack` is the tariff's.
pub data Reuse { after: Minutes?, slack: Int } where slack >= 0

// Whether an instant is after a span has ended, by at least the setting and by more than the slack.
pub spec fn Reuse.is_well_after(self, instant: Int, span: Span) -> Bool {
  @after is some(minutes) and instant - span.end() >= minutes * 60 and instant - span.end() > @slack
}

pub spec fn Reuse.is_well_clear(self, a: Span, b: Span) -> Bool {
  @is_well_after(a.start, b) or @is_well_after(b.start, a)
}

pub spec fn Reuse.is_clear_of_all(self, span: Span, others: [Span]) -> Bool {
  every other in others { @is_well_clear(other, span) }
}

// Whether a stretch is the time of just one call, where `spans` are all the fragments with its id.
pub spec fn Reuse.is_one_call(self, stretch: Span, spans: [Span]) -> Bool {
  @is_filled(stretch, spans)
    and every span in spans { stretch.covers(span) or @is_well_clear(stretch, span) }
}

// Whether a stretch begins and ends with one of the spans, and no new call could begin inside it.
pub spec fn Reuse.is_filled(self, stretch: Span, spans: [Span]) -> Bool {
  (any first in spans { first.start == stretch.start })
    and (any last in spans { last.end() == stretch.end() })
    and every instant in stretch.start + 1..=stretch.end() { @is_too_soon(instant, spans) }
}

// Whether a fragment that started at this instant wouldn't begin a new call.
pub spec fn Reuse.is_too_soon(self, instant: Int, spans: [Span]) -> Bool {
  any earlier in spans {
    earlier.start < instant and not @is_well_after(instant, earlier)
  }
}

fn Reuse.separates(self, earlier: Span, later: Span) -> Bool {
  claim result == @is_well_after(later.start, earlier)

  minutes = @after else return false
  later.start - earlier.start - earlier.seconds >= max(minutes * 60, @slack + 1)
}

pub fn Reuse.keeps_apart(self, a: Span, b: Span) -> Bool {
  claim result == @is_well_clear(a, b)

  @separates(a, b) or @separates(b, a)
}

// Spans, joined into stretches wherever they aren't well clear.
pub type Timeline { pub readonly reuse: Reuse, pub readonly stretches: List<Span> }
  claim every later in 0..@stretches.size {
    every earlier in 0..later {
      @reuse.is_well_after(@stretches[later].start, @stretches[earlier])
    }
  }

pub fn Timeline.of(spans: [Span], reuse: Reuse) -> Timeline {
  claim result.reuse == reuse
  claim every span in spans {
    any stretch in result.stretches { stretch.covers(span) }
  }

  claim every stretch in result.stretches { reuse.is_one_call(stretch, spans) }
  claim every other: Span {
    reuse.is_clear_of_all(other, result.stretches) == reuse.is_clear_of_all(other, spans)
  }

  sorted = spans.sorted_by(span => span.start)
  var line = Timeline { reuse, stretches: [] }
  for span in sorted {
    invariant every stretch in line.stretches { reuse.is_filled(stretch, spans) }

    line.add(span)
  }

  line
}

fn Timeline.add(edit self, span: Span) {
  proved require every stretch in @stretches { stretch.start <= span.start }
  claim @reuse == old @reuse and has_taken_in(@reuse, old @stretches, @stretches, span)
  claim every stretch in @stretches { stretch.start <= span.start }
  claim any stretch in @stretches { stretch.covers(span) }
  claim every i, stretch in old @stretches { @stretches[i].covers(stretch) }
  claim every other: Span {
    @reuse.is_clear_of_all(other, @stretches)
      == (@reuse.is_clear_of_all(other, old @stretches) and @reuse.is_well_clear(span, other))
  }

  last = @stretches.size - 1
  if last < 0 or @reuse.separates(@stretches[last], span) {
    @stretches.push(span)
  } else {
    edit stretch = @stretches[last]
    stretch.seconds = max(stretch.seconds, span.start - stretch.start + span.seconds)
  }
}

// Each stretch is the new span, an old stretch, or the last one drawn out to where the span ends.
spec fn has_taken_in(reuse: Reuse, before: [Span], after: [Span], span: Span) -> Bool {
  every stretch in after {
    stretch == span
      or before.has(stretch)
      or (before.last() is some(last)
        and not reuse.is_well_after(span.start, last)
        and stretch.start == last.start
        and stretch.end() == span.end())
  }
}

// The position of the stretch that has an instant in it, if any has.
pub fn Timeline.place_of(self, instant: Int) -> Int {
  claim every place, stretch in @stretches {
    if stretch.start <= instant <= stretch.end() { result == place }
  }

  @stretches.partition_point(stretch => stretch.start <= instant) - 1
}

pub fn Timeline.is_clear_of(self, span: Span) -> Bool {
  claim result == @reuse.is_clear_of_all(span, @stretches)

  next = @stretches.partition_point(stretch => stretch.start <= span.start)
  (next == 0 or @reuse.separates(@stretches[next - 1], span))
    and (next == @stretches.size or @reuse.separates(span, @stretches[next]))
}
