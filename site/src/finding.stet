// Finds one call among those of a run that share an id.
import ./rules/fragments { CallId }
import ./rules/stitch { Call }
import ./rules/timeline { Span }

// Names a call by an instant on its switch's clock, so it's still found after a regrouping.
pub data Bookmark { id: CallId, instant: Int }

pub fn bookmark_of(call: Call) -> Bookmark {
  Bookmark { id: call.id, instant: call.switch_start() }
}

// The run's calls with one id, in order of time.
pub fn sharing(calls: [Call], id: CallId) -> List<Call> {
  calls.filter(call => call.id == id).sorted_by(call => call.span.start)
}

// The nearest call will do, since the fragment that was marked may have been corrected.
pub fn marked(calls: [Call], bookmark: Bookmark) -> Call? {
  sharing(calls, bookmark.id).min_by(call => distance(call, bookmark.instant))
}

// The call that an input row is in, or the nearest that it holds. An unreadable row, or a repeat of
// what an earlier run billed, may have none in this run.
pub fn for_row(calls: [Call], id: CallId, start: Int?, seconds: Int?) -> Call? {
  span = Span { start: start else return sharing(calls, id).first(), seconds: seconds else 0 }
  near = calls.filter(call => call.id == id and not call.reuse.keeps_apart(call.span, span))
  near.min_by(call => distance(call, span.start))
}

fn distance(call: Call, instant: Int) -> Int {
  (instant - instant.clamp(call.span.start, call.span.start + call.span.seconds)).abs()
}
