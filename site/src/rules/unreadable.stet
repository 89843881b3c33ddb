// Rows that can't be read, and which calls they hold.
import ./fragments { CallId, Length, Marker, Ordinal, Origin }
import ./timeline { Reuse, Span }

// A row that isn't a fragment, with as much of it as could be read. `text` is the row as it came.
// If it's jumbled, `typed` has the cells that have been filled in so far, by the held file's
// columns.
pub data Unreadable {
  call: CallId,
  origin: Origin,
  problem: Text,
  text: Text,
  number: Ordinal? = none,
  is_last: Bool = false,
  marker: Marker? = none,
  start: Int? = none,
  seconds: Length? = none,
  caller: Text = "",
  called: Text = "",
  typed: Map<Text, Text> = Map(),
}

// A row that gives neither a number nor a start may have its cells in the wrong columns.
pub fn Unreadable.is_jumbled(self) -> Bool { @number is none and @start is none }

// The time that a row takes up, if it has a start. A duration that can't be read counts as zero.
pub fn Unreadable.span(self) -> Span? { Span { start: try @start, seconds: @seconds else 0 } }

// Whether the row might be one more fragment of a call, which then has to be held.
pub spec fn Unreadable.holds(self, id: CallId, call: Span, reuse: Reuse) -> Bool {
  @names(id) and not (@span() is some(span) and reuse.is_well_clear(span, call))
}

// Whether the row might be one of this call's fragments.
pub spec fn Unreadable.names(self, id: CallId) -> Bool {
  @call == id or (@is_jumbled() and @mentions(id))
}

// Whether a call's reference is somewhere in the text of a jumbled row from its switch.
spec fn Unreadable.mentions(self, id: CallId) -> Bool {
  opaque
  sought = unquoted(id.reference)
  @call.switch == id.switch and @excerpts(width_of(sought)).has(sought)
}

// The time that's taken up by each row that has a start, by the id that it names.
pub fn spans_by_id(rows: [Unreadable]) -> Map<CallId, List<Span>> {
  claim every id: CallId {
    every span: Span {
      (result.get(id) else []).has(span)
        == any row in rows { row.call == id and row.span() == span }
    }
  }

  var spans = Map<CallId, List<Span>>()
  for row in rows {
    if row.span() is some(span) { spans.get_or_insert(row.call, []).push(span) }
  }

  spans
}

// Which ids are named by a row that has no start, and so could be in any of their calls.
pub fn ids_named_without_start(rows: [Unreadable], ids: [CallId]) -> Set<CallId> {
  claim every id in ids {
    result.has(id) == any row in rows { row.start is none and row.names(id) }
  }

  var named = ids_mentioned(rows, ids)
  spec mentioned = named
  for at, row in rows {
    invariant every id: CallId {
      named.has(id)
        == (mentioned.has(id) or any done in rows[..at] { done.start is none and done.call == id })
    }

    if row.start is none { named.add(row.call) }
  }

  named
}

// Which ids a jumbled row mentions. There may be too many to search each row for each of them.
fn ids_mentioned(rows: [Unreadable], ids: [CallId]) -> Set<CallId> {
  claim every id in ids {
    result.has(id) == any row in rows { row.is_jumbled() and row.mentions(id) }
  }

  if not rows.any(row => row.is_jumbled()) { return Set() }

  // Excerpts of every width would be too many, so the rows are cut just for those that occur.
  widths = Set.of(ids.map(id => width_of(unquoted(id.reference)))).keys()
  possible = Map.of(widths, width => (width, possible_ids(rows, width)))
  prove every id in ids { possible.has(width_of(unquoted(id.reference))) }
  prove every width, found in possible {
    every id: CallId {
      found.has(id) == any row in rows {
        row.call.switch == id.switch and row.excerpts(width).has(id.reference)
      }
    }
  }

  prove every id in ids {
    is_among(id, possible) == any row in rows { row.is_jumbled() and row.mentions(id) }
  }

  Set.of(ids.filter(id => is_among(id, possible)))
}

fn is_among(id: CallId, possible: Map<Int, Set<CallId>>) -> Bool {
  sought = CallId { ..id, reference: unquoted(id.reference) }
  possible[width_of(sought.reference)].has(sought)
}

// Each row's excerpts, as the ids that they would be if they were references of its switch.
fn possible_ids(rows: [Unreadable], width: Int) -> Set<CallId> {
  claim every id: CallId {
    result.has(id) == any row in rows {
      row.call.switch == id.switch and row.excerpts(width).has(id.reference)
    }
  }

  var possible = Set<CallId>()
  for row in rows {
    for reference in row.excerpts(width) { possible.add(CallId { ..row.call, reference }) }
  }

  possible
}

// Any cell of a jumbled row could be its reference, and so could several together, since a
// reference may have separators of its own. A stray quote may have taken a separator's place.
fn Unreadable.excerpts(self, width: Int) -> List<Text> {
  if not @is_jumbled() { return [] }
  found = cut_excerpts(unquoted(@text), width)
  if not @text.has('"') { return found }
  found + cut_excerpts(unquoted(@text.replace("\"", ",")), width)
}

// An excerpt is a piece of a text, so many cells wide, with a separator or an end on both sides.
fn cut_excerpts(text: Str, width: Int) -> List<Text> {
  var edges: List<Int> = [-1]
  for i, byte in text.bytes {
    if separators.has(byte) { edges.push(i) }
  }

  edges.push(text.size)
  List.filled_by(max(edges.size - width, 0), i => "{text[edges[i] + 1..edges[i + width]].trim()}")
}

const separators = ascii_set(",;\t|")

// How many cells a text would make, if it were split at every separator.
fn width_of(text: Str) -> Int { text.bytes.count(byte => separators.has(byte)) + 1 }

// A spoiled row's quotes can't be relied on, and a held file marks some cells with an apostrophe.
fn unquoted(text: Str) -> Text { text.replace("\"", "").replace("'", "").trim() }
