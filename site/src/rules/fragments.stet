// The pieces that switches report, and the rule that tells a resent one from a new one.
import json { Json }
import ./timeline { Span }

// Each switch numbers its own calls, so a reference means nothing without its switch. If the switch
// reuses references, several calls share one id.
pub data CallId { switch: Text, reference: Text }
CallId is Json

// No switch lets a week pass without a report, so a longer fragment is a misread column.
pub const max_fragment_seconds = 7 * 86_400

pub type Length = Int where 0 <= it <= max_fragment_seconds
pub type Ordinal = Int where 1 <= it <= 1_000_000

// `start` is on the switch's own clock, so a fragment stays the same when that clock's correction
// is changed.
pub data Fragment {
  call: CallId,
  number: Ordinal,
  is_last: Bool,
  start: Int,
  seconds: Length,
  caller: Text = "",
  called: Text = "",
}

Fragment is Json

pub fn Fragment.span(self) -> Span { Span { start: @start, seconds: @seconds } }

pub data Origin { batch: Text, line: Int }

pub fn Origin.label(self) -> Text { "{@batch}, line {@line}" }

// A fragment's end marker as its switch wrote it, and the column that it was in.
pub data Marker { text: Text, column: Text }

// One arrival of a fragment. Its marker plays no part in telling a repeat, since the register and
// older held files have none.
pub data Record { fragment: Fragment, origin: Origin, marker: Marker? = none }

pub fn total_seconds(records: [Record]) -> Int {
  records.sum(record => Int(record.fragment.seconds))
}

// The calls that closed runs have billed, each with its run's number.
pub data BilledCall { run: Int, fragments: List<Fragment> }
BilledCall is Json
pub type Register = Map<CallId, List<BilledCall>>

pub fn billed_under(register: Register, id: CallId) -> [BilledCall] { register.get(id) else [] }

// No fragment of a billed call has an instant in common with one of another call with its id, so
// none is in two calls either.
pub spec fn has_no_overlap(register: Register) -> Bool {
  every _, calls in register {
    every later in 0..calls.size {
      every earlier in 0..later { are_disjoint(calls[earlier], calls[later]) }
    }
  }
}

pub spec fn are_disjoint(one: BilledCall, other: BilledCall) -> Bool {
  every a in one.fragments {
    every b in other.fragments {
      a.start + a.seconds < b.start or b.start + b.seconds < a.start
    }
  }
}

// Where a repeated fragment was seen first.
pub type Original = in_this_run(Origin) | billed_in_run(Int)

pub data Repeat { record: Record, original: Original }
pub data Sifted { kept: List<Record>, repeats: List<Repeat> }

pub spec fn was_billed(fragment: Fragment, register: Register) -> Bool {
  any call in billed_under(register, fragment.call) { call.fragments.has(fragment) }
}

// The run that billed each fragment, for the ids that these records have. Thousands of calls may
// share an id, which is too many to search for each record.
fn runs_that_billed(records: [Record], register: Register) -> Map<Fragment, Int> {
  claim every record in records {
    result.has(record.fragment) == was_billed(record.fragment, register)
  }

  var runs = Map<Fragment, Int>(), done = Set<CallId>()
  for at, record in records {
    invariant every fragment: Fragment {
      runs.has(fragment) == (done.has(fragment.call) and was_billed(fragment, register))
    }

    invariant every seen in records[..at] {
      done.has(seen.fragment.call) or billed_under(register, seen.fragment.call).is_empty()
    }

    id = record.fragment.call
    calls = billed_under(register, id)
    if calls.is_empty() or done.has(id) { continue }
    done.add(id)
    note_runs(edit runs, id, calls)
  }

  runs
}

fn note_runs(edit runs: Map<Fragment, Int>, id: CallId, calls: [BilledCall]) {
  claim every sought: Fragment {
    runs.has(sought)
      == ((old runs).has(sought)
        or (sought.call == id and any call in calls { call.fragments.has(sought) }))
  }

  for call in calls {
    spec before = runs
    for i, fragment in call.fragments {
      invariant every sought: Fragment {
        runs.has(sought)
          == (before.has(sought) or (sought.call == id and call.fragments[..i].has(sought)))
      }

      if fragment.call == id { runs[fragment] = call.run }
    }
  }
}

// Keeps the first arrival of each fragment that hasn't been billed. A repeat has to match in every
// field, so two versions of one fragment are both kept, and their call is held later.
pub fn sift(records: [Record], register: Register) -> Sifted {
  claim records.sum(record => Int(record.fragment.seconds))
    == result.kept.sum(record => Int(record.fragment.seconds))
      + result.repeats.sum(repeat => Int(repeat.record.fragment.seconds))
  claim every kept in result.kept {
    records.has(kept) and not was_billed(kept.fragment, register)
  }

  claim every later in 0..result.kept.size {
    every earlier in 0..later { result.kept[earlier].fragment != result.kept[later].fragment }
  }

  // The only copy of a fragment is never discarded.
  claim every record in records {
    was_billed(record.fragment, register)
      or any kept in result.kept { kept.fragment == record.fragment }
  }

  billed = runs_that_billed(records, register)
  var kept = List<Record>(), repeats = List<Repeat>()
  var places = Map<Fragment, Int>()
  for record in records {
    // `places` leads from each fragment that has been seen to its first arrival.
    invariant every seen, place in places {
      0 <= place < kept.size and kept[place].fragment == seen
    }

    invariant every first in kept { places.has(first.fragment) }

    fragment = record.fragment
    if billed.get(fragment) is some(run) {
      repeats.push(Repeat { record, original: :billed_in_run(run) })
    } else if places.get(fragment) is some(place) {
      repeats.push(Repeat { record, original: :in_this_run(kept[place].origin) })
    } else {
      places[fragment] = kept.size
      kept.push(record)
    }
  }

  Sifted { kept, repeats }
}
