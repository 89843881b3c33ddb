// What goes into the drawing of one call.
import ./rules/fragments { Origin, Repeat, total_seconds }
import ./rules/stitch { Call }

// A wrong mapping can put a whole batch in one call, and more blocks than this couldn't be seen.
const max_drawn = 100

pub type Kind = present | disputed | missing | to_come

// The length of a piece that hasn't come is only an estimate, to give it a width.
pub data Piece {
  kind: Kind,
  label: Text,
  seconds: Int,
  times_resent: Int = 0,
  origin: Origin? = none,
}

// The call's fragments in order, with a piece for each gap among them.
pub fn pieces(call: Call, repeats: [Repeat]) -> List<Piece> {
  resent = repeats.filter(repeat => repeat.record.fragment.call == call.id)
  typical = max(total_seconds(call.records) / call.records.size, 1)
  var found = List<Piece>(), next = 1
  for record in call.records.first_items(max_drawn) {
    fragment = record.fragment
    if fragment.number > next {
      found.push(Piece {
        kind: :missing,
        label: numbers(next, fragment.number - 1),
        seconds: typical,
      })
    }

    found.push(Piece {
      kind: if is_disputed(fragment.number, call) { :disputed } else { :present },
      label: "#{fragment.number}",
      seconds: fragment.seconds,
      times_resent: resent.count(repeat => repeat.record.fragment == fragment),
      origin: record.origin,
    })

    next = fragment.number + 1
  }

  if call.records.size > max_drawn {
    rest = call.records[max_drawn..]
    found.push(Piece { kind: :present, label: "{rest.size} more", seconds: total_seconds(rest) })
  } else if not call.records.any(record => record.fragment.is_last) {
    found.push(Piece { kind: :to_come, label: "#{next}…", seconds: typical })
  }

  found
}

fn numbers(from: Int, to: Int) -> Text {
  if from == to { "#{from}" } else { "#{from}–{to}" }
}

fn is_disputed(number: Int, call: Call) -> Bool {
  if call.fate is :held(:bad_join(late, _)) { return number == late }
  call.records.count(record => record.fragment.number == number) > 1
}

// A call that has no length at all still fills the drawing.
pub fn percent(seconds: Int, whole: Int) -> F64 {
  if whole == 0 { 100.0 } else { F64(seconds) * 100.0 / F64(whole) }
}

// The call that shows the most of what the page does, for when none has been chosen.
pub fn most_telling(calls: [Call]) -> Call? {
  calls.min_by(call => (-call.lines().size, -call.records.size))
}
