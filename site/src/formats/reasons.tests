import ../rules/examples { call_a, piece, short_peak }
import ../rules/fragments { BilledCall, Origin, Record }
import ../rules/stitch { Input, stitch }

const day = 86_400

fn whole(start: Int) -> Record { piece(1, start, 5, is_last: true) }

// Whether the first call's advice points to the setting.
fn points(input: Input) -> Bool {
  calls = stitch(input, short_peak).calls
  advice = reuse_advice(calls[0], calls[1..], input.unreadable) else return false
  advice.contains("“Reuses a reference after” for North")
}

test "fragments that can't all be one call point to the setting" {
  var other_party = piece(2, 5, 5, is_last: true), opening = piece(1, 0, 5)
  opening.fragment.caller = "0100"
  other_party.fragment.caller = "0999"
  records: List<Record> = each(
    [whole(0), whole(day)],
    [whole(0), piece(2, day, 5, is_last: true)],
    [whole(0), piece(3, day, 5)],
    [piece(2, 0, 5), piece(2, day, 5)],
    [opening, piece(2, day, 5, is_last: true)],
    [opening, other_party],
  )
  expect points(Input { records })
}

test "a call that was billed before points to the setting" {
  var input = Input { records: [whole(day)] }
  input.register[call_a] = [BilledCall { run: 1, fragments: [whole(0).fragment] }]
  expect points(input)
}

test "a call that only lacks a fragment points to the setting once that has split it" {
  var input = Input { records: [piece(1, 0, 5), piece(3, day, 5, is_last: true)] }
  expect not points(input)
  input.reuse_after["North"] = 60
  expect points(input)
  input.records[1] = whole(day)
  expect not points(input)
}

test "an unreadable row points to the setting only if it has a start" {
  start = each(none, some(day))
  origin = Origin { batch: "test", line: 2 }
  row = Unreadable { call: call_a, origin, problem: "", text: "", number: 1, start }
  expect points(Input { records: [whole(0)], unreadable: [row] }) == (start is not none)
}
