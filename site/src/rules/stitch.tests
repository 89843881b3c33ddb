import random
import ./examples { call_a, piece, short_peak }
import ./fragments { BilledCall, Origin }

const call_b = CallId { switch: "South", reference: "A" }

fn fates(input: Input) -> List<Fate> { stitch(input, short_peak).calls.map(call => call.fate) }

test "fragments are chained in any order, each on its own switch's clock" {
  records = [
    piece(2, 30, 10, is_last: true),
    piece(1, 0, 5, is_last: true, call: call_b),
    piece(1, 0, 30),
  ]
  var input = Input { records: records.list() }
  input.corrections["South"] = 100
  expect fates(input) == [
    Fate.billed([Line { band: :off_peak, from: 0, to: 40, added: 20 }]),
    Fate.billed([Line { band: :peak, from: 100, to: 105, added: 55 }]),
  ]
}

test "a repeat doesn't fill a gap" {
  input = Input { records: [piece(1, 0, 30), piece(1, 0, 30), piece(3, 60, 5, is_last: true)] }
  expect fates(input) == [Fate.held(:missing(2, 2))]
}

test "the slack at a join is the tariff's" {
  input = Input { records: [piece(1, 0, 30), piece(2, 37, 5, is_last: true)] }
  expect stitch(input, Tariff { ..short_peak, tolerance: 7 }).calls[0].is_billed()
  expect stitch(input, Tariff { ..short_peak, tolerance: 6 }).calls[0].fate
    == :held(:bad_join(2, 7))
}

test "an unreadable row holds its own call, and no other" {
  row = Unreadable {
    call: call_a,
    origin: Origin { batch: "test", line: 3 },
    problem: "",
    text: "",
  }

  input = Input {
    records: [piece(1, 0, 5, is_last: true), piece(1, 0, 5, is_last: true, call: call_b)],
    unreadable: [row],
  }

  expect fates(input) is [:held(:unreadable_row), :billed(_)]
}

test "a new version of a call that was billed is held" {
  var input = Input { records: [piece(1, 0, 6, is_last: true)] }
  input.register[call_a] = [
    BilledCall { run: 2, fragments: [piece(1, 0, 5, is_last: true).fragment] },
  ]
  expect fates(input) == [Fate.held(:already_billed(2))]
}

type Copies = Int where 0 <= it <= 3

test "a call is billed just when each fragment has come" (pieces: List<(u8, Copies)>, seed: u64) {
  var input = Input {}, clock = 0
  for i, (seconds, copies) in pieces {
    for _ in 0..copies {
      input.records.push(piece(i + 1, clock, seconds, is_last: i == pieces.size - 1))
    }

    clock += seconds
  }

  var rng = random.new(seed)
  rng.shuffle(edit input.records)
  billed = fates(input)
    .sum(fate => if fate is :billed(lines) { lines.sum(line => line.billable()) } else { 0 })
  has_all = pieces.all(((_, copies)) => copies > 0)
  expect billed == if has_all { (clock + 59) / 60 * 60 } else { 0 }
}
