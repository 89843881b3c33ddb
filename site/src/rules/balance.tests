import ./examples { call_a, piece, short_peak }
import ./fragments { CallId, Origin }

test "each second is counted once, in its own batch" {
  whole = piece(1, 0, 1, is_last: true)
  var resent = copy whole
  resent.origin.batch = "again"
  row = Unreadable {
    call: CallId { ..call_a, reference: "C" },
    origin: Origin { batch: "again", line: 2 },
    problem: "",
    text: "",
    seconds: 300,
  }

  records = [whole, resent, piece(2, 0, 20, call: CallId { ..call_a, reference: "B" })]
  run = Run.of(Input { records: records.list(), unreadable: [row] }, short_peak)
  expect run.balance == Balance { input: 322, billed: 1, held: 320, duplicate: 1 }
  batches = by_batch(run.outcome)
  expect batches.get("test") == Balance { input: 21, billed: 1, held: 20 }
  expect batches.get("again") == Balance { input: 301, held: 300, duplicate: 1 }
}
