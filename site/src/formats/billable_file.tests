import ../rules/examples { call_a, piece, short_peak, thursday }
import ../rules/stitch { Input, stitch }

test "the billable file has a row for each band, and no held call" {
  var input = Input {
    records: [
      piece(1, thursday + 60, 40),
      piece(2, thursday + 100, 21, is_last: true),
      piece(2, thursday, 5, call: CallId { ..call_a, reference: "B" }),
    ],
  }

  input.records[0].fragment.called = "0200"
  input.records[1].fragment.caller = "0100"
  input.corrections["North"] = 10
  expect write(stitch(input, short_peak)).lines() == [
    "switch,reference,caller,called,line,band,from,to,seconds,rounding,billable_seconds,call_start",
    "North,A,0100,0200,1,off_peak,2027-01-07 00:01:10,2027-01-07 00:01:40,30,0,30,2027-01-07 00:01:10",
    "North,A,0100,0200,2,peak,2027-01-07 00:01:40,2027-01-07 00:02:11,31,59,90,2027-01-07 00:01:10",
  ]
}
