import ./chain
import ./examples { piece, short_peak }
import ./fragments { Record }

fn whole(records: [Record]) -> WholeCall {
  :whole(call) = chain.judge(records, 2) else panic("the test's call is whole")
  call
}

test "three fragments in two bands are rounded once" {
  call = whole([piece(1, 70, 21), piece(2, 91, 20), piece(3, 111, 20, is_last: true)])
  expect lines_for(call, 0, short_peak) == [
    Line { band: :off_peak, from: 70, to: 100, added: 0 },
    Line { band: :peak, from: 100, to: 131, added: 59 },
  ]
}

test "the first line can carry the rounding" {
  var tariff = copy short_peak
  tariff.rounding.carrier = :first_line
  lines = lines_for(whole([piece(1, 70, 61, is_last: true)]), 0, tariff)
  expect lines.map(line => line.billable()) == [89, 31]
}

test "the clock is corrected before the call is cut" {
  lines = lines_for(whole([piece(1, 100, 60, is_last: true)]), -45, short_peak)
  expect lines.map(line => (line.band, line.seconds())) == [(:off_peak, 45), (:peak, 15)]
}

test "slack at a join is neither billed nor lost" {
  call = whole([piece(1, 0, 30), piece(2, 32, 30, is_last: true)])
  expect lines_for(call, 0, short_peak) == [Line { band: :off_peak, from: 0, to: 60, added: 0 }]
}

test "it makes no difference where the switch divides a call" (start: u8, a: u8, b: u8) {
  divided = whole([piece(1, start, a), piece(2, Int(start) + a, b, is_last: true)])
  undivided = whole([piece(1, start, Int(a) + b, is_last: true)])
  expect lines_for(divided, 0, short_peak) == lines_for(undivided, 0, short_peak)
}
