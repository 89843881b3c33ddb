import ./examples { call_a, piece }

test "a resent fragment points to its first arrival" {
  (first, other, again) = (piece(1, 0, 60, line: 2), piece(2, 60, 5), piece(1, 0, 60, line: 9))
  sifted = sift([other, first, again], Map())
  expect sifted.kept == [other, first]
  expect sifted.repeats == [Repeat { record: again, original: :in_this_run(first.origin) }]
}

test "a fragment that differs in its length or its switch is no repeat" {
  elsewhere = CallId { ..call_a, switch: "South" }
  sifted = sift([piece(1, 0, 60), piece(1, 0, 61), piece(1, 0, 60, call: elsewhere)], Map())
  expect sifted.repeats.is_empty()
}

test "a fragment that an earlier run billed is a repeat" {
  record = piece(1, 0, 60, is_last: true)
  var register: Register = Map()
  register[call_a] = [BilledCall { run: 3, fragments: [record.fragment] }]
  expect sift([record], register).repeats == [Repeat { record, original: :billed_in_run(3) }]
}

test "each call that was billed under one reference is known, with its own run" {
  (first, second, fresh) = (piece(1, 0, 60), piece(1, 9000, 60), piece(1, 5000, 60))
  var register: Register = Map()
  register[call_a] = [
    BilledCall { run: 1, fragments: [first.fragment] },
    BilledCall { run: 2, fragments: [second.fragment] },
  ]
  sifted = sift([second, fresh, first], register)
  expect sifted.kept == [fresh]
  expect sifted.repeats.map(repeat => repeat.original) == [:billed_in_run(2), :billed_in_run(1)]
}
