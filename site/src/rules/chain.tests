import ./examples { piece }

fn flaw_of(records: [Record]) -> Flaw? {
  :held(flaw) = judge(records, 2) else return none
  flaw
}

test "a call in one fragment or in several is whole" {
  expect flaw_of([piece(1, 0, 9, is_last: true)]) is none
  expect flaw_of([piece(1, 0, 60), piece(2, 60, 60), piece(3, 120, 9, is_last: true)]) is none
}

test "a call that lacks its start, its middle or its end is held" {
  expect flaw_of([piece(3, 120, 9, is_last: true)]) == Flaw.missing(1, 2)
  expect flaw_of([piece(1, 0, 60), piece(3, 60, 9, is_last: true)]) == Flaw.missing(2, 2)
  expect flaw_of([piece(1, 0, 60), piece(2, 60, 60)]) == Flaw.no_ending(2)
  expect flaw_of([]) == Flaw.no_ending(0)
}

test "a second version can't stand in for a missing fragment" {
  records = [piece(1, 0, 60), piece(1, 60, 60), piece(3, 120, 9, is_last: true)]
  expect flaw_of(records) == Flaw.two_versions(1)
}

test "nothing may follow the last fragment" {
  expect flaw_of([piece(1, 0, 60, is_last: true), piece(2, 60, 9, is_last: true)])
    == Flaw.ends_early(1)
}

test "a join may be out by the tolerance, and no more" {
  flaws =
    [57, 58, 62, 63].map(start => flaw_of([piece(1, 0, 60), piece(2, start, 9, is_last: true)]))
  expect flaws == [some(Flaw.bad_join(2, -3)), none, none, some(Flaw.bad_join(2, 3))]
}

test "parties may be left blank, but may not differ" {
  var records = [piece(1, 0, 60), piece(2, 60, 60), piece(3, 120, 9, is_last: true)]
  records[0].fragment.caller = "100"
  expect flaw_of(records) is none
  records[2].fragment.caller = "200"
  expect flaw_of(records) == Flaw.parties_differ
}
