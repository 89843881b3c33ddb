// Records for the tests of the rules.
import ./fragments { CallId, Fragment, Length, Ordinal, Origin, Record }

pub const call_a = CallId { switch: "North", reference: "A" }

pub fn piece(
  number: Ordinal,
  start: Int,
  seconds: Length,
  is_last: Bool = false,
  call: CallId = call_a,
  line: Int = 1,
) -> Record {
  Record {
    fragment: Fragment { call, number, is_last, start, seconds },
    origin: Origin { batch: "test", line },
  }
}
