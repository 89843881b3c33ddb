// Records and a tariff for the tests of the rules.
import ./bands { Period, Schedule }
import ./billing { Tariff }
import ./rounding { Rounding }
import ./fragments { CallId, Fragment, Length, Ordinal, Origin, Record }

pub const call_a = CallId { switch: "North", reference: "A" }

pub const thursday = 20_825 * 86_400  // This is 7 January 2027.

// Instant 0 is on a Thursday, so peak time is from instant 100 to instant 200.
pub const short_peak = Tariff {
  schedule: Schedule { periods: [Period { weekdays: [3], from: 100, to: 200 }] },
  rounding: Rounding { first: 60, next: 60 },
  tolerance: 2,
}

pub fn piece(
  number: Ordinal,
  start: Int,
  seconds: Length,
  is_last: Bool = false,
  call: CallId = call_a,
  line: Int = 1,
) -> Record {
  Record {
    fragment: Fragment { call, number, is_last, start, seconds },
    origin: Origin { batch: "test", line },
  }
}
