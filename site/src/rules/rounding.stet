// The rounding rule, as carriers write it: "30/6" bills the first 30 seconds whole, and then every
// 6 seconds that are begun.

pub type Increment = Int where 1 <= it <= 3600, "Enter from 1 to 3,600 seconds."

// Which of a call's lines carries the seconds that rounding adds.
pub type Carrier = first_line | last_line

pub data Rounding { first: Increment = 60, next: Increment = 60, carrier: Carrier = :last_line }

// Whether the rule allows a call to be billed for this long.
pub spec fn Rounding.allows(self, seconds: Int) -> Bool {
  seconds >= @first and (seconds - @first) % @next == 0
}

// Returns the shortest length that the rule allows and that covers the call.
pub fn Rounding.apply(self, seconds: Int) -> Int {
  require seconds >= 0
  claim if seconds > 0 {
    @allows(result) and (result == @first or result - @next < seconds)
  }

  // No second is rounded away, and nobody pays for a call that never connected.
  claim result >= seconds
  claim if seconds == 0 { result == 0 }

  if seconds == 0 { return 0 }
  if seconds <= @first { return @first }
  @first + (seconds - @first).ceil_div(@next) * @next
}

pub fn Rounding.label(self) -> Text { "{@first}/{@next}" }
