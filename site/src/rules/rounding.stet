// The rounding rule, as carriers write it: "30/6" bills the first 30 seconds whole, and then every
// 6 seconds that are begun.
import json { Json }

pub type Increment = Int where 1 <= it <= 3600, "Enter from 1 to 3,600 seconds."

// Which of a call's lines carries the seconds that rounding adds.
pub type Carrier = first_line | last_line
Carrier is Json

pub data Rounding { first: Increment = 60, next: Increment = 60, carrier: Carrier = :last_line }
Rounding is Json

// `billable` is the shortest length that the rule allows and that covers the call.
pub spec fn Rounding.rounds(self, seconds: Int, billable: Int) -> Bool {
  if seconds == 0 { return billable == 0 }
  is_allowed = billable >= @first and (billable - @first) % @next == 0
  is_allowed and billable >= seconds and (billable == @first or billable - @next < seconds)
}

pub fn Rounding.apply(self, seconds: Int) -> Int {
  require seconds >= 0
  claim @rounds(seconds, result)

  // No second is rounded away, and nobody pays for a whole increment that they didn't begin.
  claim seconds <= result < seconds + max(@first, @next)

  if seconds == 0 { return 0 }
  if seconds <= @first { return @first }
  @first + (seconds - @first).ceil_div(@next) * @next
}

pub fn Rounding.label(self) -> Text { "{@first}/{@next}" }
