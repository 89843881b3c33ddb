// Instants and lengths of time, as switches write them and as the page shows them.
import json { Json }
import zone

pub table DateOrder | label: Str {
  year_first        | "Year first (2027-01-31)"
  day_first         | "Day first (31/01/2027)"
  month_first       | "Month first (01/31/2027)"
  unix              | "Unix seconds"
}

DateOrder is Json

// Each pattern is for a text whose slashes and dots have been turned into hyphens.
fn DateOrder.patterns(self) -> List<Text> {
  match self {
    :year_first => [
      "%F %T", "%FT%T", "%FT%T%z", "%F %T %z", "%Y%m%d %H%M%S", "%Y%m%d%H%M%S", "%Y%m%d %T",
    ]
    :day_first => ["%d-%m-%Y %T", "%d-%m-%y %T"]
    :month_first => ["%m-%d-%Y %T", "%m-%d-%y %T"]
    :unix => ["%s"]
  }
}

// A start outside the years 1971 to 2999 comes from a misread column or a clock that was never set.
const earliest = 31_536_000
const latest = 32_503_679_999

// A time that states its offset from UTC is converted to UTC.
pub fn read_instant(text: Str, order: DateOrder) -> Int? {
  plain = text.replace("/", "-").replace(".", "-")
  for pattern in order.patterns() {
    parsed = zone.parse(pattern, plain) else continue

    // Without this, the fraction in 09:30:00.0100 would pass for an offset.
    if parsed.offset is not none and text.has('.') { return none }
    local = parsed.local_time()
    instant = local.date.at(local.time).seconds() - (parsed.offset else 0)
    if earliest <= instant <= latest { return instant }
  }

  none
}

// Whether a text has something like a date in it, even one that no start could be read from. Eight
// digits in a row count, for the sake of 20270131 and of Unix seconds.
pub fn has_date(text: Str) -> Bool {
  words = words_in(text.lower_ascii())
  for i, word in words {
    if is_number(word, 8, word.size) { return true }
    if i >= 2 and is_date(words[i - 2], words[i - 1], word) { return true }
  }

  false
}

// Each run of digits, of letters or of other marks, without those that go between a date's parts.
fn words_in(text: Str) -> List<Text> {
  var spaced = "", last = (false, false)
  for char in text.chars {
    kind = (char.is_digit(), char is 'a'..='z')
    if kind != last { spaced.push(' ') }
    if char is '-' | '/' | '.' | ',' { spaced.push(' ') } else { spaced.push_char(char) }
    last = kind
  }

  spaced.words().list().map(word => "{word}")
}

fn is_date(first: Str, second: Str, third: Str) -> Bool {
  if is_number(first, 4, 4) { return is_month(second) and is_number(third, 1, 2) }
  has_day_and_month =
    (is_number(first, 1, 2) and is_month(second)) or (is_month(first) and is_number(second, 1, 2))
  has_day_and_month and is_number(third, 2, 4)
}

const months =
  "january february march april may june july august september october november december"

fn is_month(word: Str) -> Bool {
  is_number(word, 1, 2) or (word.size >= 3 and months.words().any(name => name.starts_with(word)))
}

fn is_number(word: Str, fewest_digits: Int, most_digits: Int) -> Bool {
  fewest_digits <= word.size <= most_digits and word.bytes.all(byte => byte.is_digit())
}

// Reads "95", "1:35" or "0:01:35". A fraction is refused, since to drop it would round a fragment.
pub fn read_length(text: Str) -> Int? {
  parts = text.split(':').list()
  if parts.size > 3 { return none }
  var seconds = 0
  for i, part in parts {
    count = try u32.of(try part.parse_digits(10))
    if i > 0 and (part.size != 2 or count > 59) { return none }
    seconds = seconds * 60 + count
  }

  seconds
}

pub fn stamp(instant: Int) -> Text { zone.format("%F %T", Moment.from_seconds(instant)) }
pub fn time_of_day(instant: Int) -> Text { zone.format("%T", Moment.from_seconds(instant)) }
pub fn day(instant: Int) -> Text { zone.format("%a %-d %b %Y", Moment.from_seconds(instant)) }

// Writes a length as 0:01:35.
pub fn clock_length(seconds: Int) -> Text {
  "{seconds / 3600}:{(seconds / 60 % 60).zero_pad(2)}:{(seconds % 60).zero_pad(2)}"
}

pub fn in_seconds(seconds: Int) -> Text { "{seconds.with_commas()} s" }

// The seconds to add to a switch's clock. The range is 68 years each way.
pub type Correction = Int where -(1 << 31) < it < 1 << 31

pub fn signed_length(seconds: Int) -> Text {
  "{if seconds < 0 { "−" } else { "+" }}{clock_length(seconds.abs())}"
}
