// Peak and off-peak time. An instant is a count of seconds since 1970 began on the billing clock,
// which has no time zone and no daylight saving.
import json { Json }

pub const day_seconds = 86_400

pub table Band | label: Str {
  peak         | "Peak"
  off_peak     | "Off-peak"
}

pub type SecondOfDay = Int where 0 <= it <= day_seconds

// Peak hours. They include `from` and stop short of `to`, on the `weekdays`, where Monday is 0.
pub data Period { weekdays: List<Int>, from: SecondOfDay, to: SecondOfDay }
Period is Json

// A holiday is a day's number since 1970, and is off-peak throughout.
pub data Schedule { periods: List<Period>, holidays: List<Int> = [] }
Schedule is Json

// A stretch of time that lies in one band.
pub data Stretch { band: Band, from: Int, to: Int }

pub fn Stretch.seconds(self) -> Int { @to - @from }

// 1970 began on a Thursday.
fn weekday_of(day: Int) -> Int { (day.floor_mod(7) + 3) % 7 }

fn Period.covers(self, day: Int, second: Int) -> Bool {
  @weekdays.has(weekday_of(day)) and @from <= second < @to
}

fn Schedule.band_on(self, day: Int, second: Int) -> Band {
  is_peak = not @holidays.has(day) and @periods.any(period => period.covers(day, second))
  if is_peak { :peak } else { :off_peak }
}

pub fn Schedule.band_at(self, instant: Int) -> Band {
  // This is worked out apart from the code, from the fact that 5 January 1970 was a Monday.
  spec day = instant.floor_div(86_400)
  spec second = instant - day * 86_400
  spec is_in_a_period = any period in @periods {
    period.weekdays.has((day - 4).floor_mod(7)) and period.from <= second < period.to
  }

  claim (result is :peak) == (is_in_a_period and not @holidays.has(day))

  @band_on(instant.floor_div(day_seconds), instant.floor_mod(day_seconds))
}

// Returns the next second of the day at which a period begins or ends, or else midnight.
fn Schedule.next_edge(self, second: Int) -> Int {
  require 0 <= second < day_seconds
  claim second < result <= day_seconds
  claim every period in @periods {
    not (second < period.from < result) and not (second < period.to < result)
  }

  var edge = day_seconds
  for period in @periods {
    if second < period.from < edge { edge = period.from }
    if second < period.to < edge { edge = period.to }
  }

  edge
}

// Returns a later instant, before which the band can't change.
fn Schedule.steady_until(self, instant: Int) -> Int {
  claim result > instant
  claim every later in instant..result { @band_at(later) == @band_at(instant) }

  second = instant.floor_mod(day_seconds)
  instant + (@next_edge(second) - second)
}

// Divides the time between two instants wherever the band changes.
pub fn Schedule.cut(self, from: Int, to: Int) -> List<Stretch> {
  require from <= to

  // The stretches run from end to end, with no gap and no overlap.
  claim result.size > 0 and result[0].from == from and result[result.size - 1].to == to
  claim every i in 1..result.size { result[i - 1].to == result[i].from }
  claim result.sum(stretch => stretch.to - stretch.from) == to - from

  // No second is put in the wrong band, and there's no cut where the band stays the same.
  claim every stretch in result {
    stretch.from <= stretch.to
      and every instant in stretch.from..stretch.to { @band_at(instant) == stretch.band }
  }

  claim every i in 1..result.size { result[i - 1].band != result[i].band }

  var stretches = List<Stretch>()
  var open = Stretch { band: @band_at(from), from, to: from }
  while open.to < to {
    band = @band_at(open.to)
    if band != open.band {
      stretches.push(open)
      open = Stretch { band, from: open.to, to: open.to }
    }

    open.to = min(@steady_until(open.to), to)
  }

  stretches.push(open)
  stretches
}
