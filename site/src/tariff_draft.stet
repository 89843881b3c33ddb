// A tariff while it's being edited, when any of its fields may be blank or wrong.
import time { Date, TimeOfDay }
import ./rules/bands { Period, Schedule, day_seconds }
import ./rules/billing { Tariff, Tolerance }
import ./rules/rounding { Carrier, Increment, Rounding }

pub const weekday_names: List<Text> = ["Mon", "Tue", "Wed", "Thu", "Fri", "Sat", "Sun"]

pub data PeriodDraft { days: List<Bool>, from: TimeOfDay?, to: TimeOfDay? }

pub data TariffDraft {
  periods: List<PeriodDraft>,
  holidays: List<Text>,
  first: Increment?,
  next: Increment?,
  carrier: Carrier,
  tolerance: Tolerance?,
}

pub data Mistake { message: Text }

pub fn PeriodDraft.of(period: Period) -> PeriodDraft {
  PeriodDraft {
    days: List.filled_by(7, day => period.weekdays.has(day)),
    from: time.time_of_day(Moment.from_seconds(period.from)),
    to: time.time_of_day(Moment.from_seconds(period.to)),
  }
}

pub fn TariffDraft.of(tariff: Tariff) -> TariffDraft {
  TariffDraft {
    periods: tariff.schedule.periods.map(period => PeriodDraft.of(period)),
    holidays: tariff.schedule.holidays.map(
      day => "{time.date(Moment.from_seconds(day * day_seconds))}"
    ),
    first: tariff.rounding.first,
    next: tariff.rounding.next,
    carrier: tariff.rounding.carrier,
    tolerance: tariff.tolerance,
  }
}

pub fn TariffDraft.finish(self) -> Tariff fails Mistake {
  periods = @periods.map(period => period.finish())
  holidays = @holidays.map(typed => day_number(typed))
  (some(first), some(next)) = (@first, @next)
    else fail Mistake { message: "Each rounding increment is from 1 to 3,600 seconds." }
  tolerance = @tolerance else fail Mistake { message: "The slack is from 0 to 3,600 seconds." }
  Tariff {
    schedule: Schedule { periods, holidays },
    rounding: Rounding { first, next, carrier: @carrier },
    tolerance,
  }
}

pub fn TariffDraft.mistake(self) -> Text? {
  _ = @finish() catch found { return found.message }
  none
}

fn PeriodDraft.finish(self) -> Period fails Mistake {
  (some(begins), some(ends)) = (@from, @to)
    else fail Mistake { message: "A peak period needs both of its times." }
  from = begins.ms_since_midnight() / 1000
  to = if ends.ms_since_midnight() == 0 { day_seconds } else { ends.ms_since_midnight() / 1000 }
  if to <= from {
    fail Mistake {
      message: "A peak period has to end after it begins. To cross midnight, use two.",
    }
  }

  weekdays = List.filled_by(@days.size, day => Int(day)).filter(day => @days[day])
  if weekdays.is_empty() {
    fail Mistake { message: "A peak period needs at least one day." }
  }

  Period { weekdays, from, to }
}

fn day_number(typed: Str) -> Int fails Mistake {
  date = Date.parse(typed) else fail Mistake { message: "“{typed}” isn't a date like 2027-12-25." }
  date.day_number()
}
