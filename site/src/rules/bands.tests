const hour = 3600
const monday = 20_822 * day_seconds  // This is 4 January 2027.
const office_hours = Period { weekdays: [0, 1, 2, 3, 4], from: 8 * hour, to: 18 * hour }
const office = Schedule { periods: [office_hours] }

fn lengths(schedule: Schedule, from: Int, seconds: Int) -> List<(Band, Int)> {
  schedule.cut(from, from + seconds).map(stretch => (stretch.band, stretch.seconds()))
}

test "a call is cut at the second that peak hours begin or end" {
  expect lengths(office, monday + 8 * hour - 1, 3) == [(:off_peak, 1), (:peak, 2)]
  expect lengths(office, monday + 18 * hour - 2, 3) == [(:peak, 2), (:off_peak, 1)]
}

test "a call that only touches a boundary isn't cut" {
  expect lengths(office, monday + 17 * hour, hour) == [(:peak, hour)]
  expect lengths(office, monday + 18 * hour, 0) == [(:off_peak, 0)]
}

test "a weekend is one stretch" {
  friday = monday + 4 * day_seconds
  expect lengths(office, friday + 17 * hour, 64 * hour)
    == [(:peak, hour), (:off_peak, 62 * hour), (:peak, hour)]
}

test "a holiday is off-peak all day" {
  schedule = Schedule { ..office, holidays: [20_822] }
  expect lengths(schedule, monday, 33 * hour) == [(:off_peak, 32 * hour), (:peak, hour)]
}

test "periods that overlap, in any order, make one stretch" {
  evening = Period { weekdays: [0], from: 17 * hour, to: 24 * hour }
  schedule = Schedule { periods: [evening, office_hours] }
  expect lengths(schedule, monday + 9 * hour, 16 * hour) == [(:peak, 15 * hour), (:off_peak, hour)]
}
