fn reread(text: Str, order: DateOrder) -> Text? { stamp(try read_instant(text, order)) }

test "one instant, as different switches write it" {
  (text, order) = each(
    ("2027-01-04 09:30:05", DateOrder.year_first),
    ("2027/01/04 9:30:05", DateOrder.year_first),
    ("2027-01-04T09:30:05Z", DateOrder.year_first),
    ("2027-01-04T10:30:05+01:00", DateOrder.year_first),
    ("20270104093005", DateOrder.year_first),
    ("20270104 093005", DateOrder.year_first),
    ("04.01.2027 09:30:05", DateOrder.day_first),
    ("4/1/27 09:30:05", DateOrder.day_first),
    ("01/04/2027 09:30:05", DateOrder.month_first),
    ("1799055005", DateOrder.unix),
  )
  expect reread(text, order) == "2027-01-04 09:30:05"
}

test "a start that's impossible or incomplete is refused" {
  text =
    each("", "2027-02-30 09:30:05", "2027-01-04", "2027-01-04 09:30:05.0100", "1970-01-01 00:00:00")
  expect read_instant(text, :year_first) is none
  expect read_instant("1800", :unix) is none
}

test "lengths" {
  expect read_length(each("95", "1:35", "00:01:35")) == 95
  expect read_length(each("", "-5", "9.5", "1:75", "1:5", "1:00:00:00", "99999999999999999999"))
    is none
}

test "a length reads back" (seconds: u32) {
  expect read_length(clock_length(seconds)) == Int(seconds)
}
