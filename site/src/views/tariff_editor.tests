import test_tabs { css, open_tab }
import ../pages { figures, open_empty, sample_figures }

with test_tabs

test "another rounding rule changes what's billable, and not what was measured" {
  tab = open_tab("/")
  tab.click("30/6")
  expect tab.texts(css(".verdict"))
    == ["3,127 s measured + 5 s from rounding once at 30/6 = 3,132 s billable"]
  expect figures(tab) == sample_figures
}

test "a second period, which runs to midnight, cuts a call in three" {
  tab = open_tab("/")
  tab.click("H-4106")
  tab.click("Edit tariff")
  tab.click("Add a period")
  tab.type("Start of period 2", "18:10")
  tab.type("End of period 2", "00:00")
  tab.click("Save tariff")
  expect tab.texts(css(".bands span")) == ["1,720 s", "600 s", "807 s", "+53 s"]
  expect tab.count(css(".week .is-peak")) == 10
  expect tab.count(css("[aria-label='Peak from 18:10:00 on Fri']")) == 1
  expect tab.count(css("[aria-label='Peak from 08:00:00 on Mon']")) == 1
}

test "a day is taken out of peak time by its weekday or its date" {
  tab = open_tab("/")
  tab.click("Edit tariff")
  if each(true, false) {
    tab.click("Thu")
  } else {
    tab.type("Holidays, which are off-peak all day", "2027-01-07")
  }

  tab.click("Save tariff")
  tab.click("Billable lines 14")
  expect tab.texts(css(".band-totals dt + dd")) == ["0 s", "19,440 s", "19,440 s"]
}

test "rounding can go to the band where the call begins" {
  tab = open_tab("/")
  tab.click("Edit tariff")
  tab.type("Added seconds go to", "The band where the call begins")
  tab.type("First seconds", "100")
  tab.type("Then every", "7")
  tab.click("Save tariff")
  expect tab.texts(css(".rounding.is-peak")) == ["+4 s"]
}

test "a tariff with a mistake can't be saved" {
  (field, typed, words) = each(
    ("End of period 1", "08:00", "has to end after it begins"),
    ("Start of period 1", "", "needs both of its times"),
    ("Then every", "0", "from 1 to 3,600"),
    ("Seconds of slack between fragments", "", "from 0 to 3,600"),
    ("Holidays, which are off-peak all day", "Easter,", "isn't a date"),
  )
  tab = open_tab("/")
  tab.click("Edit tariff")
  tab.type(field, typed)
  expect tab.is_disabled("Save tariff") and tab.has_text(css(".alert"), words)
}

test "a peak period with no day can't be saved" {
  tab = open_empty()
  for button in ["Edit tariff", "Mon", "Tue", "Wed", "Thu", "Fri"] { tab.click(button) }
  expect tab.texts(css("dialog .alert")) == ["A peak period needs at least one day."]
  expect tab.is_disabled("Save tariff")
}

test "saving the tariff untouched changes nothing" {
  tab = open_tab("/")
  tab.click("Edit tariff")
  tab.click("Save tariff")
  expect tab.is_disabled("Undo")
}
