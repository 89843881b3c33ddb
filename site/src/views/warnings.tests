import test_tabs { css }
import ../pages { add_north_batch, add_older_held_file, only_line, open_empty }

with test_tabs

test "a held file's clock correction that isn't used is pointed out" {
  set_time_limit(5m)
  tab = open_empty()
  add_north_batch(tab, "A,2,Y,2027-01-04 18:35:00,60")
  add_older_held_file(tab, "North,A,1,no,2027-01-04 18:30:00,300,,,-3600,,")
  expect only_line(tab) == "A North Off-peak 2027-01-04 18:30:00 2027-01-04 18:36:00 360 0 360"
  warning = "“held.csv” corrects North's clock by −1:00:00 (-3,600 s). The switch's own correction is +0:00:00 (0 s), and that's what is used."
  expect tab.texts(css(".batches li:nth-child(2) .clock-warning")) == [warning]
  tab.click("Close run 1")
  expect tab.texts(css("dialog .clock-warning")) == [warning]
  expect not tab.is_disabled("Close the run")

  for button in ["Cancel", "Set up North"] { tab.click(button) }
  tab.type("By", "1:00:00")
  tab.click("Save switch")
  expect only_line(tab) == "A North Peak 2027-01-04 17:30:00 2027-01-04 17:36:00 360 0 360"
  tab.click("Close run 1")
  expect tab.count(css(".clock-warning")) == 0
}
