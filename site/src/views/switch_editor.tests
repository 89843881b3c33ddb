import test_tabs { css, open_tab, role }
import ../pages { figures, sample_figures }

with test_tabs

test "a new clock correction is previewed, and moves the cut" {
  tab = open_tab("/")
  tab.click("Set up Summit")
  expect tab.texts(css(".preview tbody tr"))[1]
    == "S-0771 #2, last 2027-01-07 08:10:25 2027-01-07 08:08:50 154"
  tab.type("By", "30")
  tab.click("Save switch")
  expect tab.is_visible("Clock is 0:00:30 ahead")
  tab.click("S-0774")
  expect tab.texts(css(".bands span")) == ["10 s", "60 s", "+50 s"]
  expect figures(tab) == sample_figures
}

test "saving a switch untouched changes nothing" {
  tab = open_tab("/")
  tab.click("Set up {each("Harbour", "Summit", "Valley")}")
  tab.click("Save switch")
  expect tab.is_disabled("Undo")
}

test "a correction that can't be read isn't saved, and Cancel forgets it" {
  tab = open_tab("/")
  tab.click("Set up Valley")
  tab.type("By", each("an hour", "", "-5", "999999999:00:00"))
  expect tab.is_disabled("Save switch")
  tab.click("Cancel")
  tab.click("Set up Valley")
  expect tab.value("By") == "1:00:00"
}

test "an unmapped column holds the switch's seconds, and loses none" {
  tab = open_tab("/")
  tab.click("Set up Summit")
  tab.type("Fragment number", "Choose a column")
  expect tab.is_visible("0 of 11 rows read")
  tab.click("Save switch")
  expect figures(tab) == ["25,235 s", "14,639 s", "8,452 s", "2,144 s"]
  expect tab.is_visible("Its mapping isn't finished")
}

test "another marker column needs its markers chosen again" {
  tab = open_tab("/")
  tab.click("Set up Valley")
  tab.type("End marker", "leg")
  expect tab.has_text(css(".alert"), "every call is held")
  tab.type("End marker", "final")
  tab.click("End markers that mean the last fragment")
  tab.click(role(:option, "1"))
  tab.click("Save switch")
  expect figures(tab) == sample_figures
}

test "a switch can be removed only if nothing names it" {
  tab = open_tab("/")
  for button in ["Remove valley-0107.txt", "Close run 1", "Close the run", "Set up Summit"] {
    tab.click(button)
  }

  expect not tab.is_visible("Remove this switch")
  for button in ["Cancel", "Set up Valley", "Remove this switch"] { tab.click(button) }
  expect tab.texts(css(".switches strong")) == ["Harbour", "Summit"]
}
