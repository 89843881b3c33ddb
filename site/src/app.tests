import test_tabs { css, open_tab }
import ./inputs { opening_and_b }
import ./pages { add_north_batch, billable_lines, figures, open_empty, sample_figures }

with test_tabs

test "the sample's seconds balance" {
  tab = open_tab("/")
  expect figures(tab) == sample_figures
  expect tab.texts(css(".ledger .muted"))
    == ["40 rows", "14 whole calls", "2 calls, 1 unreadable row", "3 resent rows"]
  (part, seconds) = each(("billed", 18_964), ("held", 4127), ("duplicate", 2144))
  expect tab.attribute(css(".ledger .share-bar .is-{part}"), "style") == "flex-grow: {seconds};"
}

const with_late_batch: List<Text> = ["26,726 s", "24,399 s", "183 s", "2,144 s"]

test "the late batch releases the held calls, and can be undone and redone" {
  tab = open_tab("/")
  expect tab.is_disabled("Undo")
  tab.click("Add the late batch")
  expect figures(tab) == with_late_batch
  expect tab.texts(css(".verdict strong")) == ["3,060 s billable"]
  tab.click("Undo")
  expect figures(tab) == sample_figures
  tab.click("Redo")
  tab.reload()
  expect figures(tab) == with_late_batch
}

// This is the example in README.md.
test "pasted rows become billable lines, and a held call is billed in the next run" {
  set_time_limit(5m)
  tab = open_empty()
  add_north_batch(tab, """
    A,1,N,2027-01-04 17:59:00,100
    A,2,Y,2027-01-04 18:00:40,30
    A,2,Y,2027-01-04 18:00:40,30
    B,2,Y,2027-01-04 10:15:00,45
    """)
  expect figures(tab) == ["205 s", "130 s", "45 s", "30 s"]
  expect billable_lines(tab) == [
    "North,A,,,1,peak,2027-01-04 17:59:00,2027-01-04 18:00:00,60,0,60,2027-01-04 17:59:00",
    "North,A,,,2,off_peak,2027-01-04 18:00:00,2027-01-04 18:01:10,70,50,120,2027-01-04 17:59:00",
  ]

  for button in ["Close run 1", "Close the run"] { tab.click(button) }
  add_north_batch(tab, "B,1,N,2027-01-04 10:00:00,900")
  expect figures(tab) == ["945 s", "945 s", "0 s", "0 s"]
  expect billable_lines(tab)
    == ["North,B,,,1,peak,2027-01-04 10:00:00,2027-01-04 10:15:45,945,15,960,2027-01-04 10:00:00"]
}

test "a cleared workbench stays empty until the sample is asked for" {
  tab = open_empty()
  tab.reload()
  expect figures(tab).is_empty()
  tab.click("Load the sample")
  expect figures(tab) == sample_figures
}

test "two tabs share the work, and neither can undo the other's" {
  (first, second) = (open_tab("/"), open_tab("/"))
  first.click("Add the late batch")
  expect figures(second) == with_late_batch
  second.click("Clear the sample")
  expect figures(first).is_empty() and first.is_disabled("Undo")
}

test "the page and its dialogs fit a phone" {
  set_time_limit(5m)
  tab = open_tab("/")
  tab.resize(390, 800)
  expect not tab.overflows_horizontally(css("html"))
  for button in ["Add batch", "Set up Summit", "Edit tariff"] {
    tab.click(button)
    expect not tab.overflows_horizontally(css("dialog"))
    tab.click("Cancel")
  }
}

test "everything is erased only once that's confirmed" {
  set_time_limit(5m)
  tab = open_empty()
  add_north_batch(tab, opening_and_b)
  for button in ["Erase everything", "Cancel"] { tab.click(button) }
  expect figures(tab)[0] == "107 s"
  for button in ["Erase everything", "Erase"] { tab.click(button) }
  expect tab.is_visible("Load the sample")
}

test "nothing that's done at random breaks the page" {
  set_time_limit(5m)
  expect open_tab("/").run_random_steps(80) succeeds
}
