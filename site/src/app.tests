import test_tabs { css, open_tab }
import ./pages { add_north_batch, figures, open_empty, opening, sample_figures }

with test_tabs

test "the sample's seconds balance" {
  tab = open_tab("/")
  expect figures(tab) == sample_figures
  expect tab.texts(css(".ledger .muted"))
    == ["40 rows", "14 whole calls", "2 calls, 1 unreadable row", "3 resent rows"]
  (part, seconds) = each(("billed", 18_964), ("held", 4127), ("duplicate", 2144))
  expect tab.attribute(css(".ledger .share-bar .is-{part}"), "style") == "flex-grow: {seconds};"
}

const with_late_batch: List<Text> = ["26,726 s", "24,399 s", "183 s", "2,144 s"]

test "the late batch releases the held calls, and can be undone and redone" {
  tab = open_tab("/")
  expect tab.is_disabled("Undo")
  tab.click("Add the late batch")
  expect figures(tab) == with_late_batch
  expect tab.texts(css(".verdict strong")) == ["3,060 s billable"]
  tab.click("Undo")
  expect figures(tab) == sample_figures
  tab.click("Redo")
  tab.reload()
  expect figures(tab) == with_late_batch
}

test "a cleared workbench stays empty until the sample is asked for" {
  tab = open_empty()
  tab.reload()
  expect figures(tab).is_empty()
  tab.click("Load the sample")
  expect figures(tab) == sample_figures
}

test "two tabs share the work, and neither can undo the other's" {
  (first, second) = (open_tab("/"), open_tab("/"))
  first.click("Add the late batch")
  expect figures(second) == with_late_batch
  second.click("Clear the sample")
  expect figures(first).is_empty() and first.is_disabled("Undo")
}

test "damaged storage is reported" {
  tab = open_tab("/")
  tab.store_file("workbench/current", "not JSON".bytes)
  tab.reload()
  expect tab.has_text(css(".alert"), "can't be read")
}

test "the page and its dialogs fit a phone" {
  set_time_limit(5m)
  tab = open_tab("/")
  tab.resize(390, 800)
  expect not tab.overflows_horizontally(css("html"))
  for button in ["Add batch", "Set up Summit", "Edit tariff"] {
    tab.click(button)
    expect not tab.overflows_horizontally(css("dialog"))
    tab.click("Cancel")
  }
}

test "everything is erased only once that's confirmed" {
  set_time_limit(5m)
  tab = open_empty()
  add_north_batch(tab, opening)
  for button in ["Erase everything", "Cancel"] { tab.click(button) }
  expect figures(tab)[0] == "107 s"
  for button in ["Erase everything", "Erase"] { tab.click(button) }
  expect tab.is_visible("Load the sample")
}

test "nothing that's done at random breaks the page" {
  set_time_limit(5m)
  expect open_tab("/").run_random_steps(80) succeeds
}
