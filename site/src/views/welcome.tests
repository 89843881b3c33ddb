import test_tabs { css, open_tab }
import ../inputs { opening_and_b }
import ../pages { add_north_batch, begin_batch, figures, open_empty }

with test_tabs

test "a call that was billed beside the sample isn't billed again once that's cleared" {
  set_time_limit(5m)
  tab = open_tab("/")
  begin_batch(tab, "North", opening_and_b)
  for control in ["Clear the sample first", "Save batch", "Save switch"] { tab.click(control) }
  for button in ["Close run 1", "Close the run"] { tab.click(button) }
  if each(true, false) {
    tab.click("Clear the sample")
  } else {
    begin_batch(tab, "South", "C,1,Y,2027-01-04 09:00:00,0")
    for button in ["Save batch", "Save switch"] { tab.click(button) }
  }

  add_north_batch(tab, opening_and_b)
  expect figures(tab)[1] == "0 s" and figures(tab)[3] == "107 s"
  expect tab.is_visible("Billable lines of run 1") and not tab.is_visible("Clear the sample")
}

test "the tariff stays as it was set when the sample comes and goes" {
  tab = open_empty()
  tab.click("30/6")
  for button in ["Load the sample", "Clear the sample"] {
    tab.click(button)
    expect tab.texts(css(".tariff [aria-pressed=true]")) == ["30/6"]
  }
}
