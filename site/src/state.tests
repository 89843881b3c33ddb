import test_tabs { BrowserTab, css, open_tab }
import ./pages { add_north_batch, figures, open_empty, opening }

with test_tabs

fn stored(tab: BrowserTab) -> List<u8> {
  (tab.stored_file("workbench/current") else panic("nothing is saved")).body
}

test "saved work that can't be read is kept until everything is erased" {
  set_time_limit(5m)
  tab = open_empty()
  add_north_batch(tab, opening)
  for button in ["Close run 1", "Close the run"] { tab.click(button) }
  damaged = stored(tab)[1..].list()
  tab.store_file("workbench/current", damaged)
  for _ in 0..2 {
    tab.reload()
    expect tab.has_text(css(".alert"), "can't be read")
    if tab.is_visible("30/6") { tab.click("30/6") }
    expect stored(tab) == damaged
    expect figures(tab).is_empty() and not tab.is_visible("Add batch")
  }

  for button in ["Erase everything", "Cancel"] { tab.click(button) }
  expect stored(tab) == damaged
  for button in ["Erase everything", "Erase"] { tab.click(button) }
  expect tab.is_visible("Load the sample") and tab.is_disabled("Undo")
  add_north_batch(tab, opening)
  tab.reload()
  expect figures(tab) == ["107 s", "7 s", "100 s", "0 s"] and tab.count(css(".alert")) == 0
}
