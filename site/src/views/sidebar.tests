import test_tabs { css, open_tab }
import ../pages { open_empty, paste_north_batch }

with test_tabs

test "each batch's bar shows its own seconds" {
  tab = open_tab("/")
  bars = [1, 2, 3, 4].map(
    n => tab.attribute(css(".batches li:nth-child({n}) .share-bar"), "aria-label") else ""
  )
  expect bars == [
    "6,962 s billed, 3,944 s held, 0 s duplicate",
    "0 s billed, 0 s held, 2,144 s duplicate",
    "4,325 s billed, 0 s held, 0 s duplicate",
    "7,677 s billed, 183 s held, 0 s duplicate",
  ]
}

test "a switch is marked, and its next batch opens its dialog, until its mapping is ready" {
  set_time_limit(5m)
  (marker, button, warning) = each(
    ("N", "Cancel", "Its mapping isn't finished"),
    ("N", "Save switch", "Its mapping isn't finished"),
    ("Y", "Cancel", "Its mapping isn't saved"),
    ("Y", "Save switch", ""),
  )
  row = "A,1,{marker},2027-01-04 10:00:00,90"
  tab = open_empty()
  paste_north_batch(tab, row)
  tab.click(button)
  expect tab.texts(css(".switches .danger")).join("") == warning
  paste_north_batch(tab, row)
  expect tab.is_visible("Save switch") != warning.is_empty()
}

test "Monday's peak hours are drawn from 8 to 18" {
  tab = open_tab("/")
  day = tab.bounding_box(css(".week .day:first-of-type"))
  peak = tab.bounding_box(css(".week .day:first-of-type .is-peak"))
  hour = day.width / 24.0
  expect (peak.x - day.x - 8.0 * hour).abs() < 1.0 and (peak.width - 10.0 * hour).abs() < 1.0
}
