import test_tabs { css, open_tab }

with test_tabs

test "each batch's bar shows its own seconds" {
  tab = open_tab("/")
  bars = [1, 2, 3, 4].map(
    n => tab.attribute(css(".batches li:nth-child({n}) .share-bar"), "aria-label") else ""
  )
  expect bars == [
    "6,962 s billed, 3,944 s held, 0 s duplicate",
    "0 s billed, 0 s held, 2,144 s duplicate",
    "4,325 s billed, 0 s held, 0 s duplicate",
    "7,677 s billed, 183 s held, 0 s duplicate",
  ]
}

test "Monday's peak hours are drawn from 8 to 18" {
  tab = open_tab("/")
  day = tab.bounding_box(css(".week .day:first-of-type"))
  peak = tab.bounding_box(css(".week .day:first-of-type .is-peak"))
  hour = day.width / 24.0
  expect (peak.x - day.x - 8.0 * hour).abs() < 1.0 and (peak.width - 10.0 * hour).abs() < 1.0
}
