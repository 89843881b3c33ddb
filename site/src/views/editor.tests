import test_tabs { BrowserTab, css, open_tab }

with test_tabs

// While a time field's picker has the focus, the field doesn't match :focus.
fn focused(tab: BrowserTab) -> Text { tab.name_of(css(":focus, input:focus-within")) }

// A time's field takes a few presses of Tab. One that keeps that key is left by Escape first.
fn move_on(tab: BrowserTab) {
  here = focused(tab)
  for _ in 0..5 {
    tab.press("tab")
    if focused(tab) != here { return }
  }

  for key in ["escape", "tab"] { tab.press(key) }
}

test "the keyboard alone gets through each editor" {
  set_time_limit(5m)
  (opener, accept) = each(
    ("Edit valley-0107.txt", "Save batch"),
    ("Set up Summit", "Save switch"),
    ("Edit tariff", "Save tariff"),
    ("Close run 1", "Close the run"),
  )
  tab = open_tab("/")
  tab.press_in(opener, "enter")
  for _ in 0..40 {
    expect tab.is_visible(accept)
    if tab.is_focused(accept) { break }
    move_on(tab)
  }

  expect tab.is_focused(accept)
}
