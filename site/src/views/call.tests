import test_tabs { css, open_tab }
import ../pages { add_north_batch, figures, open_empty, paste_batch, rename, set_reuse }

with test_tabs

test "the first call shown is stitched, cut and rounded" {
  tab = open_tab("/")
  expect tab.texts(css(".call h2")) == ["Call H-4106"]
  expect tab.texts(css(".parties")) == ["02079460797 → 01174960500"]
  expect tab.texts(css(".resent span")) == ["#1 resent", "#2 resent"]
  expect tab.texts(css(".fragments span")) == ["900 s", "900 s", "900 s", "427 s"]
  expect tab.texts(css(".bands b")) == ["Peak", "Off-peak"]
  expect tab.texts(css(".bands span")) == ["1,720 s", "1,407 s", "+53 s"]
  expect tab.texts(css(".axis span")) == ["17:31:20", "18:00:00", "18:23:27"]
  expect tab.texts(css(".verdict"))
    == ["3,127 s measured + 53 s from rounding once at 60/60 = 3,180 s billable"]
}

test "the blocks are drawn to scale" {
  tab = open_tab("/")
  second = tab.bounding_box(css(".bands")).width / 3180.0
  expect (tab.bounding_box(css(".bands .is-peak")).width - 1720.0 * second).abs() < 1.0
  expect (tab.bounding_box(css(".bands .rounding")).width - 53.0 * second).abs() < 1.0
  expect (tab.bounding_box(css(".fragments > :last-child")).width - 427.0 * second).abs() < 1.0
}

test "a corrected clock moves a call into peak time" {
  tab = open_tab("/")
  tab.click("S-0774")
  expect tab.texts(css(".call .source")) == ["Thu 7 Jan 2027 · Summit, clock corrected by −0:01:35"]
  expect tab.texts(css(".axis span")) == ["17:58:45", "17:59:55"]
  expect tab.texts(css(".bands b")) == ["Peak"]
}

test "a held call shows what it lacks, and has no bands" {
  tab = open_tab("/")
  tab.click("H-4105")
  expect tab.texts(css(".fragments span")) == ["900 s", "missing", "900 s", "344 s"]
  expect tab.texts(css(".verdict strong")) == ["Fragment 2 is missing."]
  expect tab.count(css(".bands")) == 0 and not tab.has_text(css(".verdict"), "Reuses")
  tab.click("H-4108")
  expect tab.texts(css(".fragments b")) == ["#1", "#2", "#3…"]
}

test "each call of a reference has its own drawing, and they're stepped through in order of time" {
  set_time_limit(5m)
  tab = open_empty()
  add_north_batch(tab, """
    A,1,Y,2027-01-05 19:00:00,30
    A,1,N,2027-01-06 10:00:00,7
    B,1,Y,2027-01-05 12:00:00,5
    A,1,Y,2027-01-04 10:00:00,90
    A,1,Y,2027-01-05 19:00:00,30
    """)
  expect tab.texts(css(".fragments b")) == ["#1"] and not tab.is_visible("Next call")
  set_reuse(tab, "60")
  tab.click(css(".results tbody tr:first-child .call-link"))
  expect tab.texts(css(".steps .muted")) == ["1 of 3 with this reference, from 2027-01-04 10:00:00"]
  expect tab.texts(css(".fragments span")) == ["90 s"] and tab.count(css(".resent")) == 0
  expect tab.is_disabled("Previous call")

  tab.click("Next call")
  expect tab.texts(css(".fragments span")) == ["30 s"]
  expect tab.texts(css(".resent span")) == ["#1 resent"]
  tab.click("Next call")
  expect tab.texts(css(".fragments span")) == ["7 s", "to come"] and tab.is_disabled("Next call")
  tab.click("Previous call")
  expect tab.texts(css(".fragments span")) == ["30 s"]

  // The call that's shown follows its fragment through a regrouping.
  tab.click("Undo")
  expect tab.texts(css(".fragments span")) == ["30 s", "7 s", "90 s"]
  expect tab.has_text(css(".verdict"), "check “Reuses a reference after” for North")
  tab.click("Redo")
  expect tab.texts(css(".fragments span")) == ["30 s"]
}

test "the call on show stays there when its switch is renamed, and when that's undone" {
  set_time_limit(5m)
  tab = open_empty()
  add_north_batch(tab, "A,1,Y,2027-01-04 10:00:00,90\nA,1,Y,2027-01-05 19:00:00,30")
  tab.click("Set up North")
  tab.type("By", "0:01:00")
  tab.type("Reuses a reference after", "60")
  for button in ["Save switch", "Next call"] { tab.click(button) }
  rename(tab, "North", "MAN-01")
  expect tab.texts(css(".call .source")) == ["Tue 5 Jan 2027 · MAN-01, clock corrected by −0:01:00"]
  expect figures(tab) == ["120 s", "120 s", "0 s", "0 s"]
  expect tab.texts(css(".results tbody tr")) == [
    "A MAN-01 2027-01-04 09:59:00 1 Billed 90 120",
    "A MAN-01 2027-01-05 18:59:00 1 Billed 30 60",
  ]

  for (button, switch) in [("Undo", "North"), ("Redo", "MAN-01")] {
    tab.click(button)
    expect tab.has_text(css(".call .source"), "Tue 5 Jan 2027 · {switch}")
  }
}

test "the call on show follows another tab's rename, and not a switch that takes the old name" {
  set_time_limit(5m)
  (first, second) = (open_empty(), open_tab("/"))
  add_north_batch(first, "A,1,Y,2027-01-04 10:00:00,90\nB,1,Y,2027-01-05 19:00:00,30")
  first.click("B")
  rename(second, "North", "MAN-01")
  expect first.texts(css(".call .source")) == ["Tue 5 Jan 2027 · MAN-01"]
  paste_batch(first, "North", "B,1,Y,2027-01-05 19:00:00,7")
  first.click("Save switch")
  expect first.texts(css(".call .source")) == ["Tue 5 Jan 2027 · MAN-01"]
}
