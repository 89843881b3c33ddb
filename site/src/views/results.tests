import test_tabs { BrowserTab, css, open_tab }
import ../pages { rename, add_north_batch, open_empty, set_reuse }

with test_tabs

test "calls are listed by their corrected starts, and a held one has nothing billable" {
  tab = open_tab("/")
  expect tab.texts(css("[role=tab]")) == ["Calls 16", "Billable lines 19", "Held 6", "Duplicates 3"]
  rows = tab.texts(css(".results tbody tr"))
  expect rows.size == 16
  expect rows[..3] == [
    "V-90 Valley 2027-01-07 06:48:00 01134960893 4 Billed 4630 4680",
    "H-4101 Harbour 2027-01-07 07:52:10 02079460112 2 Billed 1265 1320",
    "S-0771 Summit 2027-01-07 07:58:50 01614960208 2 Billed 754 780",
  ]
  expect rows[9] == "H-4105 Harbour 2027-01-07 16:20:31 02079460660 3 Held 2144"
}

test "the lines add up by band" {
  tab = open_tab("/")
  tab.click("Billable lines 19")
  expect tab.texts(css(".band-totals dd")) == [
    "10,358 s",
    "with 305 s of rounding",
    "9,082 s",
    "with 171 s of rounding",
    "19,440 s",
    "with 476 s of rounding",
  ]
  expect tab.texts(css(".results tbody tr")).filter(row => row.starts_with("S-0775")) == [
    "S-0775 Summit Peak 2027-01-07 17:44:02 2027-01-07 18:00:00 958 0 958",
    "S-0775 Summit Off-peak 2027-01-07 18:00:00 2027-01-07 18:17:07 1027 55 1082",
  ]
}

test "a fragment of just seven days is billed on a line for each band, with no rounding" {
  set_time_limit(5m)
  tab = open_empty()
  add_north_batch(tab, "A,1,Y,2027-01-04 00:00:00,604800")
  tab.click("Billable lines 11")
  expect tab.texts(css(".band-totals dd")) == [
    "180,000 s",
    "with 0 s of rounding",
    "424,800 s",
    "with 0 s of rounding",
    "604,800 s",
    "with 0 s of rounding",
  ]
}

test "each held row says why, and where it came from" {
  tab = open_tab("/")
  tab.click("Held 6")
  expect tab.texts(css(".results tbody tr"))[2..] == [
    "H-4105 Harbour 4 344 Fragment 2 is missing harbour-0107.csv, line 11",
    "H-4108 Harbour 1 900 Nothing has come after fragment 2, which isn't the last harbour-0107.csv, line 17",
    "H-4108 Harbour 2 900 Nothing has come after fragment 2, which isn't the last harbour-0107.csv, line 18",
    "V-91 Valley 183 The fragment number can't be read valley-0107.txt, line 6",
  ]
}

test "each duplicate names the row that it repeats" {
  tab = open_tab("/")
  tab.click("Duplicates 3")
  expect tab.texts(css(".results tbody tr")) == [
    "H-4105 Harbour 4 344 Repeats harbour-0107.csv, line 11 harbour-0107-resent.csv, line 2",
    "H-4106 Harbour 1 900 Repeats harbour-0107.csv, line 12 harbour-0107-resent.csv, line 3",
    "H-4106 Harbour 2 900 Repeats harbour-0107.csv, line 13 harbour-0107-resent.csv, line 4",
  ]
}

// Clicks each row of a table in turn, and gives the fragments that are then drawn.
fn opened_from(tab: BrowserTab, listing: Str) -> List<Text> {
  tab.click(listing)
  var drawn = List<Text>()
  for row in 1..=tab.count(css(".results tbody tr")) {
    link = ".results tbody tr:nth-child({row}) .call-link"
    if tab.count(css(link)) == 0 {
      drawn.push("no link")
      continue
    }

    tab.click(css(link))
    expect tab.count(css("{link}.is-shown")) == 1
    drawn.push(tab.texts(css(".fragments span")).join(", "))
  }

  drawn
}

test "a click in any table opens the right one of the calls that share a reference" {
  set_time_limit(5m)
  tab = open_empty()
  closed = "A,1,Y,2027-01-02 10:00:00,1\nA,1,Y,2027-01-03 10:00:00,2"
  add_north_batch(tab, closed)
  set_reuse(tab, "60")
  for button in ["Close run 1", "Close the run"] { tab.click(button) }
  add_north_batch(tab, """
    {closed}
    A,1,Y,2027-01-03 10:20:00,3
    A,1,Y,2027-01-04 10:00:00,4
    A,1,Y,2027-01-05 17:59:58,5
    A,1,Y,2027-01-05 17:59:58,5
    A,1,Y,2027-01-06 10:00:00,6
    A,?,Y,2027-01-06 09:30:00,7
    A,?,Y,2027-01-07 10:00:00,8
    """)
  expect tab.texts(css(".ledger .muted"))[1..3] == ["2 whole calls", "2 calls, 2 unreadable rows"]
  expect opened_from(tab, "Calls 4") == ["3 s", "4 s", "5 s", "6 s"]
  expect tab.count(css(".is-shown")) == 1
  expect opened_from(tab, "Billable lines 3") == ["4 s", "5 s", "5 s"]
  expect opened_from(tab, "Held 4") == ["3 s", "6 s", "6 s", "no link"]
  expect opened_from(tab, "Duplicates 3") == ["no link", "3 s", "5 s"]
}

test "a filter on a switch's old name doesn't hide its rows" {
  set_time_limit(5m)
  tab = open_empty()
  add_north_batch(tab, "A,1,Y,2027-01-04 10:00:00,90")
  tab.click(css(".results button:not(th *)", text: "Switch"))
  tab.click(css("label", text: "North 1"))
  tab.press("escape")
  expect tab.is_visible("Reset")
  rename(tab, "North", "MAN-01")
  expect tab.texts(css(".results tbody tr")) == ["A MAN-01 2027-01-04 10:00:00 1 Billed 90 120"]
}
