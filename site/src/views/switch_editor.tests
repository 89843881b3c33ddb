import test_tabs { BrowserTab, becomes_true, css, open_tab, role, wait }
import ../inputs { monday, one_call_billed }
import ../pages {
  add_north_batch, billable_lines, paste_batch, rename, download, figures, only_line, open_empty,
  paste_north_batch, sample_figures, set_reuse,
}

with test_tabs

test "a new clock correction is previewed, and moves the cut" {
  tab = open_tab("/")
  tab.click("Set up Summit")
  expect tab.texts(css(".preview tbody tr"))[1]
    == "S-0771 #2, last 2027-01-07 08:10:25 2027-01-07 08:08:50 154"
  tab.type("By", "30")
  tab.click("Save switch")
  expect tab.is_visible("Clock is 0:00:30 ahead")
  tab.click("S-0774")
  expect tab.texts(css(".bands span")) == ["10 s", "60 s", "+50 s"]
  expect figures(tab) == sample_figures
}

test "saving a switch untouched changes nothing" {
  tab = open_tab("/")
  tab.click("Set up {each("Harbour", "Summit", "Valley")}")
  tab.click("Save switch")
  expect tab.is_disabled("Undo")
}

test "a correction that can't be read isn't saved, and Cancel forgets it" {
  tab = open_tab("/")
  tab.click("Set up Valley")
  tab.type("By", each("an hour", "", "-5", "999999999:00:00"))
  expect tab.is_disabled("Save switch")
  tab.click("Cancel")
  tab.click("Set up Valley")
  expect tab.value("By") == "1:00:00"
}

test "an unmapped column holds the switch's seconds, and loses none" {
  tab = open_tab("/")
  tab.click("Set up Summit")
  tab.type("Fragment number", "Choose a column")
  expect tab.is_visible("0 of 11 rows read")
  tab.click("Save switch")
  expect figures(tab) == ["25,235 s", "14,639 s", "8,452 s", "2,144 s"]
  expect tab.is_visible("Its mapping isn't finished")
}

test "another marker column needs its markers chosen again" {
  tab = open_tab("/")
  tab.click("Set up Valley")
  tab.type("End marker", "leg")
  expect tab.has_text(css(".alert"), "every call is held")
  tab.type("End marker", "final")
  tab.click("End markers that mean the last fragment")
  tab.click(role(:option, "1"))
  tab.click("Save switch")
  expect figures(tab) == sample_figures
}

test "a switch can be removed only if nothing names it" {
  tab = open_tab("/")
  for button in ["Remove valley-0107.txt", "Close run 1", "Close the run", "Set up Summit"] {
    tab.click(button)
  }

  expect not tab.is_visible("Remove this switch")
  for button in ["Cancel", "Set up Valley", "Remove this switch"] { tab.click(button) }
  expect tab.texts(css(".switches strong")) == ["Harbour", "Summit"]
}

test "a mapping that was cancelled bills nothing until it's saved" {
  set_time_limit(5m)
  tab = open_empty()
  paste_north_batch(tab, "A,1,Y,2027-01-04 10:00:00,90")
  tab.click("Cancel")
  for _ in 0..2 {
    expect figures(tab) == ["90 s", "0 s", "90 s", "0 s"]
    expect download(tab, "Export billable lines").lines().size == 1
    expect tab.has_text(css(".bench .waiting"), "North is waiting")
    tab.click("Close run 1")
    expect tab.is_disabled("Close the run")
    expect tab.has_text(css("dialog .waiting"), "North is waiting")
    tab.reload()
  }

  tab.click("Map North")
  expect tab.has_text(css("dialog"), "A duration is read as seconds")
  tab.click("Save switch")
  expect only_line(tab) == "A North Peak 2027-01-04 10:00:00 2027-01-04 10:01:30 90 30 120"
  expect tab.count(css(".waiting")) == 0
}

test "dates that fit day first and month first wait for a choice" {
  set_time_limit(5m)
  (order, line) = each(
    ("Month first (01/31/2027)", "Peak 2027-01-05 10:00:00 2027-01-05 10:01:30"),
    ("Day first (31/01/2027)", "Off-peak 2027-05-01 10:00:00 2027-05-01 10:01:30"),
  )
  tab = open_empty()
  paste_north_batch(tab, "A,1,Y,01/05/2027 10:00:00,90")
  expect tab.value("Dates are written") == "" and tab.is_disabled("Save switch")
  tab.click("Cancel")
  tab.reload()
  tab.click("Set up North")
  expect tab.value("Dates are written") == "" and tab.is_disabled("Save switch")
  tab.type("Dates are written", order)
  tab.click("Save switch")
  expect only_line(tab) == "A North {line} 90 30 120"

  // The choice is asked for just once.
  tab.click("Set up North")
  expect not tab.is_disabled("Save switch")
}

test "dates that fit only day first have that chosen" {
  set_time_limit(5m)
  tab = open_empty()
  paste_north_batch(tab, "A,1,Y,13/01/2027 10:00:00,90")
  expect tab.value("Dates are written") == "day_first"
  tab.click("Save switch")
  expect only_line(tab) == "A North Peak 2027-01-13 10:00:00 2027-01-13 10:01:30 90 30 120"
}

test "the order is asked for too when the dates' column is chosen by hand" {
  set_time_limit(5m)
  tab = open_empty()
  paste_north_batch(tab, "A,1,Y,noon,01/05/2027 10:00:00")
  expect not tab.is_disabled("Save switch")
  tab.type("Start", "secs")
  expect tab.is_disabled("Save switch")
  expect tab.has_text(
    css("dialog .alert"),
    "“01/05/2027 10:00:00” could be day first or month first",
  )
}

test "a switch that's waiting is mapped from the dialog that closes the run" {
  set_time_limit(5m)
  tab = open_empty()
  paste_north_batch(tab, "A,1,Y,2027-01-04 10:00:00,90")
  for button in ["Cancel", "Close run 1"] { tab.click(button) }
  tab.click(css("dialog .waiting button"))
  for button in ["Save switch", "Close run 1", "Close the run"] { tab.click(button) }
  expect tab.texts(css(".closed-run small")) == ["90 s billed, 0 s held"]
}

test "a marker that's only in carried rows is offered, and releases their call" {
  set_time_limit(5m)
  tab = open_empty()
  add_north_batch(
    tab,
    "A,1,N,2027-01-04 10:00:00,900\nA,2,B,2027-01-04 10:15:00,30\nZ,1,Y,2027-01-04 09:00:00,1",
  )
  for button in ["Close run 1", "Close the run", "Set up North"] { tab.click(button) }
  tab.click("End markers that mean the last fragment")
  tab.click(role(:option, "B"))
  tab.click("Save switch")
  expect only_line(tab) == "A North Peak 2027-01-04 10:00:00 2027-01-04 10:15:30 930 30 960"
}

test read_minutes {
  "1"      => 1
  " 60 "   => 60
  "43200"  => 43_200
  "43,200" => 43_200
  "43201"  => none
  "0"      => none
  "-5"     => none
  "1.5"    => none
  "1,5"    => none
  "1e3"    => none
  "never"  => none
}

test "only never or whole minutes can be saved, and the setting is one step to undo" {
  set_time_limit(5m)
  tab = open_empty()
  add_north_batch(tab, "A,1,Y,2027-01-04 10:00:00,90\nA,1,Y,2027-01-05 19:00:00,30")
  expect figures(tab) == ["120 s", "0 s", "120 s", "0 s"]
  tab.click("Set up North")
  for refused in ["0", "1.5", "43201", "soon"] {
    tab.type("Reuses a reference after", refused)
    expect tab.is_disabled("Save switch")
    tab.press_in("Reuses a reference after", "enter")
    expect tab.has_text(css("dialog .danger"), "whole minutes from 1 to 43,200")
  }

  tab.type("Reuses a reference after", "60")
  tab.type("By", "0:01:00")
  tab.click("Save switch")
  expect download(tab, "Export billable lines").lines()[1..] == [
    "North,A,,,1,peak,2027-01-04 09:59:00,2027-01-04 10:00:30,90,30,120,2027-01-04 09:59:00",
    "North,A,,,1,off_peak,2027-01-05 18:59:00,2027-01-05 18:59:30,30,30,60,2027-01-05 18:59:00",
  ]
  expect tab.texts(css(".ledger .muted"))[1] == "2 whole calls"
  tab.click("Undo")
  expect figures(tab) == ["120 s", "0 s", "120 s", "0 s"]
}

test "older work has never, and a setting is kept and listed until it's never again" {
  set_time_limit(5m)
  tab = open_tab("/")
  tab.store_file("workbench/current", one_call_billed.bytes)
  tab.reload()
  older_file = download(tab, "Billable lines of run 1")
  expect older_file.lines().map(line => line.split(',').list().size) == [11, 11]
  add_north_batch(tab, "A,1,Y,2027-01-04 10:00:00,90\nA,1,Y,2027-01-05 10:00:00,30")
  expect figures(tab) == ["120 s", "0 s", "30 s", "90 s"]
  expect tab.texts(css(".switches small")) == ["Clock is on time"]

  set_reuse(tab, "60")
  tab.reload()
  for button in ["Set up North", "Save switch"] { tab.click(button) }
  expect figures(tab) == ["120 s", "30 s", "0 s", "90 s"]
  expect tab.texts(css(".switches small"))
    == ["Clock is on time", "Reuses a reference after 60 minutes"]
  expect download(tab, "Billable lines of run 1") == older_file

  set_reuse(tab, each("", "Never"))
  expect figures(tab) == ["120 s", "0 s", "30 s", "90 s"]
  expect tab.texts(css(".switches small")) == ["Clock is on time"]
}

// Whether all of an element is in view, and above its buttons.
fn is_clear_of_buttons(tab: BrowserTab, target: Str) -> Bool {
  box = tab.bounding_box(target)
  box.y >= tab.bounding_box(css(".editor-body")).y
    and box.y + box.height <= tab.bounding_box(css("dialog[open] form > footer")).y
}

fn expect_buttons_in_view(tab: BrowserTab) {
  frame = tab.bounding_box(css("dialog[open]"))
  for button in ["Cancel", "Save switch"] {
    box = tab.bounding_box(button)
    expect box.y >= frame.y and box.y + box.height <= min(frame.y + frame.height, 800.0)

    // This fails if something covers the button.
    tab.point_at(button, 5.0, 5.0)
  }
}

test "Cancel and Save switch stay in view, and the rest scrolls clear of them" {
  set_time_limit(5m)
  rows = each(1, 30, 0)
  tab = open_empty()
  tab.resize(1280, 800)
  add_north_batch(
    tab,
    List.filled_by(max(rows, 1), i => "R{i},1,Y,2027-01-04 10:00:00,90").join("\n"),
  )
  if rows == 0 { tab.click("Remove Pasted batch") }
  tab.click("Set up North")
  wait(1s)
  expect_buttons_in_view(tab)
  expect tab.is_focused("Switch name")
  for field in [
    "Switch name",
    "Call reference",
    "Called number",
    "Dates are written",
    "By",
    "Reuses a reference after",
  ] {
    tab.focus(field)
    expect is_clear_of_buttons(tab, field)
  }

  tab.scroll_by("By", 0.0, 2000.0)
  expect becomes_true(5s, () => is_clear_of_buttons(tab, css(".preview")))
  expect rows > 0 or is_clear_of_buttons(tab, "Remove this switch")
  expect_buttons_in_view(tab)
}

const monday_line =
  "A,,,1,peak,2027-01-04 10:00:00,2027-01-04 10:01:30,90,30,120,2027-01-04 10:00:00"

test "a renamed switch has its new name everywhere, also after a reload, and can be renamed back" {
  set_time_limit(5m)
  tab = open_empty()
  add_north_batch(tab, monday)
  tab.click("Set up North")
  expect tab.value("Switch name") == "North"
  tab.type("Switch name", " MAN-01 ")
  tab.click("Save switch")
  expect tab.is_focused("Set up MAN-01")
  for _ in 0..2 {
    expect tab.texts(css(".switches strong")) == ["MAN-01"]
    expect tab.texts(css(".batches .item small")) == ["MAN-01 · 90 s"]
    expect tab.texts(css(".call .source")) == ["Mon 4 Jan 2027 · MAN-01"]
    expect tab.texts(css(".results tbody tr")) == ["A MAN-01 2027-01-04 10:00:00 1 Billed 90 120"]
    expect only_line(tab) == "A MAN-01 Peak 2027-01-04 10:00:00 2027-01-04 10:01:30 90 30 120"
    expect billable_lines(tab) == ["MAN-01,{monday_line}"]
    expect not tab.has_text(css("body"), "North")
    tab.reload()
  }

  tab.click("Add batch")
  tab.type("From switch", "n")
  expect tab.texts(css("dialog [role=option]")) == ["MAN-01"]
  tab.focus("Name")
  tab.click("Cancel")
  rename(tab, "MAN-01", "North")
  expect billable_lines(tab) == ["North,{monday_line}"]
}

test "a name and a clock that are saved together are one step to undo" {
  set_time_limit(5m)
  tab = open_empty()
  add_north_batch(tab, monday)
  tab.click("Set up North")
  tab.type("Switch name", "MAN-01")
  tab.type("This switch's clock is", "Behind billing time")
  tab.type("By", "0:01:00")
  for (button, switch, start) in [
    ("Save switch", "MAN-01", "10:01:00"),
    ("Undo", "North", "10:00:00"),
    ("Redo", "MAN-01", "10:01:00"),
  ] {
    tab.click(button)
    expect tab.texts(css(".results tbody tr")) == ["A {switch} 2027-01-04 {start} 1 Billed 90 120"]
  }
}

test "a blank name or another switch's can't be saved, but other capitals can" {
  set_time_limit(5m)
  tab = open_empty()
  add_north_batch(tab, monday)
  paste_batch(tab, "South", "A,1,Y,2027-01-04 11:00:00,30")
  for button in ["Save switch", "Set up North"] { tab.click(button) }
  (blank, taken) = ("The name can't be blank.", "Another switch is already named “South”.")
  for (refused, why) in [("", blank), ("   ", blank), ("South", taken), ("sOUTH", taken)] {
    tab.type("Switch name", refused)
    expect tab.is_disabled("Save switch")
    tab.press_in("Switch name", "enter")
    expect tab.texts(css("dialog .danger")) == [why]
  }

  tab.type("Switch name", "East")
  tab.click("Cancel")
  expect tab.texts(css(".switches strong")) == ["North", "South"]
  rename(tab, "North", "NORTH")
  expect billable_lines(tab).map(line => "{line[..7]}") == ["NORTH,A", "South,A"]
}

test "a name with a comma and quotes is written as CSV, and takes the rest of a held call" {
  set_time_limit(5m)
  name = `Leeds, "East"`
  tab = open_empty()
  paste_north_batch(tab, "A,1,N,2027-01-04 17:59:00,100")
  tab.type("End markers that mean the last fragment", "Y")
  tab.press("enter")
  tab.click("Save switch")
  rename(tab, "North", name)
  held = download(tab, "Export held file").lines()[1..].join("\n")
  expect held.starts_with(`"Leeds, ""East""",A,1,no,2027-01-04 17:59:00,100`)
  paste_batch(tab, name, "A,2,Y,2027-01-04 18:00:40,30")
  expect not tab.is_visible("Save switch")
  expect billable_lines(tab) == [
    `"Leeds, ""East""",A,,,1,peak,2027-01-04 17:59:00,2027-01-04 18:00:00,60,0,60,2027-01-04 17:59:00`,
    `"Leeds, ""East""",A,,,2,off_peak,2027-01-04 18:00:00,2027-01-04 18:01:10,70,50,120,2027-01-04 17:59:00`,
  ]
}

test "a closed run keeps its files through a rename, and still knows what it billed" {
  set_time_limit(5m)
  tab = open_empty()
  add_north_batch(tab, monday)
  for button in ["Close run 1", "Close the run"] { tab.click(button) }
  closed = download(tab, "Billable lines of run 1")
  rename(tab, "North", "MAN-01")
  paste_batch(tab, "MAN-01", "B,1,Y,2027-01-05 10:00:00,30\n{monday}")
  expect billable_lines(tab).map(line => "{line[..8]}") == ["MAN-01,B"]
  expect figures(tab) == ["120 s", "30 s", "0 s", "90 s"]
  expect download(tab, "Billable lines of run 1") == closed
  expect closed.lines()[1] == "North,{monday_line}"
}

test "a sample's switch can't be renamed, and says so, but its clock can be corrected" {
  set_time_limit(5m)
  tab = open_tab("/")
  tab.click("Set up Harbour")
  expect tab.is_focused("Call reference")
  expect tab.is_disabled("Switch name") and tab.value("Switch name") == "Harbour"
  expect tab.is_visible("The sample's switches can't be renamed while this is a sample day.")
  tab.type("By", "30")
  tab.click("Save switch")
  expect tab.is_visible("Clock is 0:00:30 ahead")
}

test "a new switch can be renamed while it's first mapped" {
  set_time_limit(5m)
  tab = open_empty()
  paste_batch(tab, "Nort", monday)
  tab.type("Switch name", "North")
  tab.click("Save switch")
  expect billable_lines(tab) == ["North,{monday_line}"] and tab.count(css(".waiting")) == 0
}
