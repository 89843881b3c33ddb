import test_tabs { BrowserTab, css, open_tab }
import ../inputs { ending, opening_and_b }
import ../pages {
  add_north_batch, billable_lines, download, figures, open_empty, paste_batch, rename,
  sample_figures,
}

with test_tabs

test "a batch is pasted, resent, completed and removed" {
  set_time_limit(5m)
  tab = open_empty()
  add_north_batch(tab, opening_and_b)
  expect figures(tab) == ["107 s", "7 s", "100 s", "0 s"]
  add_north_batch(tab, opening_and_b)
  add_north_batch(tab, ending)
  expect figures(tab) == ["244 s", "137 s", "0 s", "107 s"]
  expect tab.texts(css(".batches small")) == ["North · 107 s", "North · 107 s", "North · 30 s"]
  tab.click("Remove Pasted batch")
  expect figures(tab) == ["137 s", "137 s", "0 s", "0 s"]
  expect tab.texts(css(".batches strong")) == ["Pasted batch (2)", "Pasted batch (3)"]
}

test "a person's own batch replaces the sample" {
  set_time_limit(5m)
  tab = open_tab("/")
  add_north_batch(tab, opening_and_b)
  expect figures(tab) == ["107 s", "7 s", "100 s", "0 s"]
  expect not tab.is_visible("Clear the sample")
}

test "a switch is known by its columns, and by its name in any case" {
  set_time_limit(5m)
  tab = open_empty()
  add_north_batch(tab, opening_and_b)
  tab.click("Add batch")
  tab.paste("Records", "ref,seq,last,start,secs\n{opening_and_b}")
  expect tab.value("From switch") == "North"
  tab.type("From switch", " NORTH ")
  tab.click("Save batch")
  expect figures(tab) == ["214 s", "7 s", "100 s", "107 s"]
}

test "no switch is filled in for columns that two of them have" {
  set_time_limit(5m)
  row = "A,1,Y,2027-01-04 10:00:00,90"
  tab = open_empty()
  for switch in ["North", "South"] {
    paste_batch(tab, switch, row)
    tab.click("Save switch")
  }

  expect figures(tab) == ["180 s", "180 s", "0 s", "0 s"]
  tab.click("Add batch")
  tab.paste("Records", "ref,seq,last,start,secs\n{row}")
  expect tab.value("From switch") == "" and tab.is_visible("Choose one, or name a new one.")
  expect tab.is_disabled("Save batch")
}

test "a batch needs records and a switch" {
  set_time_limit(5m)
  tab = open_tab("/")
  tab.click("Add batch")
  expect tab.is_disabled("Save batch")
  tab.paste("Records", "a,b,c\n1,2,3")
  expect tab.is_visible("Found 1 row in 3 columns.") and tab.is_disabled("Save batch")
  tab.click("Cancel")
  expect figures(tab) == sample_figures
}

test "an unreadable row is opened from its table, and mended" {
  set_time_limit(5m)
  tab = open_tab("/")
  tab.click("Held 6")
  tab.click("valley-0107.txt, line 6")
  tab.type("Records", tab.value("Records").replace("?", "1"))
  tab.click("Save batch")
  expect figures(tab) == ["25,235 s", "19,147 s", "3,944 s", "2,144 s"]
}

test "a dropped file gives the batch its text and its name, if it's text" {
  set_time_limit(5m)
  tab = open_empty()
  tab.add_file("photo.jpg", "image/jpeg", [0xff, 0xd8, 0xff])
  tab.add_file("monday.csv", "text/csv", "a,b\r\n1,2".bytes)
  tab.click("Add batch")
  tab.drop_files(css(".records"), ["photo.jpg"])
  expect tab.is_visible("That file isn't UTF-8 text.")
  tab.drop_files(css(".records"), ["photo.jpg", "monday.csv"])
  expect tab.is_visible("Add one file at a time.")
  tab.drop_files(css(".records"), ["monday.csv"])
  expect tab.value("Records") == "a,b\n1,2" and tab.value("Name") == "monday.csv"
}

test "a fragment in the drawing opens its line, far down a long batch" {
  set_time_limit(5m)
  tab = open_empty()
  add_north_batch(tab, "B,1,Y,2027-01-04 09:00:00,7\n".repeat(200) + "{opening_and_b}\n{ending}")
  tab.click("#2: 30 s, from Pasted batch, line 204")
  (frame, text) = (tab.bounding_box(css(".records")), tab.bounding_box("Records"))
  expect text.height > 2000.0 and text.y + text.height < frame.y + frame.height + 20.0
}

test "a new switch can join the sample, and each resend is counted" {
  set_time_limit(5m)
  tab = open_tab("/")
  tab.click("Add batch")
  tab.paste("Records", "ref,seq,last,start,secs\nB,1,Y,2027-01-04 09:00:00,7\n".repeat(3))
  tab.type("From switch", "North")
  for control in ["Clear the sample first", "Save batch", "Save switch", "B"] { tab.click(control) }
  expect figures(tab) == ["25,256 s", "18,971 s", "4,127 s", "2,158 s"]
  expect tab.texts(css(".resent span")) == ["#1 resent ×2"]
}

test "Escape and then Tab leave the records, and keep them" {
  set_time_limit(5m)
  tab = open_tab("/")
  tab.click("Add batch")
  tab.paste("Records", "a,b\n1,2")
  for key in ["escape", "tab"] { tab.press(key) }
  expect tab.is_visible("Save batch")
  expect tab.is_focused("Name") and tab.value("Records") == "a,b\n1,2"
}

test "an editor that was left open doesn't overwrite another tab's batch of the same name" {
  set_time_limit(5m)
  (first, second) = (open_empty(), open_tab("/"))
  add_north_batch(first, opening_and_b)
  first.click("Edit Pasted batch")
  for button in ["Close run 1", "Close the run"] { second.click(button) }
  add_north_batch(second, ending)
  first.click("Save batch")
  expect figures(first) == ["237 s", "130 s", "0 s", "107 s"]
}

test "a file that takes another's place gives the batch its own name" {
  set_time_limit(5m)
  tab = open_empty()
  tab.click("Add batch")
  for name in ["monday.csv", "tuesday.csv"] {
    tab.add_file(name, "text/csv", name.bytes)
    tab.drop_files(css(".records"), [name])
  }

  expect tab.value("Records") == "tuesday.csv" and tab.value("Name") == "tuesday.csv"
}

type Naming = open_monday | open_tuesday | type_a_name

test "after any two steps, a batch has the name that was typed, or else its file's" {
  set_time_limit(5m)
  tab = open_empty()
  for name in ["open_monday", "open_tuesday"] { tab.add_file(name, "text/csv", name.bytes) }
  for first in Naming.all {
    for second in Naming.all {
      tab.click("Add batch")
      for step in [first, second] {
        if step is :type_a_name {
          tab.type("Name", "Mine")
        } else {
          tab.drop_files(css(".records"), [step.name])
        }
      }

      is_named = first is :type_a_name or second is :type_a_name
      expect tab.value("Name") == if is_named { "Mine" } else { second.name }
      tab.click("Cancel")
    }
  }
}

test "a switch's old name makes a new switch, after a warning" {
  set_time_limit(5m)
  tab = open_empty()
  add_north_batch(tab, opening_and_b)
  rename(tab, "North", "MAN-01")
  tab.click("Add batch")
  tab.paste("Records", "ref,seq,last,start,secs\n{ending}")
  expect tab.value("From switch") == "MAN-01" and tab.count(css(".renamed")) == 0
  tab.type("From switch", "north")
  expect tab.has_text(css(".renamed"), "“north” has been renamed MAN-01.")
  tab.focus("Name")
  for button in ["Save batch", "Save switch"] { tab.click(button) }
  expect tab.texts(css(".switches strong")) == ["MAN-01", "north"]
  expect figures(tab) == ["137 s", "7 s", "130 s", "0 s"]
}

test "rows that were held under an old name are the renamed switch's, and their dialog says so" {
  set_time_limit(5m)
  tab = open_empty()
  add_north_batch(tab, opening_and_b)
  for button in ["Close run 1", "Close the run"] { tab.click(button) }
  rename(tab, "North", "MAN-01")
  tab.reload()
  expect download(tab, "Export held file").lines()[1].starts_with("MAN-01,A,1,no")
  tab.click("Edit Held from run 1")
  expect tab.texts(css(".renamed"))
    == ["Rows that say “North” are from the switch that's now MAN-01."]
  tab.click("Save batch")

  held = download(tab, "Held file of run 1")
  tab.click("Add batch")
  tab.paste("Records", held)
  tab.click("Save batch")
  paste_batch(tab, "MAN-01", ending)
  expect figures(tab) == ["230 s", "130 s", "0 s", "100 s"]
  expect tab.texts(css(".switches strong")) == ["MAN-01"]
}

test "a dialog that's open while another tab renames its switch saves under the new name" {
  set_time_limit(5m)
  (opener, field, accept) = each(
    ("Edit Pasted batch", "From switch", "Save batch"),
    ("Set up North", "Switch name", "Save switch"),
  )
  (first, second) = (open_empty(), open_tab("/"))
  add_north_batch(first, opening_and_b)
  first.click(opener)
  rename(second, "North", "MAN-01")
  expect first.value(field) == "MAN-01"
  first.click(accept)
  expect first.texts(css(".switches strong")) == ["MAN-01"]
  expect billable_lines(first).map(line => "{line[..8]}") == ["MAN-01,B"]
}

test "two tabs can't give two switches one name" {
  set_time_limit(5m)
  (first, second) = (open_empty(), open_tab("/"))
  add_north_batch(first, opening_and_b)
  paste_batch(first, "South", opening_and_b)
  first.type("Switch name", "East")
  rename(second, "North", "EAST")
  expect first.is_disabled("Save switch")
  expect first.texts(css("dialog .danger")) == ["Another switch is already named “EAST”."]
}

test "a dialog that's open while another tab swaps two names saves nothing to the wrong switch" {
  set_time_limit(5m)
  (first, second) = (open_empty(), open_tab("/"))
  add_north_batch(first, opening_and_b)
  paste_batch(first, "South", "C,1,Y,2027-01-04 09:00:00,5")
  first.type("By", "30")
  first.click("Save switch")
  (opener, accept) = each(("Edit Pasted batch", "Save batch"), ("Set up North", "Save switch"))
  first.click(opener)
  for (from, to) in [("North", "East"), ("South", "North")] { rename(second, from, to) }
  first.click(accept)
  expect first.texts(css(".switches small")) == ["Clock is on time", "Clock is 0:00:30 ahead"]
  expect billable_lines(first).map(line => "{line[..7]}") == ["East,B,", "North,C"]
}

fn change_reference(tab: BrowserTab, to: Str) {
  tab.type("Records", tab.value("Records").replace("A,", "{to},"))
  tab.click("Save batch")
}

test "a correction replaces its batch after another tab's rename, but not after its edit" {
  set_time_limit(5m)
  (first, second) = (open_empty(), open_tab("/"))
  add_north_batch(first, "A,1,Y,2027-01-04 10:00:00,90")
  first.click("Edit Pasted batch")
  rename(second, "North", "MAN-01")
  is_edited = each(false, true)
  if is_edited {
    second.click("Edit Pasted batch")
    change_reference(second, "C")
  }

  change_reference(first, "B")
  rest = ",,,1,peak,2027-01-04 10:00:00,2027-01-04 10:01:30,90,30,120,2027-01-04 10:00:00"
  if is_edited {
    expect first.texts(css(".batches strong")) == ["Pasted batch", "Pasted batch (2)"]
    expect billable_lines(first) == ["MAN-01,C{rest}", "MAN-01,B{rest}"]
  } else {
    expect first.texts(css(".batches strong")) == ["Pasted batch"]
    expect billable_lines(first) == ["MAN-01,B{rest}"]
  }
}
