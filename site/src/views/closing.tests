import json
import test_tabs { css, open_tab }
import ../inputs { monday, tuesday }
import ../pages {
  add_north_batch, download_file, figures, open_empty, paste_north_batch, sample_figures, set_reuse,
}
import ../sample
import ../workbench { Batch }

with test_tabs

test "the billable file has the lines that are shown" {
  tab = open_tab("/")
  file = download_file(tab, "Export billable lines")
  expect file.name == "run-1-billable.csv" and file.text().lines().size == 20
  expect file.text().lines().filter(line => line.contains("V-90")) == [
    "Valley,V-90,01134960893,07700900828,1,off_peak,2027-01-07 06:48:00,2027-01-07 08:00:00,4320,0,4320,2027-01-07 06:48:00",
    "Valley,V-90,01134960893,07700900828,2,peak,2027-01-07 08:00:00,2027-01-07 08:05:10,310,50,360,2027-01-07 06:48:00",
  ]
}

test "exporting an open run's lines gives a warning, and doesn't count them as billed" {
  set_time_limit(5m)
  tab = open_empty()
  add_north_batch(tab, monday)
  tab.click("Export billable lines")
  expect tab.is_visible(
    "If you bill these lines, close the run, so that they can't be billed again."
  )
  tab.click("Remove Pasted batch")
  add_north_batch(tab, monday)
  expect figures(tab) == ["90 s", "90 s", "0 s", "0 s"]
}

test "the next run bills just the calls that were held, and the closed one doesn't change" {
  tab = open_tab("/")
  first_file = download_file(tab, "Export billable lines")
  tab.click("Close run 1")
  expect tab.texts(css(".consequences strong"))
    == ["Billed: 18,964 s in 14 calls.", "Held: 4,127 s."]
  expect tab.has_text(css(".alert.warning"), "1 row can't be read.")
  tab.click("Close the run")
  expect figures(tab) == ["4,127 s", "0 s", "4,127 s", "0 s"]
  expect tab.texts(css(".closed-run small")) == ["18,964 s billed, 4,127 s held"]

  tab.reload()
  tab.click("Add the late batch")
  expect figures(tab) == ["5,618 s", "5,435 s", "183 s", "0 s"]
  tab.click("1/1")
  expect download_file(tab, "Billable lines of run 1") == first_file
  held = download_file(tab, "Held file of run 1")
  expect held.name == "run-1-held.csv" and held.text().lines().size == 7
}

test "a batch that's resent after its run has closed isn't billed again" {
  set_time_limit(5m)
  tab = open_tab("/")
  for button in ["Add the late batch", "Close run 1", "Close the run"] { tab.click(button) }
  tab.reload()
  tab.click("Add batch")
  tab.paste("Records", sample.late_batch().text)
  tab.click("Save batch")
  expect figures(tab) == ["1,674 s", "0 s", "183 s", "1,491 s"]
  tab.click("Duplicates 2")
  expect tab.count(css("td", text: "Billed in run 1")) == 2
}

test "a held file is retried in another browser" {
  set_time_limit(5m)
  held = download_file(open_tab("/", browser: "office"), "Export held file")
  tab = open_empty()
  tab.click("Add batch")
  tab.paste("Records", held.text())
  expect tab.is_visible("This is a held file with 6 rows, and needs no mapping.")
  tab.click("Save batch")
  tab.click("Add batch")
  tab.paste("Records", sample.late_batch().text)
  tab.type("From switch", "Harbour")
  tab.focus("Name")
  tab.click("Save batch")
  tab.click("Save switch")
  expect figures(tab) == ["5,618 s", "5,435 s", "183 s", "0 s"]
}

test "a run can't be closed while a batch is unmapped" {
  tab = open_tab("/")
  tab.click("Set up Valley")
  tab.type("Duration", "Choose a column")
  tab.click("Save switch")
  tab.click("Close run 1")
  expect tab.is_disabled("Close the run") and tab.has_text(css(".alert.danger"), "valley-0107.txt")
}

test "while a switch is waiting, the dialog warns of that alone" {
  set_time_limit(5m)
  tab = open_empty()
  paste_north_batch(tab, "A,1,N,2027-01-04 10:00:00,90")
  for button in ["Cancel", "Close run 1"] { tab.click(button) }
  expect tab.count(css("dialog .alert")) == 1 and tab.count(css("dialog .waiting")) == 1

  // The guess has no last marker, so it's unfinished even once it's saved.
  tab.click(css("dialog .waiting button"))
  for button in ["Save switch", "Close run 1"] { tab.click(button) }
  expect tab.texts(css("dialog .alert"))
    == ["“Pasted batch” isn't fully mapped. Finish its switch's mapping, or remove the batch."]
  expect tab.is_disabled("Close the run")
}

test "two tabs can't both close a run, and closing can be undone" {
  (first, second) = (open_tab("/"), open_tab("/"))
  first.click("Close run 1")
  second.click("Close run 1")
  first.click("Close the run")
  expect not second.is_visible("Close the run")
  first.click("Undo")
  expect figures(first) == sample_figures
}

test "a run whose held file would lose a fragment stays open, and says so" {
  var bench = sample.bench()
  bench.put_batch(Batch { ..sample.late_batch(), switch: "Har\nbour" })
  bench.switches[3].is_confirmed = true
  tab = open_tab("/")
  tab.store_file("workbench/current", json.encode(bench).bytes)
  tab.reload()
  for button in ["Close run 1", "Close the run"] { tab.click(button) }
  expect tab.is_visible("The run stays open, since its held file wouldn't keep all that's held.")
  expect tab.count(css(".closed-run")) == 0 and figures(tab)[0] == "26,726 s"
}

test "the message that a run is closed doesn't cover Save switch" {
  set_time_limit(5m)
  tab = open_tab("/")
  (width, height) = each((1280, 720), (1024, 768), (390, 800))
  tab.resize(width, height)
  for button in ["Close run 1", "Close the run", "Set up Summit"] { tab.click(button) }
  tab.focus("Save switch")
  toast = tab.bounding_box(css(".toast"))
  save = tab.bounding_box("Save switch")
  expect toast.height > 0.0 and toast.y + toast.height <= save.y
}

test "calls that two runs billed under one reference are both known after a reload" {
  set_time_limit(5m)
  tab = open_empty()
  add_north_batch(tab, monday)
  set_reuse(tab, "60")
  for button in ["Close run 1", "Close the run"] { tab.click(button) }
  add_north_batch(tab, tuesday)
  for button in ["Close run 2", "Close the run"] { tab.click(button) }
  tab.reload()
  add_north_batch(
    tab,
    "{monday}\n{tuesday}\nA,1,Y,2027-01-05 10:20:00,20\nA,1,Y,2027-01-03 10:00:00,10",
  )
  expect figures(tab) == ["150 s", "10 s", "20 s", "120 s"]
  set_reuse(tab, "19")
  tab.click("Close run 3")
  expect tab.texts(css(".consequences strong")) == ["Billed: 30 s in 2 calls.", "Held: 0 s."]
  tab.click("Cancel")
  set_reuse(tab, "")
  expect figures(tab) == ["150 s", "0 s", "30 s", "120 s"]
  expect tab.texts(css(".verdict strong")) == ["Run 1 billed this call with other fragments."]
}

test "a run whose close can't be saved stays open in every tab, until there's room" {
  set_time_limit(5m)
  tab = open_empty()
  add_north_batch(tab, monday)
  tab.set_storage_full(true)
  for button in ["Close run 1", "Close the run"] { tab.click(button) }
  expect not tab.has_text(css("body"), "Run 1 is closed")
  expect tab.texts(css("dialog .alert")) == [
    "Run 1 wasn't closed, since it couldn't be saved. The browser's storage is full, or can't be used.",
  ]
  for shown in [tab, open_tab("/")] {
    expect shown.count(css(".closed-run")) == 0 and figures(shown) == ["90 s", "90 s", "0 s", "0 s"]
    expect shown.texts(css(".batches strong")) == ["Pasted batch"]
  }

  tab.set_storage_full(false)
  tab.click("Close the run")
  expect tab.has_text(css("body"), "Run 1 is closed")
  later = open_tab("/")
  expect later.texts(css(".closed-run small")) == ["90 s billed, 0 s held"]
  add_north_batch(later, monday)
  expect figures(later) == ["90 s", "0 s", "0 s", "90 s"]
}

test "the dialog forgets that a close couldn't be saved, once it's opened again" {
  set_time_limit(5m)
  tab = open_empty()
  add_north_batch(tab, monday)
  tab.set_storage_full(true)
  for button in ["Close run 1", "Close the run"] { tab.click(button) }
  expect tab.has_text(css("dialog .alert"), "Run 1 wasn't closed")
  for button in ["Cancel", "Close run 1"] { tab.click(button) }
  expect tab.is_visible("Close the run") and tab.count(css("dialog .alert")) == 0
}
