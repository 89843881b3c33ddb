import json
import test_tabs { BrowserTab, css, open_tab }
import ./inputs { opening_and_b }
import ./pages { add_north_batch, figures, open_empty }

with test_tabs

test "Undo takes back the last 30 changes, and no more" {
  set_time_limit(5m)
  tab = open_empty()
  tab.reload()
  for press in 0..31 {
    tab.click(if press % 2 == 0 { "30/6" } else { "60/1" })
  }

  for _ in 0..30 {
    expect not tab.is_disabled("Undo")
    tab.click("Undo")
  }

  expect tab.is_disabled("Undo") and tab.texts(css(".tariff [aria-pressed=true]")) == ["30/6"]
}

fn stored(tab: BrowserTab) -> List<u8> {
  (tab.stored_file("workbench/current") else panic("nothing is saved")).body
}

test "saved work that can't be read is kept until everything is erased" {
  set_time_limit(5m)
  tab = open_empty()
  add_north_batch(tab, opening_and_b)
  for button in ["Close run 1", "Close the run"] { tab.click(button) }
  damaged = stored(tab)[1..].list()
  tab.store_file("workbench/current", damaged)
  for _ in 0..2 {
    tab.reload()
    expect tab.has_text(css(".alert"), "can't be read")
    if tab.is_visible("30/6") { tab.click("30/6") }
    expect stored(tab) == damaged
    expect figures(tab).is_empty() and not tab.is_visible("Add batch")
  }

  for button in ["Erase everything", "Cancel"] { tab.click(button) }
  expect stored(tab) == damaged
  for button in ["Erase everything", "Erase"] { tab.click(button) }
  expect tab.is_visible("Load the sample") and tab.is_disabled("Undo")
  add_north_batch(tab, opening_and_b)
  tab.reload()
  expect figures(tab) == ["107 s", "7 s", "100 s", "0 s"] and tab.count(css(".alert")) == 0
}

type Damage = emptied | cut_short | not_text | wrong_shape | out_of_range

fn Damage.done_to(self, saved: [u8]) -> List<u8> {
  match self {
    :emptied => []
    :cut_short => saved[..saved.size / 2].list()
    :not_text => [0xff, 0xfe, 0x00]
    :wrong_shape => "[1]".bytes.list()
    :out_of_range => saved.replace(`"tolerance":2`, `"tolerance":-2`)
  }
}

test "whatever was open when the saved work was damaged, all that can be done is to erase it" {
  set_time_limit(5m)
  tab = open_tab("/")

  // This leaves a step to undo, and one to redo.
  for button in ["30/6", "60/1", "Undo"] { tab.click(button) }
  (opener, damage) = each(
    ("Add batch", Damage.emptied),
    ("Set up Summit", Damage.cut_short),
    ("Edit tariff", Damage.not_text),
    ("Close run 1", Damage.wrong_shape),
    ("Edit valley-0107.txt", Damage.out_of_range),
  )
  tab.click(opener)
  damaged = damage.done_to(stored(tab))
  tab.store_file("workbench/current", damaged)
  if each(false, true) { tab.reload() }

  expect tab.texts(css(":is(button, input, select, textarea, a):not(:disabled)"))
    == ["Erase everything"]
  expect stored(tab) == damaged
  for button in ["Erase everything", "Erase"] { tab.click(button) }
  expect tab.count(css("dialog[open]")) == 0
  for button in ["30/6", "Undo"] { tab.click(button) }
  expect tab.is_disabled("Undo") and tab.is_visible("Load the sample")
}

// Each way in which a run can come to be listed as closed.
table Closing | before: List<Text>                       | buttons: List<Text> {
  close       | []                                       | ["Close run 1", "Close the run"]
  redo        | ["Close run 1", "Close the run", "Undo"] | ["Redo"]
  undo_erase  | ["Close run 1", "Close the run", "Erase everything", "Erase"] | ["Undo"]
}

// How many closed runs the page lists, and how many are saved.
fn closed_runs(tab: BrowserTab) -> (Int, Int) {
  (tab.count(css(".closed-run")), json.decode<Workbench>(stored(tab)).closed_runs.size)
}

test "however a run comes to be closed, the page lists it only once that has been saved" {
  set_time_limit(5m)
  closing = each(Closing.all)
  tab = open_empty()
  add_north_batch(tab, opening_and_b)
  for button in closing.before { tab.click(button) }
  tab.set_storage_full(true)
  if closing is :close and each(false, true) { tab.click("30/6") }
  always(
    () => tab.count(css(".closed-run")) == 0,
    () => {
      for button in closing.buttons { tab.click(button) }
    },
  )

  expect closed_runs(tab) == (0, 0) and tab.has_text(css("body"), "couldn't be saved. The browser")
  tab.set_storage_full(false)
  tab.click(closing.buttons[closing.buttons.size - 1])
  expect closed_runs(tab) == (1, 1)
}
