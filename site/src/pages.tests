// Steps that the page tests share.
import test_tabs { BrowserTab, TestFile, css, open_tab }

// The input, billed, held and duplicate seconds.
pub fn figures(tab: BrowserTab) -> List<Text> { tab.texts(css(".ledger .amount")) }

pub const sample_figures: List<Text> = ["25,235 s", "18,964 s", "4,127 s", "2,144 s"]

pub fn open_empty() -> BrowserTab {
  tab = open_tab("/")
  tab.click("Clear the sample")
  tab
}

// Fills in the dialog for a new batch, and doesn't save it yet.
pub fn begin_batch(tab: BrowserTab, switch: Str, rows: Str) {
  tab.click("Add batch")
  tab.paste("Records", "ref,seq,last,start,secs\n{rows}")
  tab.type("From switch", switch)
  tab.focus("Name")
}

// Pastes rows from a switch. If it isn't mapped yet, that leaves its dialog open.
pub fn paste_batch(tab: BrowserTab, switch: Str, rows: Str) {
  begin_batch(tab, switch, rows)
  tab.click("Save batch")
}

pub fn paste_north_batch(tab: BrowserTab, rows: Str) { paste_batch(tab, "North", rows) }

// The same, but the guessed mapping is saved.
pub fn add_north_batch(tab: BrowserTab, rows: Str) {
  paste_north_batch(tab, rows)
  if tab.is_visible("Save switch") { tab.click("Save switch") }
}

pub fn set_reuse(tab: BrowserTab, minutes: Str) {
  tab.click("Set up North")
  tab.type("Reuses a reference after", minutes)
  tab.click("Save switch")
}

pub fn rename(tab: BrowserTab, from: Str, to: Str) {
  tab.click("Set up {from}")
  tab.type("Switch name", to)
  tab.click("Save switch")
}

// The lines of the open run's billable file, without its header.
pub fn billable_lines(tab: BrowserTab) -> List<Text> {
  download(tab, "Export billable lines").lines()[1..].map(line => "{line}")
}

// The columns of a held file from before it kept markers, or left jumbled rows blank.
pub const older_header = "switch,reference,fragment,last,switch_start,seconds,caller,called,clock_correction,held_because,unreadable_row"

pub fn add_older_held_file(tab: BrowserTab, rows: Str) {
  tab.click("Add batch")
  tab.paste("Records", "{older_header}\n{rows}")
  tab.type("Name", "held.csv")
  tab.click("Save batch")
}

// Opens the tab Billable lines, which has to have one row, and returns that.
pub fn only_line(tab: BrowserTab) -> Text {
  tab.click("Billable lines 1")
  tab.texts(css(".results tbody tr")).join("\n")
}

// Returns the file that a button downloads.
pub fn download_file(tab: BrowserTab, button: Str) -> TestFile {
  tab.click(button)
  tab.downloads().last() else panic("nothing was downloaded")
}

pub fn download(tab: BrowserTab, button: Str) -> Text { download_file(tab, button).text() }
