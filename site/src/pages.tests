// Steps that the page tests share.
import test_tabs { BrowserTab, css, open_tab }

// The input, billed, held and duplicate seconds.
pub fn figures(tab: BrowserTab) -> List<Text> { tab.texts(css(".ledger .amount")) }

pub const sample_figures: List<Text> = ["25,235 s", "18,964 s", "4,127 s", "2,144 s"]

pub fn open_empty() -> BrowserTab {
  tab = open_tab("/")
  tab.click("Clear the sample")
  tab
}
