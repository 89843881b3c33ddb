import test_tabs { css, open_tab }

with test_tabs

test "the sample's seconds balance" {
  tab = open_tab("/")
  expect tab.texts(css(".ledger .amount")) == ["25,235 s", "18,964 s", "4,127 s", "2,144 s"]
  expect tab.texts(css(".ledger .muted"))
    == ["40 rows", "14 whole calls", "2 calls, 1 unreadable row", "3 resent rows"]
  (part, seconds) = each(("billed", 18_964), ("held", 4127), ("duplicate", 2144))
  expect tab.attribute(css(".ledger .share-bar .is-{part}"), "style") == "flex-grow: {seconds};"
}
