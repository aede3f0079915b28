import test_tabs { css, open_tab }

with test_tabs

test "the page opens on the first harbor, with a chain to each raft" {
  tab = open_tab("/")
  expect tab.texts(css(".raft")) == ["Kipper Row", "Tally House", "Sprat School", "Rope Works"]
  expect tab.count(css(".chain")) == 4
}
