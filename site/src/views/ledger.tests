import test_tabs { css, open_tab }

with test_tabs

test "a longer chain on Kipper Row gives everyone two good days" {
  tab = open_tab("/")
  expect tab.texts(css(".score p"))
    == ["8 of 12 good days", "370 m of chain", "Ada and Bram left sleeping at the office"]
  tab.type("Chain of Kipper Row", "260")
  expect tab.texts(css(".length")) == ["260 m", "100 m", "50 m", "20 m"]
  expect tab.texts(css(".days, .spent")) == ["12 of 12 good days", "430 m of chain"]
}

test "heads are counted on each raft at the time that's shown" {
  tab = open_tab("/")
  expect tab.texts(css(".aboard")) == ["6 aboard", "0 aboard", "0 aboard", "0 aboard"]
  tab.type("Time", "96")
  expect tab.texts(css(".aboard")) == ["0 aboard", "2 aboard", "2 aboard", "2 aboard"]
  tab.type("Time", "270")
  expect tab.texts(css(".aboard")) == ["4 aboard", "2 aboard", "0 aboard", "0 aboard"]
}
