import test_tabs { css, open_tab }

with test_tabs

test "the tray shows its numbers and anchors, and the tin its handful" {
  tab = open_tab("/")
  expect tab.texts(css(".count")) == ["2", "0", "0", "0", "3", "1"]
  expect tab.count(css(".anchor")) == 3
  expect tab.attribute(css("#compartment-0 .anchor"), "data-trait") == "large"
  expect tab.count(css(".piece")) == 6
}
