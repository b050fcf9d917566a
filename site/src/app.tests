import test_tabs { css, open_tab }

with test_tabs

test "her words appear in every treatment" {
  tab = open_tab("/")
  tab.type("The line", "Get  down!")
  expect tab.count(css(".specimen")) == 12
  expect tab.attribute(css(".as-burst"), "aria-label") == "Burst: Get  down!"
}
