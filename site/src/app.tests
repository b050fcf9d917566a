import test_tabs { css, open_tab }

with test_tabs

test "her words appear in every treatment" {
  tab = open_tab("/")
  tab.type("The line", "Get  down!")
  expect tab.count(css(".specimen")) == 12
  expect tab.attribute(css(".as-burst"), "aria-label") == "Burst: Get  down!"
}

test "a thought cloud has its thinker, and a distant voice has nobody" {
  tab = open_tab("/")
  expect tab.count(css(".as-cloud .eyes")) == 1
  expect tab.count(css(".as-distant .eyes")) == 0
}
