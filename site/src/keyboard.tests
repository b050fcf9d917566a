import test_tabs { css, open_tab }

with test_tabs

test "letters answer questions, except while she's typing the line" {
  tab = open_tab("/")
  tab.press_in("The line", "c")
  expect tab.count(css(".given")) == 0
  tab.click("Spoken aloud")
  for key in ["e", "b", "a", "e"] { tab.press(key) }
  expect tab.texts(css(".given"))
    == ["Spoken aloud", "Out of the panel", "Through the open air", "The script doesn’t say"]
}

test "Escape leaves a reopened answer as it was" {
  tab = open_tab("/")
  tab.press("c")
  tab.click("Change voice: Neither: it’s narration")
  expect tab.count(css(".verdict")) == 0
  tab.press("escape")
  expect tab.texts(css(".verdict h2")) == ["Caption"]
}
