import test_tabs { css, open_tab }
import ./helpers { listed, promised, short_cut, unknown }

with test_tabs

test "letters answer questions, except while she's typing the line" {
  tab = open_tab("/")
  tab.press_in("The line", "c")
  expect tab.count(css(".given")) == 0
  tab.click("Spoken aloud")
  for key in ["e", "b", "a", "e"] { tab.press(key) }
  expect tab.texts(css(".given"))
    == ["Spoken aloud", "Out of the panel", "Through the open air", unknown]
}

test "a letter that has no choice answers nothing, and one that's held down answers once" {
  tab = open_tab("/")
  tab.click(css("#step"))
  tab.press("e")
  expect listed(tab) == ""
  tab.key_down("a")
  for _ in 0..3 { tab.key_repeat("a") }
  tab.key_up("a")
  expect listed(tab) == "Spoken aloud"
}

test "Escape leaves a reopened answer as it was" {
  tab = open_tab("/")
  tab.press("c")
  tab.click("Change voice: Neither: it’s narration")
  expect tab.count(css(".verdict")) == 0
  tab.press("escape")
  expect tab.texts(css(".verdict h2")) == ["Caption"]
}

test "O presses The rest is ordinary, but not while she's changing an earlier answer" {
  tab = open_tab("/")
  for label in ["Next line", "Spoken aloud", "Out of the panel"] { tab.click(label) }
  expect promised(tab) == ["Off-panel balloon"]
  tab.click("Change voice: Spoken aloud")
  before = tab.screen()
  tab.press("o")
  expect not tab.is_visible(short_cut) and tab.screen() == before
  tab.press("escape")
  expect tab.is_visible(short_cut) and listed(tab) == "Spoken aloud; Out of the panel"
  tab.press("o")
  expect tab.texts(css("#step")) == ["Off-panel balloon"]
}

test "an O that's typed in the line is her wording" {
  tab = open_tab("/")
  tab.click("Next line")
  for key in ["shift+o", "h", "space", "n", "o"] { tab.press(key) }
  expect tab.value("The line") == "Oh no" and listed(tab) == ""
}

test "O does nothing in the slip's other fields, or behind a dialog" {
  tab = open_tab("/")
  for field in ["Speaker", "Direction", "Where"] { tab.press_in(field, "o") }
  tab.click("Look closer: Burst")
  for key in ["o", "escape"] { tab.press(key) }
  expect listed(tab) == ""
  tab.press("o")
  expect tab.texts(css("#step")) == ["Speech balloon"]
}
