import test_tabs { css, open_tab }

with test_tabs

const unknown = "The script doesn’t say"

test "Mara, off, faint: one query, whose reply names the balloon" {
  tab = open_tab("/")
  for label in ["Spoken aloud", "Out of the panel", unknown] { tab.click(label) }
  expect tab.count(css(".note")) == 0
  tab.click("Faint or whispered")
  expect tab.texts(css(".standing .name")) == ["Distant voice", "Muffled balloon", "Radio balloon"]
  tab.click("Copy note")
  expect tab.copied() == """
    Page 4, panel 2, Mara (off, faint):
    “Is anybody still down there?”

    Before I choose a balloon for this:
    Is it heard through the open air, through a wall or door, or over a radio or phone?
    """

  tab.click("Change route: {unknown}")
  tab.click("Through the open air")
  expect tab.texts(css(".verdict h2")) == ["Distant voice"]
  expect tab.has_text(css(".verdict"), "No tail.")
  expect tab.count(css(".note")) == 0 and tab.count(css(".no-query")) == 0
}

test "there's no note if the unknown makes no difference" {
  tab = open_tab("/")
  for label in ["Spoken aloud", unknown, "Over a radio or phone"] { tab.click(label) }
  expect tab.texts(css(".verdict h2")) == ["Radio balloon"]
  expect tab.count(css(".note")) == 0 and tab.count(css(".no-query")) == 1
}

test "the note follows the slip as it's edited" {
  tab = open_tab("/")
  for label in ["Thought", unknown, "Nobody hears it"] { tab.click(label) }
  tab.type("Speaker", "Ivo")
  tab.type("Direction", "")
  tab.type("Where", "9.1")
  tab.type("The line", "<b>Oh.</b>")
  expect tab.has_text(css(".note"), "9.1, Ivo:")
  expect tab.has_text(css(".note"), "“<b>Oh.</b>”")
  expect tab.has_text(css(".note"), "Is Ivo in the panel or out of it?")
}
