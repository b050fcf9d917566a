import json
import test_tabs { BrowserTab, TabStorageArea, css, open_tab }
import ./entry { Entry }
import ./notebook { Notebook }

with test_tabs

const notice = "Your saved notebook couldn’t be read."

test "a notebook that has lost its last character is reported, and its text can be saved" {
  tab = open_tab("/")
  tab.type("The line", "One")
  tab.click("Next line")
  tab.type("The line", "Two")
  whole = tab.stored(:unsent, "notebook") else panic("it wasn't saved")
  cut = whole.first_bytes(whole.size - 1)
  tab.store(:unsent, "notebook", cut, is_heard: false)
  tab.reload()
  expect tab.is_visible(notice)
  tab.type("The line", "Three")
  expect tab.is_visible(notice)
  tab.click("Save the stored text")
  expect tab.downloads().map(file => file.text()) == [cut] and tab.is_visible(notice)
  tab.click("Dismiss")
  expect not tab.is_visible(notice) and tab.value("The line") == "Three"
  expect tab.is_focused(css("#step"))
  tab.reload()
  expect not tab.is_visible(notice) and tab.value("The line") == "Three"
}

const readable = `{"entries":[{"cue":{"wording":"One"}},{"cue":{"wording":"Two"}},{}],"open":0}`

fn expect_offered(tab: BrowserTab, texts: [Text]) {
  expect tab.is_visible(notice)
  tab.click("Save the stored text")
  expect tab.downloads().map(file => file.text()) == texts
}

test "any notebook that's cut short anywhere is offered back" (entry: Entry, pick: u16) {
  set_time_limit(120s)
  whole = json.encode(Notebook(entry))
  cut = whole.first_bytes(Int(pick) % whole.size)
  tab = open_tab("/")
  tab.store(:unsent, "notebook", cut, is_heard: false)
  tab.reload()
  expect_offered(tab, [cut])
}

test "whatever is wrong with it, in either area, it's offered back exactly, even if storage is full" {
  set_time_limit(120s)
  text = each(
    "",
    "null",
    `{"entries":[],"open":0}`,
    `{"entries":[{"answers":[{"known":"mimed"}]}]}`,
    "\u{feff} Zoë\r\n\u{0}\u{b}👩‍🚀\n",
  )
  (area, is_full) = each((TabStorageArea.local, false), (TabStorageArea.unsent, true))
  tab = open_tab("/")
  tab.store(area, "notebook", text, is_heard: false)
  tab.reload()
  tab.set_storage_full(is_full)
  tab.click("Thought")
  expect tab.texts(css(".given")) == ["Thought"]
  expect_offered(tab, [text])
}

test "nothing that she does saves over damage in silence, even in a tab that didn't hear of it" {
  tab = open_tab("/")
  tab.store(:unsent, "notebook", readable)
  tab.click("Remove line 3")
  tab.store(:unsent, "notebook", "damaged", is_heard: false)
  tab.click(
    each("Thought", "Next line", "Remove line 2", "Undo", css(".lines li:last-child .entry"))
  )
  expect_offered(tab, ["damaged"])
}

test "every open tab reports the damage, and keeps its offer when another saves or dismisses" {
  (one, other) = (open_tab("/"), open_tab("/"))
  one.store(:unsent, "notebook", "damaged")
  one.click("Dismiss")
  one.type("The line", "New")
  expect not one.is_visible(notice) and other.value("The line") == "New"
  expect_offered(other, ["damaged"])
}

test "if the notebook is damaged again, the first text isn't lost" {
  tab = open_tab("/")
  for text in ["first", "second"] {
    tab.store(:unsent, "notebook", text)
    tab.type("The line", "New")
  }

  expect_offered(tab, ["first", "second"])
}

test "there's no notice on a first visit, or if the notebook that's in use can be read" {
  tab = open_tab("/")
  expect not tab.is_visible(notice)
  saves: List<(TabStorageArea, Text)> = [
    (:local, readable),
    (:unsent, readable),
    (:local, "damaged"),
  ]
  for (area, text) in saves {
    tab.store(area, "notebook", text)
    tab.reload()
    expect tab.value("The line") == "One" and not tab.is_visible(notice)
  }
}

test "looking for damage loses no line that couldn't be saved, and brings back no dismissed notice" {
  tab = open_tab("/")
  tab.store(:unsent, "notebook", each("damaged", `{"entries":[{}]}`))
  tab.set_storage_full(true)
  if tab.is_visible(notice) { tab.click("Dismiss") }
  for wording in ["One", "Two", "Three"] {
    tab.type("The line", wording)
    tab.click("Next line")
  }

  expect tab.texts(css(".words")) == ["One", "Two", "Three", "(no words yet)"]
  expect not tab.is_visible(notice)
}
