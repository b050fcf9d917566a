import test_tabs { BrowserTab, css, open_tab, wait }
import ./helpers { short_cut, unknown }

with test_tabs

test "the line and its answers outlast a reload" {
  tab = open_tab("/")
  tab.type("The line", " Two  spaces\nand a break ")
  tab.click("Thought")
  tab.click(unknown)
  tab.reload()
  expect tab.value("The line") == " Two  spaces\nand a break "
  expect tab.texts(css(".given")) == ["Thought", unknown]
}

test "a question that's reopened closes if another tab takes it away" {
  tab = open_tab("/")
  for label in ["Thought", "In the panel", "Change place: In the panel"] { tab.click(label) }
  open_tab("/").click("Start again")
  expect tab.texts(css("#step")) == ["Is it spoken or thought?"]
}

test "the key still works if nothing can be saved, or what's saved is damaged" {
  tab = open_tab("/")
  tab.store(each(:local, :unsent), "notebook", `{"entries":[],"open":3}`)
  tab.reload()
  tab.set_storage_full(true)
  tab.type("The line", "Still here.")
  tab.click("Thought")
  tab.click("In the panel")
  expect tab.texts(css(".given")) == ["Thought", "In the panel"]
  expect tab.value("The line") == "Still here."
}

test "after a changed answer, the whole page is as it would be after a fresh start" {
  set_time_limit(120s)
  (keys, question, change, fresh_keys) = each(
    ("a b a c", "place", "a", "a a a c"),
    ("a b d b", "voice", "b", "b b"),
    ("a b c", "route", "d", "a b d"),
    ("d c d e c", "route", "c", "d c c c"),
  )

  changed = open_tab("/")
  for key in keys.words() { changed.press(key) }
  changed.click(css("[aria-label^='Change {question}']"))
  changed.press(change)
  fresh = open_tab("/", browser: "another")
  for key in fresh_keys.words() { fresh.press(key) }
  wait(1s)
  expect changed.count(css(".given")) == fresh_keys.words().list().size
  expect changed.screen() == fresh.screen()
  tail = css(".as-burst .outline")
  expect changed.attribute(tail, "points") == fresh.attribute(tail, "points")
}

test "changing each answer to an unknown takes no specimen off the plate" {
  tab = open_tab("/")
  for key in "a b a b".words() { tab.press(key) }
  for (question, count) in [("delivery", 4), ("place", 8), ("route", 10), ("voice", 14)] {
    before = tab.texts(css(".standing .name"))
    tab.click(css("[aria-label^='Change {question}']"))
    tab.click(unknown)
    after = tab.texts(css(".standing .name"))
    expect after.size == count and before.all(name => after.has(name))
  }
}

// A tab that's frozen in the background doesn't hear what other tabs save.
fn save_unheard(tab: BrowserTab, wordings: [Text], open: Int) {
  entries = wordings.map(wording => `{"cue":{"wording":"` + wording + `"}}`).join(",")
  tab.store(
    :unsent,
    "notebook",
    `{"entries":[` + entries + `],"open":` + "{open}\}",
    is_heard: false,
  )
}

test "a tab that missed a turn to the next line still types on the line that it shows" {
  tab = open_tab("/")
  save_unheard(tab, ["One"], 0)
  tab.reload()
  save_unheard(tab, ["One", "Two"], 1)
  tab.press_in("The line", "s")
  expect tab.texts(css(".words")) == ["Ones", "Two"] and tab.value("The line") == "Ones"
}

test "a tab that missed a turn to the next line still answers for the line that it shows" {
  tab = open_tab("/")
  save_unheard(tab, ["One"], 0)
  tab.reload()
  save_unheard(tab, ["One", "Two"], 1)
  tab.click("Neither: it’s narration")
  expect tab.texts(css(".words, .result")) == ["One", "Caption", "Two", "Unfinished"]
}

test "a tab that missed a removal still removes or opens the line that was clicked" {
  tab = open_tab("/")
  save_unheard(tab, ["One", "Two", "Three", "Four", "Five"], 0)
  tab.reload()
  save_unheard(tab, ["Two", "Three", "Four", "Five"], 0)
  tab.click("Remove line 2")
  expect tab.texts(css(".words")) == ["Three", "Four", "Five"]
  save_unheard(tab, ["Four", "Five"], 1)
  tab.click(css(".lines li:nth-child(2) .entry"))
  expect tab.value("The line") == "Four"
}

test "of two lines that are alike, a tab that missed a turn or a removal changes the one it shows" {
  tab = open_tab("/")
  save_unheard(tab, ["Well?", "No", "No"], 2)
  tab.reload()
  save_unheard(tab, ["Well?", "No", "No"], each(0, 1))
  tab.press_in("The line", "w")
  expect tab.texts(css(".words")) == ["Well?", "No", "Now"]
  save_unheard(tab, ["Well?", "No", "No"], 1)
  tab.reload()
  save_unheard(tab, ["No", "No"], 0)
  tab.press_in("The line", "w")
  expect tab.texts(css(".words")) == ["Now", "No"]
}

test "if two tabs reword one line, both wordings are kept" {
  tab = open_tab("/")
  save_unheard(tab, ["One"], 0)
  tab.reload()
  save_unheard(tab, ["One, at great length"], 0)
  tab.press_in("The line", "s")
  expect tab.texts(css(".words")) == ["One, at great length", "Ones"]
}

test "undoing a clear keeps the lines that this tab missed, from before it and after" {
  tab = open_tab("/")
  save_unheard(tab, ["One", "Two"], 0)
  tab.reload()
  save_unheard(tab, ["One", "Two", "Three"], 0)
  tab.click("Clear notebook")
  save_unheard(tab, ["Four"], 0)
  tab.click("Undo")
  expect tab.texts(css(".words")) == ["One", "Two", "Three", "Four"]
}

// A test can't kill the browser, so this looks in the one area that outlasts that.
test "the notebook is saved where a crash can't undo it" {
  tab = open_tab("/")
  tab.type("The line", "Last words.")
  expect (tab.stored(:unsent, "notebook") else "").contains("Last words.")
}

test "a notebook that an earlier version saved is carried over" {
  tab = open_tab("/")
  tab.store(
    :local,
    "notebook",
    `{"entries":[{"cue":{"wording":"One"},"answers":[{"known":"narrated"}]},{"cue":{"wording":"Two"}}],"open":1}`,
  )
  tab.reload()
  tab.press_in("The line", "s")
  tab.reload()
  expect tab.texts(css(".words, .result")) == ["One", "Caption", "Twos", "Unfinished"]
}

test "songs that were saved when there were twelve treatments show what they now lead to" {
  tab = open_tab("/")
  tab.store(
    :unsent,
    "notebook",
    `{"entries":[`
      + `{"cue":{"wording":"La"},"answers":[{"known":"spoken"},{"known":"off_panel"},{"known":"air"},{"known":"sung"}]},`
      + `{"cue":{"wording":"Fa"},"answers":[{"known":"spoken"},{"unknown":"place"},{"known":"air"},{"known":"sung"}]}`
      + `],"open":1}`,
  )
  tab.reload()
  expect tab.texts(css(".words, .result")) == ["La", "Off-panel song", "Fa", "Ask the writer"]
  expect tab.texts(css(".standing .name")) == ["Song balloon", "Off-panel song"]
  expect tab.count(css(".given")) == 4 and tab.count(css(".rescue")) == 0
}

test "in a tab that missed a turn, The rest is ordinary finishes just the line that it shows" {
  tab = open_tab("/")
  save_unheard(tab, ["No", "No"], 1)
  tab.reload()
  save_unheard(tab, ["No", "No", "Three"], each(0, 2))
  tab.click(short_cut)
  expect tab.texts(css(".result")) == ["Unfinished", "Speech balloon", "Unfinished"]
}

test "The rest is ordinary doesn't write over an answer that another tab has just given" {
  tab = open_tab("/")
  save_unheard(tab, ["One"], 0)
  tab.reload()
  narrated = `{"entries":[{"cue":{"wording":"One"},"answers":[{"known":"narrated"}]}],"open":0}`
  tab.store(:unsent, "notebook", narrated, is_heard: false)
  tab.click(short_cut)
  expect tab.texts(css(".words, .result")) == ["One", "Caption", "One", "Speech balloon"]
}

test "The rest is ordinary doesn't finish a line that's alike in place of the one that the other tab answered" {
  tab = open_tab("/")
  save_unheard(tab, ["No", "No"], 0)
  tab.reload()
  entries = `{"cue":{"wording":"No"},"answers":[{"known":"narrated"}]},{"cue":{"wording":"No"}}`
  tab.store(:unsent, "notebook", `{"entries":[` + entries + `],"open":0}`, is_heard: false)
  tab.click(short_cut)
  expect tab.texts(css(".result")) == ["Caption", "Unfinished", "Speech balloon"]
}
