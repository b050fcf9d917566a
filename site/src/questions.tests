// Answers that come from a line's direction, or from The rest is ordinary.
import test_tabs { BrowserTab, css, open_tab }
import ./helpers { add_script, listed, promised, read_notebook, short_cut, unknown }
import ./sample_scripts { directed_script }

with test_tabs

fn use_direction(tab: BrowserTab, direction: Str) {
  tab.type("Direction", direction)
  tab.click("Use the direction")
}

test "typing a direction answers nothing until she uses it" {
  tab = open_tab("/")
  tab.click("Next line")
  tab.type("Direction", "whisper, shouting")
  expect listed(tab) == "" and tab.count(css(".standing")) == 14
  tab.click("Use the direction")
  expect listed(tab) == "Spoken aloud*" and tab.count(css(".standing")) == 10
  use_direction(tab, "OP, angry")
  expect listed(tab) == "Out of the panel*" and tab.count(css(".standing")) == 9
  tab.click("Back")
  expect listed(tab) == "" and tab.count(css(".standing")) == 14
  use_direction(tab, "telepathic")
  expect tab.texts(css("#step")) == ["Telepathic balloon"]
  tab.type("Direction", "not shouting, offended")
  expect not tab.is_visible("Use the direction")
  expect listed(tab) == "Thought*; It’s sent mind to mind*"
}

test "a direction's answers outlast a change to any other, and lose only their mark if changed" {
  tab = open_tab("/")
  for label in ["Use the direction", "Spoken aloud", unknown] { tab.click(label) }
  for label in ["Change voice: Spoken aloud", "Thought"] { tab.click(label) }
  expect listed(tab) == "Out of the panel*; Faint or whispered*; Thought"
  expect tab.texts(css("#step")) == ["Does anyone else hear the thought?"]
  for label in ["Change voice: Thought", "Spoken aloud", "Through the open air"] {
    tab.click(label)
  }

  expect tab.texts(css("#step")) == ["Distant voice"]
  for label in ["Change place: Out of the panel", unknown, "Copy note"] { tab.click(label) }
  expect listed(tab) == "{unknown}; Faint or whispered*; Spoken aloud; Through the open air"
  expect tab.texts(css(".standing .name")) == ["Whisper", "Distant voice"]
  expect (tab.copied() else "").lines()[4..] == ["Is Mara in the panel or out of it?"]
  tab.reload()
  for label in ["Change voice: Spoken aloud", "Neither: it’s narration"] { tab.click(label) }
  expect listed(tab) == "{unknown}; Faint or whispered*; Neither: it’s narration"
}

test "choosing the same answer keeps its mark, but changing it back doesn't restore that" {
  tab = open_tab("/")
  for label in ["Use the direction", "Change place: Out of the panel", "Out of the panel"] {
    tab.click(label)
  }

  expect listed(tab) == "Out of the panel*; Faint or whispered*"
  for label in ["In the panel", "Out of the panel"] {
    tab.click(css("[aria-label^='Change place']"))
    tab.click(label)
  }

  expect listed(tab) == "Out of the panel; Faint or whispered*"
}

test "Start again leaves no trace of the direction's answers" {
  tab = open_tab("/")
  for label in ["Use the direction", "Start again", "Thought", "Out of the panel"] {
    tab.click(label)
  }

  expect listed(tab) == "Thought; Out of the panel"
}

test "a line that was saved before directions gave answers opens as it was" {
  tab = open_tab("/")
  tab.store(
    :unsent,
    "notebook",
    `{"entries":[{"cue":{"wording":"Hello?","speaker":"Mara","direction":"off, faint","location":""},`
      + `"answers":[{"known":"spoken"}]}],"open":0}`,
  )
  tab.reload()
  expect listed(tab) == "Spoken aloud" and tab.count(css(".rescue")) == 0
  expect tab.texts(css("#step, .tally"))
    == ["Is the speaker in the panel?", "10 of 14 still possible"]
}

test "The rest is ordinary shows its balloon beforehand, and Back takes off one of its answers" {
  tab = open_tab("/")
  tab.click("Next line")
  tab.type("The line", "Hello.")
  expect promised(tab) == ["Speech balloon"]
  expect tab.attribute(short_cut, "aria-description") == "Speech balloon"
  tab.hover(short_cut)
  expect tab.count(css(".doubtful")) == 13 and listed(tab) == ""
  expect tab.texts(css(".standing:not(.doubtful) .name")) == ["Speech balloon"]
  tab.hover(css("h1"))
  expect tab.count(css(".doubtful")) == 0
  tab.click(short_cut)
  expect listed(tab) == "Spoken aloud; In the panel; Through the open air; In an ordinary voice"
  expect tab.texts(css("#step")) == ["Speech balloon"] and not tab.is_visible(short_cut)
  tab.click("Back")
  expect listed(tab) == "Spoken aloud; In the panel; Through the open air"
  expect tab.texts(css(".tally")) == ["4 of 14 still possible"] and tab.is_visible(short_cut)
  expect tab.count(css(".doubtful")) == 0
}

test "The rest is ordinary keeps a direction's answer and its mark, and stays on the line" {
  tab = open_tab("/")
  add_script(tab, directed_script)
  expect tab.texts(css(".counts")) == ["1 named, 0 queried, 5 unfinished"]
  tab.click(short_cut)
  for is_reloaded in [false, true] {
    if is_reloaded { tab.reload() }
    expect listed(tab)
      == "Out of the panel*; Spoken aloud; Through the open air; In an ordinary voice"
    expect tab.texts(css("#step")) == ["Off-panel balloon"] and tab.value("The line") == "Mara?"
    expect tab.texts(css(".counts")) == ["2 named, 0 queried, 4 unfinished"]
  }
}

test "a page is finished with Next unfinished and The rest is ordinary" {
  tab = open_tab("/")
  add_script(tab, directed_script)
  tab.click(short_cut)
  for name in ["Whisper", "Thought cloud", "Speech balloon", "Inner-voice box"] {
    tab.click(css(".verdict button", text: "Next unfinished"))
    expect promised(tab) == [name]
    tab.click(short_cut)
    expect tab.texts(css("#step")) == [name]
  }

  expect tab.texts(css(".counts")) == ["6 named, 0 queried, 0 unfinished"]
  expect read_notebook(tab) == [
    "Page 2|JONAS|OFF|Mara?|Out of the panel*; Spoken aloud; Through the open air; In an ordinary voice",
    "Page 2|MARA|whisper|In here.|Spoken aloud*; Faint or whispered*; In the panel; Through the open air",
    "Page 2|MARA|thought|He sounds scared.|Thought*; In the panel; Nobody hears it",
    "Page 2|JONAS|CONT'D|Say something!|Spoken aloud; In the panel; Through the open air; In an ordinary voice",
    "Page 2|MARA|thinking, off|Not yet.|Thought*; Out of the panel*; Nobody hears it",
    "Page 2|GUARD|radio|Report.|Spoken aloud*; Over a radio or phone*",
  ]
  expect tab.texts(css("#step")) == ["Radio balloon"] and not tab.is_visible(short_cut)
}

test "the ordinary answers are kept or forgotten like any others, when an earlier one changes" {
  tab = open_tab("/")
  for label in ["Next line", "Thought", short_cut] { tab.click(label) }
  expect listed(tab) == "Thought; In the panel; Nobody hears it"
  expect tab.texts(css("#step")) == ["Thought cloud"]
  for label in ["Change voice: Thought", "Spoken aloud"] { tab.click(label) }
  expect listed(tab) == "Spoken aloud; In the panel" and promised(tab) == ["Speech balloon"]
  expect tab.texts(css("#step, .tally"))
    == ["Does it come through a wall or a radio?", "6 of 14 still possible"]
}

test "The rest is ordinary doesn't read the Direction field" {
  tab = open_tab("/")
  expect tab.value("Direction") == "off, faint" and promised(tab) == ["Speech balloon"]
  tab.click(short_cut)
  expect tab.texts(css("#step")) == ["Speech balloon"]
}

test "after an unknown, The rest is ordinary says how many it leaves, and leads to the note" {
  tab = open_tab("/")
  for label in ["Spoken aloud", unknown] { tab.click(label) }
  expect promised(tab) == ["2 left"]
  tab.hover(short_cut)
  both: List<Text> = ["Speech balloon", "Off-panel balloon"]
  expect tab.texts(css(".standing:not(.doubtful) .name")) == both
  for label in [short_cut, "Copy note"] { tab.click(label) }
  expect listed(tab) == "Spoken aloud; {unknown}; Through the open air; In an ordinary voice"
  expect tab.texts(css(".standing .name")) == both
  expect (tab.copied() else "").lines()[4..] == ["Is Mara in the panel or out of it?"]
}
