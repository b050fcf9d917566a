// Answers that come from a line's direction.
import test_tabs { BrowserTab, css, open_tab }

with test_tabs

const unknown = "The script doesn’t say"

// The answers as they're listed, with a star after each that's marked.
pub fn listed(tab: BrowserTab) -> Text {
  tab.texts(css(".given, .mark")).join("; ").replace("; from the direction", "*")
}

fn use_direction(tab: BrowserTab, direction: Str) {
  tab.type("Direction", direction)
  tab.click("Use the direction")
}

test "typing a direction answers nothing until she uses it" {
  tab = open_tab("/")
  tab.click("Next line")
  tab.type("Direction", "whisper, shouting")
  expect listed(tab) == "" and tab.count(css(".standing")) == 14
  tab.click("Use the direction")
  expect listed(tab) == "Spoken aloud*" and tab.count(css(".standing")) == 10
  use_direction(tab, "OP, angry")
  expect listed(tab) == "Out of the panel*" and tab.count(css(".standing")) == 9
  tab.click("Back")
  expect listed(tab) == "" and tab.count(css(".standing")) == 14
  use_direction(tab, "telepathic")
  expect tab.texts(css("#step")) == ["Telepathic balloon"]
  tab.type("Direction", "not shouting, offended")
  expect not tab.is_visible("Use the direction")
  expect listed(tab) == "Thought*; It’s sent mind to mind*"
}

test "a direction's answers outlast a change to any other, and lose only their mark if changed" {
  tab = open_tab("/")
  for label in ["Use the direction", "Spoken aloud", unknown] { tab.click(label) }
  for label in ["Change voice: Spoken aloud", "Thought"] { tab.click(label) }
  expect listed(tab) == "Out of the panel*; Faint or whispered*; Thought"
  expect tab.texts(css("#step")) == ["Does anyone else hear the thought?"]
  for label in ["Change voice: Thought", "Spoken aloud", "Through the open air"] {
    tab.click(label)
  }

  expect tab.texts(css("#step")) == ["Distant voice"]
  for label in ["Change place: Out of the panel", unknown, "Copy note"] { tab.click(label) }
  expect listed(tab) == "{unknown}; Faint or whispered*; Spoken aloud; Through the open air"
  expect tab.texts(css(".standing .name")) == ["Whisper", "Distant voice"]
  expect (tab.copied() else "").lines()[4..] == ["Is Mara in the panel or out of it?"]
  tab.reload()
  for label in ["Change voice: Spoken aloud", "Neither: it’s narration"] { tab.click(label) }
  expect listed(tab) == "{unknown}; Faint or whispered*; Neither: it’s narration"
}

test "choosing the same answer keeps its mark, but changing it back doesn't restore that" {
  tab = open_tab("/")
  for label in ["Use the direction", "Change place: Out of the panel", "Out of the panel"] {
    tab.click(label)
  }

  expect listed(tab) == "Out of the panel*; Faint or whispered*"
  for label in ["In the panel", "Out of the panel"] {
    tab.click(css("[aria-label^='Change place']"))
    tab.click(label)
  }

  expect listed(tab) == "Out of the panel; Faint or whispered*"
}

test "Start again leaves no trace of the direction's answers" {
  tab = open_tab("/")
  for label in ["Use the direction", "Start again", "Thought", "Out of the panel"] {
    tab.click(label)
  }

  expect listed(tab) == "Thought; Out of the panel"
}

test "a line that was saved before directions gave answers opens as it was" {
  tab = open_tab("/")
  tab.store(
    :unsent,
    "notebook",
    `{"entries":[{"cue":{"wording":"Hello?","speaker":"Mara","direction":"off, faint","location":""},`
      + `"answers":[{"known":"spoken"}]}],"open":0}`,
  )
  tab.reload()
  expect listed(tab) == "Spoken aloud" and tab.count(css(".rescue")) == 0
  expect tab.texts(css("#step, .tally"))
    == ["Is the speaker in the panel?", "10 of 14 still possible"]
}
