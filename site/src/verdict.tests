import test_tabs { BrowserTab, css, open_tab }
import ./copying { Copier }
import ./helpers { short_cut, unknown }

with test_tabs

test "Mara, off, faint: one query, whose reply names the balloon" {
  tab = open_tab("/")
  for label in ["Spoken aloud", "Out of the panel", unknown] { tab.click(label) }
  expect tab.count(css(".note")) == 0
  tab.click("Faint or whispered")
  expect tab.texts(css(".standing .name")) == ["Distant voice", "Muffled balloon", "Radio balloon"]
  tab.click("Copy note")
  expect tab.copied() == """
    Page 4, panel 2, Mara (off, faint):
    “Is anybody still down there?”

    Before I choose a balloon for this:
    Is it heard through the open air, through a wall or door, or over a radio or phone?
    """

  tab.click("Change route: {unknown}")
  tab.click("Through the open air")
  expect tab.texts(css(".verdict h2")) == ["Distant voice"]
  expect tab.has_text(css(".verdict"), "No tail.")
  expect tab.has_text(css(".verdict"), "from someone faint and unseen")
  expect tab.texts(css(".verdict .running-head, .standing b")) == ["Identified · Figure 4", "4"]
  expect tab.count(css(".note")) == 0 and tab.count(css(".no-query")) == 0
}

test "there's no note if the unknown makes no difference" {
  tab = open_tab("/")
  for label in ["Spoken aloud", unknown, "Over a radio or phone"] { tab.click(label) }
  expect tab.texts(css(".verdict h2")) == ["Radio balloon"]
  expect tab.count(css(".note")) == 0 and tab.count(css(".no-query")) == 1
}

test "the note follows the slip as it's edited" {
  tab = open_tab("/")
  for label in ["Thought", unknown, "Nobody hears it"] { tab.click(label) }
  tab.type("Speaker", "Ivo")
  tab.type("Direction", "")
  tab.type("Where", "9.1")
  tab.type("The line", "<b>Oh.</b>")
  expect tab.has_text(css(".note"), "9.1, Ivo:")
  expect tab.has_text(css(".note"), "“<b>Oh.</b>”")
  expect tab.has_text(css(".note"), "Is Ivo in the panel or out of it?")
}

fn query_a_nameless_thought() -> BrowserTab {
  tab = open_tab("/")
  tab.type("Speaker", "  ")
  tab.type("Direction", "(thought)")
  for label in ["Use the direction", unknown, short_cut] { tab.click(label) }

  tab
}

const nameless_note = """
  Page 4, panel 2 (thought):
  “Is anybody still down there?”

  Before I choose a balloon for this:
  Is the speaker in the panel or out of it?
  """

test "the note leaves out a blank speaker, and doesn't double a direction's parentheses" {
  tab = query_a_nameless_thought()
  tab.click("Copy note")
  expect tab.copied() == nameless_note
}

type RefusingCopier {}

RefusingCopier is Copier {
  fn write(self, _text: Str) -> Copier.write { :refused }
}

test "if the browser refuses to copy the note, she's told, and it's still shown"
    with Copier = RefusingCopier {} {
  tab = query_a_nameless_thought()
  tab.click("Copy note")
  expect tab.is_visible("This browser wouldn’t copy it. Select the note and copy it by hand.")
  expect tab.texts(css(".note")) == [nameless_note.words().list().join(" ")]
  expect tab.copied() is none
}

test "the named balloon can be saved, with its lettering and without the scenery" {
  tab = open_tab("/")
  tab.type("The line", "Shh")
  for label in ["Spoken aloud", "In the panel", "Through the open air", "Faint or whispered"] {
    tab.click(label)
  }

  tab.click("Save the balloon as SVG")
  [file] = tab.downloads() else panic("there should be one download")
  expect file.name == "whisper.svg"
  svg = file.text()
  expect svg.contains(`xmlns="http://www.w3.org/2000/svg"`) and svg.contains(`dasharray="27"`)
  expect svg.contains(tab.attribute(css(".as-whisper .hand"), "d") else "no lettering")
  expect not svg.contains("scenery")
}

test "each treatment is named at the end of its own way through the key" {
  tab = open_tab("/")
  ways = [
    ("a a a a", "Speech balloon", "said in plain sight"),
    ("a b a a", "Off-panel balloon", "said out of sight"),
    ("a a a b", "Whisper", "faint, and in sight"),
    ("a b a b", "Distant voice", "faint, and out of sight"),
    ("a a a c", "Burst", "shouted in sight"),
    ("a b a c", "Off-panel burst", "shouted out of sight"),
    ("a a a d", "Song balloon", "sung in sight"),
    ("a b a d", "Off-panel song", "sung out of sight"),
    ("a b b", "Muffled balloon", "through a wall"),
    ("a a c", "Radio balloon", "over a radio or phone"),
    ("b a a", "Thought cloud", "the thinker is in sight"),
    ("b a b", "Telepathic balloon", "sent mind to mind"),
    ("b b a", "Inner-voice box", "the thinker is unseen"),
    ("c", "Caption", "narration"),
  ]

  for (keys, name, gloss) in ways {
    for key in keys.words() { tab.press(key) }

    expect tab.texts(css(".verdict h2, .standing .name, .standing small")) == [name, name, gloss]
    expect tab.attribute(css(".standing svg"), "aria-label")
      == "{name}: Is anybody still down there?"
    tab.click("Start again")
  }
}

test "the writer is asked where a shouter or a singer is" {
  (delivery, in_panel, off_panel) =
    each(("Shouted", "Burst", "Off-panel burst"), ("Sung", "Song balloon", "Off-panel song"))
  tab = open_tab("/")
  tab.type("The line", "Get away from the door!")
  for label in ["Spoken aloud", unknown, "Through the open air", delivery] { tab.click(label) }
  expect tab.count(css(".no-query")) == 0
  expect tab.texts(css(".standing .name")) == [in_panel, off_panel]
  tab.click("Copy note")
  expect (tab.copied() else "").lines()[3..]
    == ["Before I choose a balloon for this:", "Is Mara in the panel or out of it?"]
  tab.click("Change place: {unknown}")
  tab.click("In the panel")
  expect tab.texts(css(".verdict h2")) == [in_panel] and tab.count(css(".asking, .note")) == 0
}

test "a shout from out of the panel is figure 6 of 14" {
  tab = open_tab("/")
  expect tab.texts(css(".tally")) == ["14 of 14 still possible"]
  legends = tab.texts(css(".legend b, .legend .name"))
  expect legends[8..16].join(" ") == "5 Burst 6 Off-panel burst 7 Song balloon 8 Off-panel song"
  expect legends[26..] == ["14", "Caption"]
  tab.click("Spoken aloud")
  expect tab.count(css(".standing")) == 10
  tab.click("Out of the panel")
  expect tab.texts(css(".standing .name")) == [
    "Off-panel balloon", "Distant voice", "Off-panel burst", "Off-panel song", "Muffled balloon",
    "Radio balloon",
  ]
  for label in ["Through the open air", "Shouted", "Save the balloon as SVG"] { tab.click(label) }
  expect tab.texts(css(".verdict hgroup > *")) == ["Identified · Figure 6", "Off-panel burst"]
  [file] = tab.downloads() else panic("there should be one download")
  expect file.name == "off-panel-burst.svg"
  expect file.text().contains(tab.attribute(css(".standing .outline"), "points") else "no outline")
  expect file.text().contains(tab.attribute(css(".standing svg"), "viewBox") else "no panel")
}
