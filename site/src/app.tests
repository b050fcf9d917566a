import test_tabs { css, open_blank_tab, open_tab, wait }
import ./helpers { listed, paste_line, preview, unknown }

with test_tabs

test "the example in README.md runs as it's shown there" {
  tab = open_tab("/")
  preview(tab, """
    PAGE FOUR
    Panel 2
    JONAS (whisper): Mara? Is that you?
    MARA (off, faint): Is anybody still down there?
    """)
  expect tab.texts(css(".found")) == ["2 balloons, 2 headings and 0 lines left out"]
  tab.click("Add to notebook")
  expect tab.value("Speaker") == "JONAS" and listed(tab) == "Spoken aloud*; Faint or whispered*"
  for label in ["In the panel", "Through the open air", "Save the balloon as SVG"] {
    wait(600ms)
    tab.click(label)
  }

  expect tab.texts(css("#step")) == ["Whisper"]
  expect tab.downloads().map(file => file.name) == ["whisper.svg"]
  for label in [css(".verdict .next"), "Spoken aloud", unknown, "Copy note"] {
    wait(600ms)
    tab.click(label)
  }

  expect tab.count(css(".standing")) == 3
  expect tab.copied() == """
    Page 4, panel 2, MARA (off, faint):
    “Is anybody still down there?”

    Before I choose a balloon for this:
    Is it heard through the open air, through a wall or door, or over a radio or phone?
    """

  for label in ["Change route: {unknown}", "Through the open air"] {
    wait(600ms)
    tab.click(label)
  }

  expect tab.texts(css("#step")) == ["Distant voice"]
}

test "her words appear in every treatment" {
  tab = open_tab("/")
  tab.type("The line", "Get  down!")
  expect tab.count(css(".standing")) == 14
  expect tab.attribute(css(".as-burst"), "aria-label") == "Burst: Get  down!"
}

test "a thought cloud has its thinker, and a distant voice has nobody" {
  tab = open_tab("/")
  expect tab.count(css(".as-cloud .eyes")) == 1
  expect tab.count(css(".as-distant .eyes")) == 0
}

test "each answer says what it would leave, and then leaves that" {
  tab = open_tab("/")
  expect tab.texts(css(".choice .outcome")) == ["10 left", "3 left", "Caption", "14 left"]
  tab.click("Thought")
  expect tab.count(css(".standing")) == 3
  expect tab.is_focused(css("h2", text: "Is the speaker in the panel?"))
}

test "the key carries on past an unknown, and says what it's supposing" {
  tab = open_tab("/")
  tab.click(unknown)
  expect tab.count(css(".standing")) == 14
  tab.click("In the panel")
  expect tab.texts(css(".supposing")) == ["Supposing it’s spoken aloud…"]
}

test "an earlier answer can be changed, and the later ones that still apply are kept" {
  tab = open_tab("/")
  for label in ["Spoken aloud", "Out of the panel", "Through the open air"] { tab.click(label) }
  tab.click("Change voice: Spoken aloud")
  expect tab.texts(css("#step")) == ["Is it spoken or thought?"]
  expect tab.attribute("Spoken aloud", "aria-current") == "true"
  tab.click("Thought")
  expect tab.texts(css(".given")) == ["Thought", "Out of the panel"]
  expect tab.texts(css("#step")) == ["Does anyone else hear the thought?"]
}

test "Back takes off one answer, and Start again takes them all but keeps the line" {
  tab = open_tab("/")
  tab.type("The line", "Psst.")
  for label in ["Spoken aloud", "In the panel", "Through the open air"] { tab.click(label) }
  tab.click("Change route: Through the open air")
  tab.click("Back")
  expect tab.texts(css(".given")) == ["Spoken aloud", "In the panel"]
  tab.click("Change place: In the panel")
  tab.click("Start again")
  expect tab.texts(css("#step")) == ["Is it spoken or thought?"]
  expect tab.count(css(".given")) == 0 and tab.value("The line") == "Psst."
}

test "a double click gives one answer" {
  tab = open_tab("/")
  tab.double_click(unknown)
  expect tab.count(css(".given")) == 1
}

test "specimens drop away until one is named, and the plate says what took them" {
  tab = open_tab("/")
  tab.click("Thought")
  tab.click("Out of the panel")
  expect tab.texts(css(".standing .name")) == ["Telepathic balloon", "Inner-voice box"]
  expect tab.texts(css(".tally")) == ["2 of 14 still possible"]
  tab.click("Nobody hears it")
  expect tab.texts(css(".tally")) == ["Identified: Inner-voice box"]
  expect tab.texts(css(".ruled-out li"))[1..] == [
    "“Out of the panel” ruled out Thought cloud",
    "“Nobody hears it” ruled out Telepathic balloon",
  ]
}

test "a specimen can be looked at closely, which answers nothing" {
  tab = open_tab("/")
  tab.click("Look closer: Radio balloon")
  expect tab.has_text(css("dialog"), "a lightning bolt for a tail")
  expect tab.count(css("dialog .as-radio")) == 1
  tab.press("escape")
  expect tab.count(css("dialog")) == 0 and tab.count(css(".standing")) == 14
}

test "pointing at an answer fades just what it would rule out" {
  tab = open_tab("/")
  tab.click("Thought")
  tab.hover("In the panel")
  expect tab.texts(css(".doubtful .name")) == ["Inner-voice box"]
  tab.hover(unknown)
  expect tab.count(css(".doubtful")) == 0
  tab.hover("In the panel")
  tab.hover(css("h1"))
  expect tab.count(css(".doubtful")) == 0
}

test "on a phone nothing sticks out, and the specimens don't overlap" {
  tab = open_blank_tab()
  tab.resize(360, 740)
  tab.visit("/")
  expect not tab.overflows_horizontally(css("html"))
  first = tab.bounding_box("Look closer: Speech balloon")
  expect first.x + first.width < tab.bounding_box("Look closer: Off-panel balloon").x
  expect first.y + first.height < tab.bounding_box("Look closer: Distant voice").y
}

test "a blank line gets stand-in words, which the note doesn't quote" {
  tab = open_tab("/")
  tab.type("The line", " \n ")
  expect tab.attribute(css(".as-burst"), "aria-label") == "Burst: Your words go here."
  for label in ["Thought", unknown, "Nobody hears it"] { tab.click(label) }
  expect tab.has_text(css(".note"), "Is Mara") and not tab.has_text(css(".note"), "“")
}

test "clicking and typing at random never breaks the page" {
  set_time_limit(120s)
  open_tab("/").run_random_steps(60)
}

test "a line with nothing to see in it is blank too" {
  tab = open_tab("/")
  paste_line(tab, "\u{200b} \u{200e}\u{ad}")
  expect tab.attribute(css(".as-burst"), "aria-label") == "Burst: Your words go here."
}
