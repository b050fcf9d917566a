import test_tabs { BrowserTab, css, open_tab, wait }
import ./helpers { add_script, listed, open_line, open_window, script_of, short_cut, unknown }
import ./sample_scripts { awkward_script, directed_script, lighthouse }

with test_tabs

test "a queried line waits in the notebook until the writer replies" {
  tab = open_tab("/")
  for label in ["Thought", unknown, "Nobody hears it", "Next line"] { tab.click(label) }
  expect tab.is_focused("The line") and tab.value("The line") == ""
  expect tab.count(css(".standing")) == 14
  tab.type("The line", "Later.")
  expect tab.texts(css(".result")) == ["Ask the writer", "Unfinished"]
  tab.click("Neither: it’s narration")
  tab.click(css(".lines li:first-child .entry"))
  expect tab.value("Speaker") == "Mara"
  tab.click("Change place: {unknown}")
  tab.click("In the panel")
  expect tab.texts(css(".words")) == ["Is anybody still down there?", "Later."]
  expect tab.texts(css(".result")) == ["Thought cloud", "Caption"]
}

test "the queries are copied together, without any for an unfinished line" {
  tab = open_tab("/")
  for label in ["Thought", unknown, "Nobody hears it", "Next line"] { tab.click(label) }
  for label in ["Thought", "In the panel", unknown, "Next line", unknown] { tab.click(label) }
  tab.click("Copy 2 queries as one note")
  expect (tab.copied() else "").lines().filter(line => line.starts_with("Is "))
    == ["Is Mara in the panel or out of it?", "Is it a private thought or sent mind to mind?"]
}

test "a removed line can be brought back, with its answers" {
  tab = open_tab("/")
  for label in ["Neither: it’s narration", "Next line", "Remove line 1"] { tab.click(label) }
  expect tab.count(css(".result")) == 0
  tab.click("Undo")
  expect tab.texts(css(".result")) == ["Caption", "Unfinished"]
}

test "a double click removes one line" {
  tab = open_tab("/")
  for wording in ["Two", "Three"] {
    tab.click("Next line")
    tab.type("The line", wording)
  }

  tab.double_click("Remove line 1")
  expect tab.texts(css(".words")) == ["Two", "Three"]
}

test "moving to the next line gives up a change that was half made" {
  tab = open_tab("/")
  for label in ["Thought", "In the panel", "Change place: In the panel", "Next line"] {
    tab.click(label)
  }

  expect tab.texts(css("#step")) == ["Is it spoken or thought?"]
}

test "a long speech is whole in the note, in the notebook and on the clipboard" {
  speech = List.filled_by(100, count => "No--not {count}...").join(" ")
  tab = open_tab("/")
  for speaker in ["Mara", "Ivo"] {
    tab.click("Next line")
    tab.paste("The line", " {speaker}!\n\n{speech} ")
    for label in ["Thought", unknown, "Nobody hears it", "Copy note"] { tab.click(label) }
    expect tab.has_text(css(".note"), "“ {speaker}!\n\n{speech} ”")
    expect (tab.copied() else "").starts_with("“ {speaker}!\n\n{speech} ”\n")
  }

  tab.reload()
  expect tab.texts(css(".words"))[1..] == ["Mara! {speech}", "Ivo! {speech}"]
  tab.click("Copy 2 queries as one note")
  rest =
    "{speech} ”\n\nBefore I choose a balloon for this:\nIs the speaker in the panel or out of it?"
  expect tab.copied() == "“ Mara!\n\n{rest}\n\n* * *\n\n“ Ivo!\n\n{rest}"
}

test "the notebook shows each speaker, and a heading wherever Where changes" {
  tab = open_tab("/")
  add_script(tab, "IVO: First.\n\n{lighthouse}")
  add_script(tab, "IVO: Nowhere.\nPage 4\nPanel 1\nIVO: Again.")
  expect tab.texts(css(".lines h3, .speaker")).join("|")
    == "IVO|Page 4, panel 1|CAPTION|JONAS|Page 4, panel 2|MARA|Pages 6-7|GUARD 2|"
      + "No page or panel|IVO|Page 4, panel 1|IVO"
  tab.type("Where", "Page 4, panel 1")
  expect tab.texts(css(".lines h3, .speaker"))[8..] == ["Page 4, panel 1", "IVO", "IVO"]
}

test "spaces round a Where start no new heading in the notebook, but a small letter does" {
  tab = open_tab("/")
  add_script(tab, "PAGE TWO\n{script_of(["A", "B", "C"])}")
  open_line(tab, 2)
  for (location, headings) in [
    (" Page 2 ", "Page 2"),
    ("page 2", "Page 2|page 2|Page 2"),
    ("  ", "Page 2|No page or panel|Page 2"),
  ] {
    tab.type("Where", location)
    expect tab.texts(css(".lines h3")).join("|") == headings
  }
}

test "Next unfinished opens Mara's line, whose query and marks outlast a reload" {
  tab = open_tab("/")
  add_script(tab, lighthouse)
  expect tab.texts(css(".counts")) == ["3 named, 0 queried, 1 unfinished"]
  tab.click(css(".lines button", text: "Next unfinished"))
  expect listed(tab) == "Out of the panel*; Faint or whispered*"
  six = tab.texts(css(".standing .name"))
  expect six.join(", ")
    == "Distant voice, Muffled balloon, Radio balloon, Telepathic balloon, Inner-voice box, Caption"
  for label in ["Spoken aloud", unknown] { tab.click(label) }
  tab.reload()
  expect listed(tab) == "Out of the panel*; Faint or whispered*; Spoken aloud; {unknown}"
  expect tab.texts(css(".standing .name")) == six[..3]
  expect tab.texts(css(".counts")) == ["3 named, 1 queried, 0 unfinished"]
  expect tab.is_disabled("Next unfinished")
  tab.click("Copy note")
  expect tab.copied() == """
    Page 4, panel 2, MARA (off, faint):
    “Down here...
    mind the step.”

    Before I choose a balloon for this:
    Is it heard through the open air, through a wall or door, or over a radio or phone?
    """
}

test "Next unfinished wraps round" {
  tab = open_tab("/")
  add_script(tab, "{lighthouse}\n{awkward_script}")
  open_line(tab, 4)
  for speaker in ["ÉLODIE", "MARA", "ÉLODIE"] {
    tab.click(css(".lines button", text: "Next unfinished"))
    expect tab.value("Speaker") == speaker
  }
}

// The last of these 600 lines is queried, and every other even one is unfinished.
fn fill_notebook(tab: BrowserTab) {
  pages = List.filled_by(300, at => "PAGE {at + 1}\nIVO: Hello?\nMARA (thinking): Not {at + 1}.")
  add_script(tab, pages.join("\n"))
  open_line(tab, 600)
  for key in ["c", "c"] { tab.press(key) }
}

test "with 600 lines, the list and the note keep up with her typing" {
  set_time_limit(120s)
  tab = open_tab("/")
  fill_notebook(tab)
  tab.type(css("#wording"), "End")
  expect tab.texts(css(".counts")) == ["300 named, 1 queried, 299 unfinished"]
  expect tab.texts(css(".lines li:nth-child(n+599) :is(h3, .speaker, .words, .result)"))
    == ["Page 300", "IVO", "Hello?", "Speech balloon", "MARA", "End", "Ask the writer"]
  expect tab.has_text(css(".note"), "“End”")
}

fn expect_in_view(tab: BrowserTab, selector: Str, height: Int) {
  box = tab.bounding_box(css(selector))
  expect box.y.round() >= 0.0 and (box.y + box.height).round() <= F64(height)
}

test "with 600 lines, choosing one brings its question or result into view, on a phone too" {
  set_time_limit(120s)
  (width, height) = each((1440, 900), (360, 740), (740, 360))
  tab = open_window(width, height)
  fill_notebook(tab)

  // The first of these is the line that's open already.
  for (number, step) in [(600, ".verdict"), (599, ".verdict"), (400, ".asking"), (2, ".asking")] {
    open_line(tab, number)
    expect_in_view(tab, step, height)
    if height == 900 { expect_in_view(tab, ".slip", height) }
  }

  tab.click(css(".lines button", text: "Next unfinished"))
  expect_in_view(tab, ".asking", height)
  expect tab.value(css("#wording")) == "Not 2." and not tab.overflows_horizontally(css("html"))
  add_script(tab, "IVO: Goodbye.")
  expect_in_view(tab, ".verdict", height)
}

const next_by_result = ".verdict .next"

test "Next unfinished is beside a name or a note, for as long as another line is unfinished" {
  tab = open_tab("/")
  tab.click(short_cut)
  expect tab.count(css(next_by_result)) == 0
  add_script(tab, "MARA (thought): One.\nMARA (off): Two.\nMARA (off): Three.")
  expect tab.count(css(next_by_result)) == 0
  for label in [unknown, short_cut] { tab.click(label) }
  expect tab.texts(css("#step, {next_by_result}")) == ["A query for the writer", "Next unfinished"]
  tab.click(css(next_by_result))
  expect tab.value("The line") == "Two." and tab.is_focused(css("#step"))
  tab.click("Neither: it’s narration")
  expect tab.texts(css("#step, {next_by_result}")) == ["Caption", "Next unfinished"]
  tab.click(css(next_by_result))
  expect tab.value("The line") == "Three."
  tab.click(short_cut)
  expect tab.texts(css("#step, {next_by_result}")) == ["Off-panel balloon"]
}

test "on a phone she can go from line to line without scrolling" {
  set_time_limit(120s)
  (width, height) = each((390, 844), (320, 480), (740, 360))
  tab = open_window(width, height)
  add_script(tab, "{directed_script}\nIVO (angry): Go.\nIVO (angry): Now.")
  steps = [
    ("Off-panel balloon", "In here."),
    ("Whisper", "He sounds scared."),
    ("Thought cloud", "Say something!"),
    ("Speech balloon", "Not yet."),
    ("Inner-voice box", "Go."),
    ("Speech balloon", "Now."),
  ]

  for (name, next_wording) in steps {
    tab.click(short_cut)
    expect tab.texts(css("#step")) == [name]
    for selector in ["#step", next_by_result] { expect_in_view(tab, selector, height) }

    tab.click(css(next_by_result))
    expect tab.value(css("#wording")) == next_wording
    for selector in ["#step", ".short-cut"] { expect_in_view(tab, selector, height) }
  }

  expect not tab.overflows_horizontally(css("html"))
}

test "a double click on The rest is ordinary stays on the line, and one on Next unfinished answers nothing" {
  tab = open_window(390, 844)
  add_script(tab, "IVO (angry): Go.\nIVO (angry): Now.")
  tab.double_click(short_cut)
  expect tab.value("The line") == "Go." and tab.texts(css("#step")) == ["Speech balloon"]
  wait(600ms)
  tab.double_click(css(next_by_result))
  expect tab.value("The line") == "Now." and listed(tab) == ""
}
