import test_tabs { BrowserTab, css, open_tab, wait }
import ./helpers { add_script, listed, open_line, open_window, preview, read_notebook }
import ./sample_scripts { awkward_script, guards_script, jonas_and_mara_script, lighthouse }

with test_tabs

const plain = "Spoken aloud; In the panel; Through the open air; In an ordinary voice"

const lighthouse_lines: List<Text> = [
  "Page 4, panel 1|CAPTION||Midnight.|Neither: it’s narration",
  "Page 4, panel 1|JONAS||Mara? It's 12:05 (I think): late.|{plain}",
  "Page 4, panel 2|MARA|off, faint|Down here...\nmind the step.|Out of the panel*; Faint or whispered*",
  "Pages 6-7|GUARD 2|Radio, shouting|Get out!|Spoken aloud*; Over a radio or phone*; Shouted*",
]

test "the preview shows what each line was taken for, and closing it changes nothing" {
  tab = open_tab("/")
  before = tab.screen()
  preview(tab, lighthouse)
  expect tab.texts(css(".found")) == ["4 balloons, 4 headings and 4 lines left out"]
  expect tab.texts(css(".heading .text"))
    == ["PAGE FOUR (two panels)", "Panel 1. A dark stair.", "Panel 2", "PAGES 6-7"]
  expect tab.texts(css(".left-out .text")) == [
    "THE LIGHTHOUSE",
    "Note to artist: keep it murky.",
    "3. SFX: KREEEK",
    "Jonas lifts the lamp.",
  ]
  expect tab.texts(css(".taken p")) == [
    "Page 4, panel 1, CAPTION",
    "Midnight.",
    "Page 4, panel 1, JONAS",
    "Mara? It's 12:05 (I think): late.",
    "Page 4, panel 2, MARA (off, faint)",
    "Down here... mind the step.",
    "Pages 6-7, GUARD 2 (Radio, shouting)",
    "Get out!",
  ]

  // This letter would answer the question behind the preview.
  tab.press_in("Close", "a")
  tab.click("Close")
  expect tab.screen() == before and tab.stored(:unsent, "notebook") is none
}

test "the balloons replace the sample, and the first is opened" {
  tab = open_tab("/")
  add_script(tab, lighthouse)
  expect tab.value("The line") == "Midnight." and tab.is_focused(css("#step", text: "Caption"))
  expect tab.texts(css(".result")) == ["Caption", "Speech balloon", "Unfinished", "Radio balloon"]
  expect read_notebook(tab) == lighthouse_lines
}

test "with the box unticked, only plain speech loses its answers" {
  tab = open_tab("/")
  preview(tab, lighthouse)
  tab.click("No direction means plain speech")
  tab.click("Add to notebook")
  expect read_notebook(tab) == lighthouse_lines.map(line => line.replace(plain, ""))
}

test "a second script follows the first, and lines that are alike stay apart" {
  tab = open_tab("/")
  add_script(tab, lighthouse)
  preview(tab, awkward_script)
  expect tab.texts(css(".found")) == ["4 balloons, 2 headings and 2 lines left out"]
  expect tab.texts(css(".left-out .text")) == ["McCOY: Hello.", "MARA:"]
  tab.click("Add to notebook")
  expect tab.attribute(css(".lines li:nth-child(5) .entry"), "aria-current") == "true"
  expect read_notebook(tab)
    == lighthouse_lines + [
      "Panel 3|MARA||No.|{plain}",
      "Panel 3|MARA||No.|{plain}",
      "Panel 3|JONAS||Read it.\nPage one says AT 10:30|{plain}",
      "Page 22|ÉLODIE|cont'd|Oui.|",
    ]

  open_line(tab, 6)
  for label in ["Change delivery: In an ordinary voice", "Shouted"] { tab.click(label) }
  expect tab.texts(css(".result"))[4..]
    == ["Speech balloon", "Burst", "Speech balloon", "Unfinished"]
}

test "plain speech and narration behave as if she had answered" {
  tab = open_tab("/")
  add_script(tab, "MARA: Hello.\nCAP: Later.\nCAPTION (Mara): I knew.\nCAPTAIN: Aye.")
  for label in ["Change voice: Spoken aloud", "Thought"] { tab.click(label) }
  expect listed(tab) == "Thought; In the panel"
  expect tab.texts(css(".result"))[1..] == ["Caption", "Unfinished", "Speech balloon"]
}

test "empty parentheses are no direction, and only the very names CAP, CAPTION and SFX count" {
  (is_ticked, speech) = each((true, "Speech balloon"), (false, "Unfinished"))
  tab = open_tab("/")
  preview(tab, "MARA (): Hello.\nCAP (): Dawn.\nCAPTION (off): Later.\nSFX 2: Bang.")
  if not is_ticked { tab.click(plain_box) }
  tab.click("Add to notebook")
  expect tab.texts(css(".result")) == [speech, "Caption", "Unfinished", speech]
  open_line(tab, 3)
  expect listed(tab) == "Out of the panel*"
}

test "a text with no cue is left out, and the page shows what a cue looks like" {
  tab = open_tab("/")
  preview(tab, "Just some prose.")
  expect tab.texts(css(".found, .left-out .text"))
    == ["0 balloons, 0 headings and 1 line left out", "Just some prose."]
  expect tab.is_visible("No balloons were found.")
  expect tab.texts(css("samp")) == [example_cue] and cues_of(read_script(example_cue)).size == 1
  expect tab.is_disabled("Add to notebook")
}

test "a script keeps what another tab has made of the sample, even if this one didn't hear" {
  tab = open_tab("/")
  preview(tab, "MARA: Hello.")
  saved = `{"entries":[{"cue":{"wording":"Mine"}}]}`
  tab.store(:unsent, "notebook", saved, is_heard: each(true, false))
  tab.click("Add to notebook")
  expect tab.texts(css(".words")) == ["Mine", "Hello."] and tab.value("The line") == "Hello."
}

test "two tabs that each have a script ready add both" {
  (one, other) = (open_tab("/"), open_tab("/"))
  preview(one, "MARA: One")
  preview(other, "MARA: Two")
  for tab in [one, other] { tab.click("Add to notebook") }
  for tab in [one, other] { expect tab.texts(css(".words")) == ["One", "Two"] }
}

test "after a clear, a script can be added, and the clear can still be undone" {
  set_time_limit(120s)
  (width, height) = each((1366, 768), (1280, 720), (1536, 730), (1024, 768), (390, 844), (320, 568))
  tab = open_window(width, height)
  add_script(tab, jonas_and_mara_script)
  tab.click("Clear notebook")
  add_script(tab, guards_script)
  wait(600ms)
  tab.click("Undo")
  expect tab.texts(css(".words")) == ["Mara?", "In here.", "One.", "Two.", "Three."]
}

// Pointing fails if anything else is at that point.
fn expect_uncovered(tab: BrowserTab, target: Str) {
  tab.hover(target)
  box = tab.bounding_box(target)
  for x in [2.0, box.width / 2.0, box.width - 2.0] {
    for y in [2.0, box.height - 2.0] { tab.point_at(target, x, y) }
  }
}

test "no notice covers a dialog's controls, whatever the notices and the window" {
  set_time_limit(120s)
  tab = open_window(1920, 1080)
  tab.set_storage_full(true)
  for _ in 0..6 {
    for label in ["Thought", "Next line", "Clear notebook"] { tab.click(label) }
  }

  (opener, controls) = each(
    ("Paste a script", "Close, No direction means plain speech, Add to notebook"),
    ("Look closer: Burst", "Close, Save the balloon as SVG"),
  )

  tab.press_in(opener, "enter")
  if opener == "Paste a script" { tab.paste("The script", guards_script) }
  for (width, height) in [(320, 568), (320, 1080), (640, 568), (1024, 768), (1920, 568)] {
    tab.resize(width, height)
    for control in controls.split_text(", ") { expect_uncovered(tab, control) }
  }

  tab.press("escape")
  expect tab.count(css(".toast", showing: "The notebook was cleared.")) == 6
  expect tab.is_visible("Your changes couldn't be saved on this device.")
}

test "a double click on Add to notebook doesn't press the Undo that comes back in its place" {
  tab = open_window(1024, 768)
  for label in ["Next line", "Clear notebook"] { tab.click(label) }
  preview(tab, guards_script)
  tab.double_click("Add to notebook")
  expect tab.texts(css(".words")) == ["One.", "Two.", "Three."] and tab.is_visible("Undo")
}

test "characters that she can't see hide no heading or cue" {
  tab = open_tab("/")
  preview(
    tab,
    "PAGE ONE\nMARA: Who's there?\n\u{c}PAGE TWO\n\u{a0}Panel 1\n\u{200b}CAPTION: Dawn.\u{a0}\n"
      + "JONAS: Quoi\u{a0}?",
  )
  expect tab.texts(css(".found")) == ["3 balloons, 3 headings and 0 lines left out"]
  tab.click("Add to notebook")
  expect tab.texts(css(".result")) == ["Speech balloon", "Caption", "Speech balloon"]
  expect read_notebook(tab) == [
    "Page 1|MARA||Who's there?|{plain}",
    "Page 2, panel 1|CAPTION||Dawn.|Neither: it’s narration",
    "Page 2, panel 1|JONAS||Quoi\u{a0}?|{plain}",
  ]
}

test "the line breaks of a PDF or an email are read as ordinary ones" {
  tab = open_tab("/")
  preview(tab, "MARA: One.\u{b}JONAS: Two\u{2028}more.\u{2029}GUARD: Three\n\u{c}and four.")
  expect tab.texts(css(".found")) == ["3 balloons, 0 headings and 0 lines left out"]
  tab.click("Add to notebook")
  expect read_notebook(tab)
    == ["|MARA||One.|{plain}", "|JONAS||Two\nmore.|{plain}", "|GUARD||Three\nand four.|{plain}"]
}

fn close(tab: BrowserTab, way: Str) {
  match way {
    "outside" => {
      tab.point_at(css("dialog"), -5.0, -5.0)
      tab.pointer_down()
      tab.pointer_up()
    }
    "escape" => tab.press("escape")
    else => tab.click("Close")
  }

  expect tab.count(css("dialog")) == 0
}

const plain_box = "No direction means plain speech"

test "however she closes it, the text and the box are kept until the script is added" {
  script = "MARA: Hello.\nJONAS: Hi."
  tab = open_tab("/")
  preview(tab, script)
  tab.click(plain_box)
  for way in ["escape", "Close", "outside"] {
    close(tab, way)
    expect tab.value("The line") == "Is anybody still down there?" and tab.count(css(".entry")) == 0
    tab.click("Paste a script")
    expect tab.value("The script") == script and not tab.is_checked(plain_box)
    expect tab.texts(css(".taken .text")) == ["Hello.", "Hi."]
  }

  tab.click("Add to notebook")
  expect tab.texts(css(".counts")) == ["0 named, 0 queried, 2 unfinished"]
  tab.click("Paste a script")
  expect tab.value("The script") == "" and tab.is_checked(plain_box)
}

test "whatever she does while it's closed, it opens as she left it" {
  set_time_limit(120s)
  (tab, other) = (open_tab("/"), open_tab("/"))
  var script = "", is_ticked = true
  tab.click("Paste a script")
  for way in ["escape", "Close", "outside"] {
    for meanwhile in ["ctrl+z", "Next line", "Clear notebook", "another tab's script"] {
      // This has no cue, and spaces at its ends, and is kept all the same.
      mending = " {way}, {meanwhile} \n"
      tab.paste("The script", mending)
      tab.click(plain_box)
      (script, is_ticked) = (script + mending, not is_ticked)
      close(tab, way)
      match meanwhile {
        "ctrl+z" => tab.press(meanwhile)
        "another tab's script" => add_script(other, "IVO: Mine.")
        else => tab.click(meanwhile)
      }

      wait(600ms)
      tab.click("Paste a script")
      expect tab.value("The script") == script and tab.is_checked(plain_box) == is_ticked
      tab.press("ctrl+end")
    }
  }
}

test "the cues and headings that README.md says to mend are read as it says" {
  (script, reference, wording, outcome) = each(
    ("JONAS (OFF) (CONT'D): Mara?", "JONAS (OFF) (CONT'D)", "Mara?", "Unfinished"),
    ("JONAS [OFF]: Mara?", "JONAS [OFF]", "Mara?", "Speech balloon"),
    ("CAPTION (MARA): Dawn.", "CAPTION (MARA)", "Dawn.", "Unfinished"),
    ("1) CAPTION: Dawn.", "1) CAPTION", "Dawn.", "Speech balloon"),
    ("MARA: (whisper) In here.", "MARA", "(whisper) In here.", "Speech balloon"),
    ("PAGE 8, PANEL 2\nMARA: Hi.", "Page 8, MARA", "Hi.", "Speech balloon"),
  )

  tab = open_tab("/")
  preview(tab, "IVO: First.\n{script}")
  expect tab.texts(css(".taken p"))[2..] == [reference, wording]
  tab.click("Add to notebook")
  open_line(tab, 2)
  expect tab.texts(css(".result"))[1] == outcome and not listed(tab).contains("*")
}
