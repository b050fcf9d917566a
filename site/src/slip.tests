// The history that Ctrl+Z goes back through is the browser's own.
import test_tabs { BrowserTab, css, open_tab, wait }
import ./helpers { add_script, open_line, read_slip, slip_fields }
import ./sample_scripts { jonas_and_mara_script }

with test_tabs

const maras: List<Text> = ["Page 2", "MARA", "whisper", "In here."]

fn empty(tab: BrowserTab, field: Str) {
  tab.click(field)
  for key in ["ctrl+a", "backspace"] { tab.press(key) }
  expect tab.value(field) == ""
}

test "Ctrl+Z brings back what she deleted, but not into another line" {
  set_time_limit(120s)
  field = each("Where", "Speaker", "Direction", "The line")
  tab = open_tab("/")
  add_script(tab, jonas_and_mara_script)
  before = read_slip(tab)
  empty(tab, field)
  tab.press("ctrl+z")
  expect read_slip(tab) == before
  empty(tab, field)
  open_line(tab, 2)
  for key in ["ctrl+z", "ctrl+z", "ctrl+shift+z", "ctrl+shift+z"] {
    tab.press(key)
    expect read_slip(tab) == maras
  }

  tab.reload()
  expect read_slip(tab) == maras
}

test "Ctrl+Z doesn't put a removed line's words into the next" {
  tab = open_tab("/")
  add_script(tab, jonas_and_mara_script)
  empty(tab, "The line")
  tab.click("Remove line 1")
  tab.press("ctrl+z")
  expect read_slip(tab) == maras
}

// The second of three lines is open. All are alike, so nothing on the slip tells them apart.
fn open_triplets() -> BrowserTab {
  tab = open_tab("/")
  add_script(tab, "PAGE ONE" + "\nIVO (off): No.".repeat(3))
  open_line(tab, 2)
  tab
}

// This leaves every field blank, with something to undo and something to redo.
fn make_history(tab: BrowserTab) {
  for field in slip_fields {
    tab.press_in(field, "x")
    empty(tab, field)
  }

  for key in ["y", "ctrl+z"] { tab.press(key) }
}

fn take_steps(tab: BrowserTab, steps: Str) {
  for step in steps.split_text(", ") {
    match step {
      "type" => make_history(tab)
      "add a script" => add_script(tab, "IVO (off): No.")
      "open line 1" => open_line(tab, 1)
      "open line 2" => open_line(tab, 2)
      else => tab.click(step)
    }

    wait(600ms)
  }
}

test "however another line comes to be open, undoing and redoing typing leave every line alone" {
  set_time_limit(120s)
  (here, elsewhere) = each(
    ("type, open line 1", ""),
    ("type, Next line", ""),
    ("type, Next unfinished", ""),
    ("type, Remove line 2", ""),
    ("type, Clear notebook", ""),
    ("type, add a script", ""),
    ("Clear notebook, type, add a script", ""),
    ("Clear notebook, type, Undo", ""),
    ("Next line, Next unfinished, Start again, type, Next line", ""),
    ("type", "open line 1"),
    ("type", "Remove line 2"),
    ("type", "Clear notebook"),
    ("Clear notebook, type", "add a script"),
  )

  tab = open_triplets()
  take_steps(tab, here)
  if elsewhere != "" { take_steps(open_tab("/"), elsewhere) }
  before = (read_slip(tab), tab.stored(:unsent, "notebook"))
  for key in ["ctrl+shift+z"] + List.filled(5, "ctrl+z") + List.filled(2, "ctrl+shift+z") {
    tab.press(key)
    expect (read_slip(tab), tab.stored(:unsent, "notebook")) == before
  }
}

test "whatever else changes while she stays on a line, her typing can be undone and redone" {
  set_time_limit(120s)
  (here, elsewhere) = each(
    ("Thought, Use the direction, open line 2", ""),
    ("Remove line 1", ""),
    ("Remove line 1, Undo", ""),
    ("Paste a script, Close", ""),
    ("Thought", "Remove line 1"),
  )

  tab = open_triplets()
  empty(tab, "The line")
  take_steps(tab, here)
  if elsewhere != "" { take_steps(open_tab("/"), elsewhere) }
  tab.press_in("The line", "ctrl+z")
  expect tab.texts(css(".words")).all(words => words == "No.")
  tab.press("ctrl+shift+z")
  expect tab.texts(css("[aria-current=true] .words")) == ["(no words yet)"]
}

test "she can type on in the same field when another tab opens another line" {
  set_time_limit(120s)
  field = each("Where", "Speaker", "Direction", "The line")
  (tab, other) = (open_triplets(), open_tab("/"))
  empty(tab, field)
  other.click("Next line")
  wait(3s)
  for key in ["a", "b"] { tab.press(key) }
  expect tab.value(field) == "ab" and tab.count(css(".given")) == 0
}

test "she can type on in the same field when Undo brings back a cleared notebook" {
  tab = open_triplets()
  tab.click("Clear notebook")
  make_history(tab)
  for key in ["f8", "enter", "a"] { tab.press(key) }
  expect tab.value("The line") == "No.a"
}

test "she can type on, and undo that, when her line is kept beside another tab's version of it" {
  tab = open_tab("/")
  tab.type("The line", "One")
  tab.press("home")
  saved = tab.stored(:unsent, "notebook") else panic("it wasn't saved")
  tab.store(:unsent, "notebook", saved.replace("One", "Two"), is_heard: false)
  for key in ["a", "b"] { tab.press(key) }
  expect tab.texts(css(".words")) == ["Two", "abOne"]
  for _ in 0..2 { tab.press("ctrl+z") }
  expect tab.texts(css(".words")) == ["Two", "One"]
  empty(tab, "The line")
  open_line(tab, 1)
  tab.press("ctrl+z")
  expect tab.texts(css(".words")) == ["Two", "(no words yet)"]
}
