// The history that Ctrl+Z goes back through is the browser's own.
import test_tabs { BrowserTab, css, open_tab }
import ./pasting { add_script, first_script, open_line }

with test_tabs

const fields: List<Text> = ["Where", "Speaker", "Direction", "The line"]
const maras: List<Text> = ["Page 2", "MARA", "whisper", "In here."]

fn read_slip(tab: BrowserTab) -> List<Text> { fields.map(field => tab.value(field)) }

fn empty(tab: BrowserTab, field: Str) {
  tab.click(field)
  for key in ["ctrl+a", "backspace"] { tab.press(key) }
  expect tab.value(field) == ""
}

test "Ctrl+Z brings back what she deleted, but not into another line" {
  field = each("Where", "Speaker", "Direction", "The line")
  tab = open_tab("/")
  add_script(tab, first_script)
  before = read_slip(tab)
  empty(tab, field)
  tab.press("ctrl+z")
  expect read_slip(tab) == before
  empty(tab, field)
  open_line(tab, 2)
  for key in ["ctrl+z", "ctrl+z", "ctrl+shift+z", "ctrl+shift+z"] {
    tab.press(key)
    expect read_slip(tab) == maras
  }

  tab.reload()
  expect read_slip(tab) == maras
}

test "Ctrl+Z doesn't put a removed line's words into the next" {
  tab = open_tab("/")
  add_script(tab, first_script)
  empty(tab, "The line")
  tab.click("Remove line 1")
  tab.press("ctrl+z")
  expect read_slip(tab) == maras
}
