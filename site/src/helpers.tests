// What the tests share for working the page and reading it back.
import test_tabs { BrowserTab, css, open_blank_tab, open_tab, wait }
import ./cue { Cue }
import ./entry { Entry }

// The labels of two buttons.
pub const unknown = "The script doesn’t say"
pub const short_cut = "The rest is ordinary"

pub const slip_fields: List<Text> = ["Where", "Speaker", "Direction", "The line"]

pub fn worded(wording: Str) -> Entry { Entry { cue: Cue { wording } } }

pub fn open_window(width: Int, height: Int) -> BrowserTab {
  tab = open_blank_tab()
  tab.resize(width, height)
  tab.set_reduced_motion(true)
  tab.visit("/")
  tab
}

pub fn open_with_lines(wordings: [Text]) -> BrowserTab {
  tab = open_tab("/")
  for at, wording in wordings {
    if at > 0 { tab.click("Next line") }
    tab.type("The line", wording)
  }

  tab
}

// Empties The line, and pastes into it.
pub fn paste_line(tab: BrowserTab, wording: Str) {
  tab.type("The line", "")
  tab.paste("The line", wording)
}

pub fn preview(tab: BrowserTab, script: Str) {
  tab.click("Paste a script")
  tab.paste("The script", script)
}

pub fn add_script(tab: BrowserTab, script: Str) {
  preview(tab, script)
  tab.click("Add to notebook")
}

pub fn open_line(tab: BrowserTab, number: Int) {
  tab.click(css(".lines li:nth-child({number}) .entry"))
}

// Toasts count from the newest. The wait keeps this from being taken for a double click.
pub fn undo(tab: BrowserTab, toast: Int) {
  wait(600ms)
  tab.click(css(".toast:nth-child({toast}) button", text: "Undo"))
}

pub fn read_slip(tab: BrowserTab) -> List<Text> { slip_fields.map(field => tab.value(field)) }

// The answers as they're listed, with a star after each that's marked.
pub fn listed(tab: BrowserTab) -> Text {
  tab.texts(css(".given, .mark")).join("; ").replace("; from the direction", "*")
}

// Where the short cut says that it leads, if it's offered.
pub fn promised(tab: BrowserTab) -> List<Text> { tab.texts(css(".short-cut .outcome")) }

// Opens each line in turn, and reads its slip and its answers.
pub fn read_notebook(tab: BrowserTab) -> List<Text> {
  List.filled_by(tab.count(css(".entry")), at => {
    open_line(tab, at + 1)
    "{read_slip(tab).join("|")}|{listed(tab)}"
  })
}

// Each of these becomes a line of Ivo's plain speech.
pub fn script_of(wordings: [Text]) -> Text { wordings.map(it => "IVO: {it}").join("\n") }
