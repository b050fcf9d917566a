// These open the saved file with a strict XML reader.
import json
import test_tabs { BrowserTab, becomes_true, css, open_tab }
import ./entry { Entry }
import ./evidence { possible }
import ./helpers { paste_line }
import ./notebook { Notebook }
import ./proofreader { InkedRow, as_seen, proofread, read_type }
import ./query { endings }
import ./specimen { slant_of }
import ./svg_reader { read_svg }

with test_tabs

fn read_back(svg: Str, treatment: Treatment) -> Text {
  tags = read_svg(svg) else panic("the file can't be opened")
  var rows = List<InkedRow>()
  for tag in tags {
    if tag.attributes.get("class") == "hand" {
      rows.push(InkedRow { path: tag.attributes.get("d") else panic("no path"), pieces: [] })
    } else if tag.name == "text" {
      rows[rows.size - 1].pieces.push(read_type(tag.text, name => tag.attributes.get(name)))
    }
  }

  proofread(rows, slant_of(treatment).lean).join(" ")
}

test "a saved file can be opened, whatever was pasted into the line" {
  controls = Text.from_chars(List.filled_by(32, code => Char(u8(code))))
  tab = open_tab("/")
  tab.click("Neither: it’s narration")
  for wording in [
    "first\u{b}second",
    "первый\u{b}второй",
    "a{controls}\u{7f}\u{85}\u{fffe}\u{ffff}\u{10ffff}",
    `я</text><!-- "&nbsp;" &#11; ]]>` + "\u{a0}!",
  ] {
    paste_line(tab, wording)
    tab.click("Save the balloon as SVG")
  }

  expect tab.downloads().size == 4
  for file in tab.downloads() {
    expect read_svg(file.body) is some([root, ..])
      and root.name == "svg"
      and root.attributes.get("xmlns") == "http://www.w3.org/2000/svg"
  }

  expect tab.downloads()[0].text().contains(`aria-label="Caption: first second"`)
  expect tab.downloads()[..2].map(file => read_back(file.text(), :caption))
    == ["first second", as_seen("первый второй")]
}

fn save(tab: BrowserTab) -> Text {
  count = tab.downloads().size
  tab.click("Save the balloon as SVG")

  // After ten downloads in quick succession, the next is held back for a moment.
  expect becomes_true(2s, () => tab.downloads().size == count + 1)
  tab.downloads()[count].text()
}

test "each treatment's file has its own outline, and all of the wording" {
  set_time_limit(120s)
  wording = "No--wait, Zoë: 69 < 96 ♪ @ last!\nOne\ntwo\nthree\nfour\nfive\nGO."
  tab = open_tab("/")
  paste_line(tab, wording)
  for treatment in Treatment.all {
    tab.click("Look closer: {treatment.title}")
    svg = save(tab)
    expect read_back(svg, treatment) == as_seen(wording)
    expect svg.contains(tab.attribute(css("dialog .outline"), "points") else "no outline")
    tab.click("Close")
  }
}

// A file is a copy of what's on the plate, so this covers the drawing too.
test "a treatment's file is the same with no answers as with any that name it" {
  set_time_limit(120s)
  tab = open_tab("/")
  tab.store(:unsent, "notebook", json.encode(Notebook(Entry {})))
  files = Treatment.all.map(treatment => {
    tab.click("Look closer: {treatment.title}")
    svg = save(tab)
    tab.click("Close")
    svg
  })

  for answers in endings([]) {
    [named] = possible(answers) else continue
    tab.store(:unsent, "notebook", json.encode(Notebook(Entry { answers })))
    expect tab.texts(css(".verdict h2")) == [named.title]
    expect save(tab) == files[Int(named)]
  }
}
