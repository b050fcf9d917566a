// These open the saved file with a strict XML reader.
import test_tabs { open_tab }
import xml

with test_tabs

test "a saved file can be opened, whatever was pasted into the line" {
  controls = Text.from_chars(List.filled_by(32, code => Char(u8(code))))
  tab = open_tab("/")
  tab.click("Neither: it’s narration")
  for wording in [
    "first\u{b}second",
    "первый\u{b}второй",
    "a{controls}\u{7f}\u{85}\u{fffe}\u{ffff}\u{10ffff}",
    `я</text><!-- "&nbsp;" &#11; ]]>` + "\u{a0}!",
  ] {
    tab.type("The line", "")
    tab.paste("The line", wording)
    tab.click("Save the balloon as SVG")
  }

  expect tab.downloads().size == 4
  for file in tab.downloads() {
    expect xml.read_all(file.text(), xml.Limits {})[0] is :open(root)
      and (root.uri, root.name) == ("http://www.w3.org/2000/svg", "svg")
  }

  expect tab.downloads()[0].text().contains(`aria-label="Caption: first second"`)
}
