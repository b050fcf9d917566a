// These read the drawings back from the page.
import codec
import test_tabs { BoundingBox, BrowserTab, css, open_tab }
import unicode
import ./enclosing { encloses }
import ./geometry { Point, Rect }
import ./field_notes
import ./helpers { paste_line, unknown }
import ./proofreader { InkedRow, as_seen, proofread, read_type }

with test_tabs

fn read_points(tab: BrowserTab, selector: Str, attribute: Str) -> List<Point> {
  text = tab.attribute(css(selector), attribute) else panic("it isn't drawn")
  text.words().list().map(word => {
    (x, y) = word.trim_start_chars(ascii_set("MLQ")).cut(',')
    Point { x: x.to_int() else panic("no x"), y: y?.to_int() else panic("no y") }
  })
}

fn outline(tab: BrowserTab, treatment: Treatment) -> List<Point> {
  read_points(tab, ".as-{treatment.name} .outline", "points")
}

// This looks straight up from the point, where the page's own check looks to the right.
fn winds_round(corners: [Point], point: Point) -> Bool {
  var turns = 0
  for at in 1..corners.size {
    (a, b) = (corners[at - 1], corners[at])
    if (a.x <= point.x) != (b.x <= point.x) and max(a.y, b.y) < point.y {
      turns += (b.x - a.x).sign()
    }
  }

  turns == 1
}

test "every stroke on the plate is inside its outline" {
  tab = open_tab("/")
  tab.type(
    "The line",
    each("?", "ÉWWWWWWWWWWWWWWW\ni\njgjgjgjgjgjgjgjgjgjg", "We go in at dawn, or not at all."),
  )
  for treatment in Treatment.all {
    corners = outline(tab, treatment)
    row_count = tab.count(css(".as-{treatment.name} .hand"))
    expect row_count > 0
    for row in 1..=row_count {
      ink = read_points(tab, ".as-{treatment.name} .hand:nth-child({row})", "d")
      expect not ink.is_empty() and ink.all(point => winds_round(corners, point))
    }
  }
}

test "the strokes are the letters that she typed, in her order and her case" {
  tab = open_tab("/")
  tab.type("The line", "L v\nT")
  for treatment in Treatment.all {
    commands = [1, 2].map(row => {
      path = tab.attribute(css(".as-{treatment.name} .hand:nth-child({row})"), "d") else ""
      path.bytes.filter(byte => byte is 'A'..='Z').utf8_lossy()
    })

    expect commands == ["MLL" + "MQQ", "MLML"]
    ink = read_points(tab, ".as-{treatment.name} .hand:nth-child(1)", "d")
    expect ink[1].y - ink[0].y == 100 and ink[5].y - ink[3].y == 69 and ink[2].x < ink[3].x
    is_italic = ink[0].x - ink[1].x > 15
    expect is_italic == field_notes.field_marks(treatment).contains("italics")
  }
}

test "dashes, tails and bubbles are where the field marks say" {
  tab = open_tab("/")
  dashed = Treatment.all.filter(treatment => {
    tab.attribute(css(".as-{treatment.name} .outline"), "stroke-dasharray") != "none"
  })

  // A balloon is centered on its words, so only a tail reaches much further down than up.
  tailless = Treatment.all.filter(treatment => {
    heights = outline(tab, treatment).map(point => point.y)
    (heights.max() else 0) + (heights.min() else 0) < 80
  })

  expect dashed == [:whisper]
  expect tailless == [:distant, :cloud, :telepathy, :inner_voice, :caption]
  expect tab.count(css(".bubble")) == 3 and tab.count(css(".as-cloud .bubble")) == 3
}

fn reaches_border(tab: BrowserTab, treatment: Treatment) -> Bool {
  view_box = tab.attribute(css(".as-{treatment.name}"), "viewBox") else ""
  [left, _, width, _] =
    view_box.words().list().filter_map(word => word.to_int()) else panic("it has no panel")
  outline(tab, treatment).any(point => point.x == left + width)
}

test "just the off-panel tails run to the border, wherever she says that the speaker is" {
  tab = open_tab("/")
  tab.click("Spoken aloud")
  tab.click(each("In the panel", "Out of the panel", unknown))
  expect Treatment.all.filter(treatment => reaches_border(tab, treatment))
    == [:off_panel, :off_panel_burst, :off_panel_song]

  // The speaker stands on the left.
  for treatment in [Treatment.burst, Treatment.song] {
    expect (outline(tab, treatment).max_by(point => point.y)?.x else 0) < 0
  }
}

test "an off-panel burst or song has the edge, pens and ornaments of one in the panel" {
  (inside, outside) =
    each((Treatment.burst, Treatment.off_panel_burst), (Treatment.song, Treatment.off_panel_song))
  tab = open_with_line("Hey!")
  expect outline(tab, outside).filter(point => point.y < 0)
    == outline(tab, inside).filter(point => point.y < 0)
  expect tab.count(css(".as-{outside.name} .body *")) == tab.count(css(".as-{inside.name} .body *"))
  for (part, name) in [
    (".hand", "d"), (".hand", "stroke-width"), (".body", "stroke-width"),
    (".lettering", "font-weight"),
  ] {
    drawn = tab.attribute(css(".as-{inside.name} {part}"), name) else panic("it isn't drawn")
    expect tab.attribute(css(".as-{outside.name} {part}"), name) == drawn
  }
}

test "words outside the alphabet are set in type, which the browser keeps inside the outline" {
  tab = open_tab("/")
  wording = each("ЩЩЩЩЩЩЩЩЩЩЩЩ", "مرحبا", "👩‍🚀")
  tab.type("The line", wording)
  expect tab.texts(css(".specimen text")) == List<Text>.filled(14, wording)
  words = tab.bounding_box(css(".as-caption text"))
  box = tab.bounding_box(css(".as-caption .outline"))
  expect box.x < words.x and words.x + words.width < box.x + box.width
  expect box.y < words.y and words.y + words.height < box.y + box.height
}

// Counts the places where the top of an outline bends inward.
fn count_dents(corners: [Point]) -> Int {
  top = corners.filter(point => point.y < 0)
  var dents = 0, was_hollow = false
  for at in 4..top.size - 4 {
    (a, b, c) = (top[at - 4], top[at], top[at + 4])
    is_hollow = (b.x - a.x) * (c.y - b.y) - (b.y - a.y) * (c.x - b.x) < -400
    if is_hollow and not was_hollow { dents += 1 }
    was_hollow = is_hollow
  }

  dents
}

test "a cloud has a few scallops, a burst has more spikes, and a radio has many teeth" {
  tab = open_tab("/")
  treatments: List<Treatment> = [:speech, :caption, :cloud, :burst, :radio]
  expect treatments.map(treatment => count_dents(outline(tab, treatment))) == [0, 0, 5, 9, 15]
}

// Each row is a path, followed by any pieces of type.
fn inked_rows(tab: BrowserTab, specimen: Str) -> List<InkedRow> {
  var rows = List<InkedRow>()
  for at in 1..=tab.count(css("{specimen} .lettering > *")) {
    part = css("{specimen} .lettering > :nth-child({at})")
    if tab.attribute(part, "d") is some(path) {
      rows.push(InkedRow { path, pieces: [] })
    } else {
      rows[rows.size - 1].pieces.push(
        read_type(tab.texts(part).join(""), name => tab.attribute(part, name))
      )
    }
  }

  rows
}

fn read_back(tab: BrowserTab, within: Str, treatment: Treatment) -> Text {
  proofread(inked_rows(tab, "{within} .as-{treatment.name}"), slant_of(treatment).lean).join(" ")
}

fn open_with_line(wording: Str) -> BrowserTab {
  tab = open_tab("/")
  paste_line(tab, wording)
  tab
}

const speeches: List<Text> = [
  "No--wait. I said room 69, not 96... it's Zoë's ♪ song ♪ @ last!\nOne\ntwo\nthree\nfour\nfive\nGO.",
  "Нет--подожди. Я сказала 69, а не 96... Это её песня!\nРаз\nдва\nтри\nчетыре\nпять\nGO.",
]

test "every specimen on the plate shows all of a speech, and nothing else" {
  wording = speeches[each(0, 1)]
  tab = open_with_line(wording)
  for treatment in Treatment.all {
    expect read_back(tab, ".plate", treatment) == as_seen(wording)
  }
}

test "œ and æ are lettered by hand, in every treatment" {
  wording = "Mon cœur! ŒIL, Æsir, Cæsar."
  tab = open_with_line(wording)
  expect tab.count(css(".specimen text")) == 0
  for treatment in Treatment.all { expect read_back(tab, ".plate", treatment) == wording }
}

test "every closer look shows all of a speech, and nothing else" {
  set_time_limit(120s)
  wording = speeches[each(0, 1)]
  tab = open_with_line(wording)
  for treatment in Treatment.all {
    tab.click("Look closer: {treatment.title}")
    expect read_back(tab, "dialog", treatment) == as_seen(wording)
    tab.click("Close")
  }
}

test "a very long line is drawn to its end, and leaves nothing behind when it's replaced" {
  wording = List.filled_by(400, count => "{count}.").join(" ")
  tab = open_with_line(wording)
  tab.click("Look closer: Caption")
  expect read_back(tab, "dialog", :caption) == wording
  tab.click("Close")
  expect read_back(tab, ".plate", :caption) == wording
  tab.type("The line", "Oh.")
  expect read_back(tab, ".plate", :caption) == "Oh."
}

test "a vertical tab is a space in type too, where the browser would draw a box" {
  expect open_with_line("да\u{b}нет").has_text(css(".as-caption text"), "да нет")
}

test "the browser shows every row, inside an outline that's inside its panel" {
  tab = open_with_line("One ♪\ntwo\nthree\nfour\nfive\nsix\nseven @")
  tab.click("Look closer: Burst")
  for specimen in Treatment.all.map(treatment => ".plate .as-{treatment.name}")
      + ["dialog .specimen"] {
    frame = tab.bounding_box(css("{specimen} .outline"))
    parts = tab.bounding_boxes(css("{specimen} .lettering > *"))
    expect parts.size == 9 and parts.all(part => is_within(part, frame))
    expect is_within(frame, tab.bounding_box(css(specimen)))
  }
}

// An off-panel tail ends right on the border, so this allows a pixel for rounding.
fn is_within(inner: BoundingBox, outer: BoundingBox) -> Bool {
  slack = 1.0
  outer.x - slack < inner.x
    and inner.x + inner.width < outer.x + outer.width + slack
    and outer.y - slack < inner.y
    and inner.y + inner.height < outer.y + outer.height + slack
}

test "as the page draws them, the pens contrast with the balloon and never touch its outline" {
  tab = open_with_line(each("Wg", "ÉWWWWWWWWWWWWWWj\n".repeat(12)))
  for treatment in Treatment.all {
    body = css(".as-{treatment.name} .body")
    corners = outline(tab, treatment)
    for row in [".hand:first-child", ".hand:last-child"] {
      hand = ".as-{treatment.name} {row}"
      expect (
        brightness(tab.attribute(css(hand), "stroke")) - brightness(tab.attribute(body, "fill"))
      ).abs() > 120
      reach = (stroke_width(tab, css(hand)) + stroke_width(tab, body)) / 2
      expect read_points(tab, hand, "d").all(point => {
        encloses(
          corners,
          Rect { left: point.x, top: point.y, right: point.x, bottom: point.y }.grown(reach),
        )
      })
    }
  }
}

fn stroke_width(tab: BrowserTab, target: Str) -> Int {
  width = tab.attribute(target, "stroke-width")?.to_int() else panic("it has no width")
  expect width > 5
  width
}

// This runs from 0 for black to 255 for white.
fn brightness(color: Text?) -> Int {
  channels = codec.from_hex((color else "").trim_prefix("#")) else panic("it isn't a color")
  channels.sum(channel => Int(channel)) / channels.size
}

// Which way the browser runs each row of type. With `plaintext`, it goes by the row's first letter.
fn row_directions(tab: BrowserTab) -> List<Text> {
  List.filled_by(tab.count(css(".as-caption text")), at => {
    row = css(".as-caption text:nth-of-type({at + 1})")
    if (tab.attribute(row, "style") else "").contains("plaintext") {
      first = tab.texts(row)[0].char_list().first_where(unicode.is_letter)
      if first.map(unicode.script) is some(:hebrew | :arabic) { "rtl" } else { "ltr" }
    } else {
      tab.attribute(row, "direction") else "ltr"
    }
  })
}

test "a Hebrew word at the start of a row doesn't turn an English sentence round" {
  tab = open_with_line("He told me שלום and then went home.")
  expect tab.texts(css(".as-caption text"))[1] == "שלום and then"
  expect row_directions(tab) == ["ltr", "ltr", "ltr"]
}

test "every row runs the way that its sentence does, wherever a foreign word falls" {
  set_time_limit(120s)
  tab = open_tab("/")
  for (native, foreign, direction) in [
    ("word", "שלום", "ltr"), ("слово", "مرحبا", "ltr"), ("שלום", "OK", "rtl"),
    ("مرحبا", "1234567?!", "rtl"),
  ] {
    for at in 1..6 {
      paste_line(tab, "“2 " + "{native} ".repeat(at) + foreign + " {native}".repeat(5 - at))
      directions = row_directions(tab)
      expect directions.size > 1 and directions.all(it => it == direction)
      frame = tab.bounding_box(css(".as-caption .outline"))
      expect tab.bounding_boxes(css(".as-caption text")).all(row => is_within(row, frame))
    }
  }
}

test "each paragraph runs the way that it does in the field where she typed it" {
  expect row_directions(open_with_line("Hello!\nשלום!\n\u{200f}OK!\n\u{200e}שלום!\n123"))
    == ["ltr", "rtl", "rtl", "ltr", "ltr"]
}

test "Arabic figures are left to the browser to put in order, even with no letter beside them" {
  expect open_with_line("٣ ٢ ١").texts(css(".as-caption text")) == ["٣ ٢ ١"]
}
