// These read the drawings back from the page.
import test_tabs { BrowserTab, css, open_tab }
import ./geometry { Point }
import ./field_notes

with test_tabs

fn read_points(tab: BrowserTab, selector: Str, attribute: Str) -> List<Point> {
  text = tab.attribute(css(selector), attribute) else panic("it isn't drawn")
  text.words().list().map(word => {
    (x, y) = word.trim_start_chars(ascii_set("MLQ")).cut(',')
    Point { x: x.to_int() else panic("no x"), y: y?.to_int() else panic("no y") }
  })
}

fn outline(tab: BrowserTab, treatment: Treatment) -> List<Point> {
  read_points(tab, ".as-{treatment.name} .outline", "points")
}

// This looks straight up from the point, where the page's own check looks to the right.
fn winds_round(corners: [Point], point: Point) -> Bool {
  var turns = 0
  for at in 1..corners.size {
    (a, b) = (corners[at - 1], corners[at])
    if (a.x <= point.x) != (b.x <= point.x) and max(a.y, b.y) < point.y {
      turns += (b.x - a.x).sign()
    }
  }

  turns == 1
}

test "every stroke on the plate is inside its outline" {
  tab = open_tab("/")
  tab.type(
    "The line",
    each("?", "ÉWWWWWWWWWWWWWWW\ni\njgjgjgjgjgjgjgjgjgjg", "We go in at dawn, or not at all."),
  )
  for treatment in Treatment.all {
    corners = outline(tab, treatment)
    row_count = tab.count(css(".as-{treatment.name} .hand"))
    expect row_count > 0
    for row in 1..=row_count {
      ink = read_points(tab, ".as-{treatment.name} .hand:nth-child({row})", "d")
      expect not ink.is_empty() and ink.all(point => winds_round(corners, point))
    }
  }
}

test "the strokes are the letters that she typed, in her order and her case" {
  tab = open_tab("/")
  tab.type("The line", "L v\nT")
  for treatment in Treatment.all {
    commands = [1, 2].map(row => {
      path = tab.attribute(css(".as-{treatment.name} .hand:nth-child({row})"), "d") else ""
      path.bytes.filter(byte => byte is 'A'..='Z').utf8_lossy()
    })

    expect commands == ["MLL" + "MQQ", "MLML"]
    ink = read_points(tab, ".as-{treatment.name} .hand:nth-child(1)", "d")
    expect ink[1].y - ink[0].y == 100 and ink[5].y - ink[3].y == 69 and ink[2].x < ink[3].x
    is_italic = ink[0].x - ink[1].x > 15
    expect is_italic == field_notes.field_marks(treatment).contains("italics")
  }
}

test "dashes, tails and bubbles are where the field marks say" {
  tab = open_tab("/")
  dashed = Treatment.all.filter(treatment => {
    tab.attribute(css(".as-{treatment.name} .outline"), "stroke-dasharray") != "none"
  })

  // A balloon is centered on its words, so only a tail reaches much further down than up.
  tailless = Treatment.all.filter(treatment => {
    heights = outline(tab, treatment).map(point => point.y)
    (heights.max() else 0) + (heights.min() else 0) < 80
  })

  expect dashed == [:whisper]
  expect tailless == [:distant, :cloud, :telepathy, :inner_voice, :caption]
  expect tab.count(css(".bubble")) == 3 and tab.count(css(".as-cloud .bubble")) == 3
}

test "a shout's tail swings to the border once the speaker is out of the panel" {
  tab = open_tab("/")
  tab.click("Spoken aloud")
  expect (outline(tab, :burst).max_by(point => point.y)?.x else 0) < 0
  tab.click("Out of the panel")
  expect outline(tab, :burst).max_by(point => point.y)?.x
    == outline(tab, :burst).map(point => point.x).max()
}

test "words outside the alphabet are set in type, which the browser keeps inside the outline" {
  tab = open_tab("/")
  wording = each("ЩЩЩЩЩЩЩЩЩЩЩЩ", "مرحبا", "👩‍🚀")
  tab.type("The line", wording)
  expect tab.texts(css(".specimen text")) == List<Text>.filled(12, wording)
  words = tab.bounding_box(css(".as-caption text"))
  box = tab.bounding_box(css(".as-caption .outline"))
  expect box.x < words.x and words.x + words.width < box.x + box.width
  expect box.y < words.y and words.y + words.height < box.y + box.height
}

// Counts the places where the top of an outline bends inward.
fn count_dents(corners: [Point]) -> Int {
  top = corners.filter(point => point.y < 0)
  var dents = 0, was_hollow = false
  for at in 4..top.size - 4 {
    (a, b, c) = (top[at - 4], top[at], top[at + 4])
    is_hollow = (b.x - a.x) * (c.y - b.y) - (b.y - a.y) * (c.x - b.x) < -400
    if is_hollow and not was_hollow { dents += 1 }
    was_hollow = is_hollow
  }

  dents
}

test "a cloud has a few scallops, a burst has more spikes, and a radio has many teeth" {
  tab = open_tab("/")
  treatments: List<Treatment> = [:speech, :caption, :cloud, :burst, :radio]
  expect treatments.map(treatment => count_dents(outline(tab, treatment))) == [0, 0, 5, 9, 15]
}
