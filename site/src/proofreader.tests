// A proofreader for the tests. It reads ink back into text by the shapes of the strokes and the
// gaps between them. It knows the alphabet, but shares no code with the pen.
import unicode
import ./alphabet { accent_drawing, barred_i, drawing, turned_cedilla }
import ./geometry { Point }

pub data InkedRow { path: Text, pieces: List<Mark> }

// A character, or a piece of type, with the room that it takes.
pub data Mark { text: Text, left: Int, right: Int, baseline: Int }

pub data Stroke { command: Text, to: Point }

data Form { text: Text, strokes: List<Stroke>, is_accent: Bool = false }

const illegible = "⟨illegible⟩"

const candidates = List.filled_by(0x2100, code => Char.of(code) else panic("not a character"))
pub const drawn_characters = candidates.filter(character => drawing(character) is not none)
pub const drawn_accents = candidates.filter(character => accent_drawing(character) is not none)

// The longest come first, since a Q begins like an O.
const forms = all_forms().sorted_by(form => -form.strokes.size)

fn all_forms() -> List<Form> {
  var found: List<Form> = [
    Form { text: "I", strokes: read_strokes(barred_i) },
    Form { text: "\u{327}", strokes: read_strokes(turned_cedilla), is_accent: true },
  ]
  for character in candidates {
    text = "{character}"
    if drawing(character) is some(path) { found.push(Form { text, strokes: read_strokes(path) }) }
    if accent_drawing(character) is some(path) {
      found.push(Form { text, strokes: read_strokes(path), is_accent: true })
    }
  }

  found
}

pub fn read_strokes(path: Str) -> List<Stroke> {
  path.words().list().map(word => {
    numbers = word.trim_start_chars(ascii_set("MLQ"))
    (x, y) = numbers.cut(',')
    to = Point { x: x.to_int() else panic("no x"), y: y?.to_int() else panic("no y") }
    Stroke { command: word.first_bytes(word.size - numbers.size), to }
  })
}

// Reads an SVG text element, given a way to look up its attributes.
pub fn read_type(text: Str, attribute: fn(Str) -> Text?) -> Mark {
  left = attribute("x")?.to_int() else panic("no x")
  y = attribute("y")?.to_int() else panic("no y")
  width = attribute("textLength")?.to_int() else panic("no length")
  Mark { text, left, right: left + width, baseline: y }
}

// Ink can't show an invisible character, which kind of space was typed, or whether an accent was
// typed apart from its letter.
pub fn as_seen(text: Str) -> Text {
  visible = unicode.nfd(text).char_list().filter(it => not unicode.is_default_ignorable(it))
  Text.from_chars(visible.map(it => if it.is_space() { ' ' } else { it }))
}

// Reads the rows that have any ink. Each has to be level, and below the one before.
pub fn proofread(rows: [InkedRow], lean: Int) -> List<Text> {
  var texts = List<Text>(), above: Int? = none
  for row in rows {
    marks = (read_marks(read_strokes(row.path), lean) + row.pieces).sorted_by(mark => mark.left)
    first = marks.first() else continue
    var text = "", reached = first.left
    if above is some(baseline) and first.baseline < baseline + 140 { text.add(illegible) }
    for mark in marks {
      gap = mark.left - reached
      if gap < -4 or (mark.baseline - first.baseline).abs() > 10 { text.add(illegible) }
      text.add(" ".repeat(max(gap + 20, 0) / 40) + mark.text)
      reached = mark.right
    }

    texts.push(as_seen(text))
    above = first.baseline
  }

  texts
}

fn read_marks(strokes: [Stroke], lean: Int) -> List<Mark> {
  var marks = List<Mark>(), rest = strokes
  while rest.first() is some(start) {
    form = forms.first_where(form => form.begins(rest, lean))
      else Form { text: illegible, strokes: [Stroke { command: "", to: Point { x: 0, y: 0 } }] }
    corner = form.strokes[0].to
    x = start.to.x - corner.x - (50 - corner.y) * lean / 100
    baseline = start.to.y - corner.y + 100
    if form.is_accent and edit marks.last() is some(letter) and letter.left < x < letter.right {
      // An i gives up its dot to an accent above it.
      if letter.text == "ı" and corner.y < 100 { letter.text = "i" }
      letter.text.add(form.text)
    } else {
      width = form.strokes.map(stroke => stroke.to.x).max() else 0
      marks.push(Mark { text: form.text, left: x - 12, right: x + width + 13, baseline })
    }

    rest = rest[form.strokes.size..]
  }

  marks
}

// Leaning rounds each point, so it may be out by one.
fn Form.begins(self, ink: [Stroke], lean: Int) -> Bool {
  if ink.size < @strokes.size { return false }
  for at, stroke in @strokes {
    down = stroke.to.y - @strokes[0].to.y
    across = stroke.to.x - @strokes[0].to.x - down * lean / 100
    if ink[at].command != stroke.command or ink[at].to.y - ink[0].to.y != down { return false }
    if (ink[at].to.x - ink[0].to.x - across).abs() > 1 { return false }
  }

  true
}

// Whether the rows are the whole wording and nothing else, but for the spaces at their ends.
pub fn spells(rows: [Text], wording: Str) -> Bool {
  seen = as_seen(wording)
  var rest = seen.trim()
  for row in rows {
    rest = (rest.strip_prefix(row.trim()) else return false).trim()
  }

  rest.is_empty()
}

test "the proofreader notices a stray stroke, and letters or rows on top of each other" {
  l = "M2,0 L0,100 L53,97"
  expect proofread([InkedRow { path: "{l} M120,0 L118,100", pieces: [] }], 0) == ["L I"]
  paths: List<Text> = each(["{l} L9,9"], ["{l} {l}"], ["{l}", "{l}"])
  expect proofread(paths.map(path => InkedRow { path, pieces: [] }), 0).join("").contains(illegible)
}

test spells {
  ["No--", "not  yet"], " No--\nnot  yet " => true
  ["No-", "not  yet"], " No--\nnot  yet "  => false
  ["No--", "not yet"], " No--\nnot  yet "  => false
  ["No--"], " No--\nnot  yet "             => false
}
