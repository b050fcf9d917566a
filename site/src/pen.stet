// Writes one row of text, from left to right.
import unicode
import ./alphabet { accent_drawing, barred_i, drawing, turned_cedilla }
import ./geometry { Point, Rect }
import ./text_flow { is_right_to_left }

pub const cap_height = 100
const accent_lift = 30
const letter_gap = 25
const space_width = 40
const cedilla: Char = '\u{327}'

const type_size = 124

// The box for type leaves room for accents above the capitals, and goes as far below them as the
// pen's descenders do.
const type_headroom = 25
const type_descent = 30

// Type's capitals are a little shorter than the pen's. Standing this high up in the box centers
// them on the pen's, and leaves room for their descenders.
const type_baseline_height = 36

// The page can't measure the browser's font, so it takes a character to be about as wide as an
// average one in a sans-serif face: this share of the font's size.
const column_width_percent = 55

// One point of an SVG path, with the command that comes before it, if there is one.
pub data PathPoint { command: Text, to: Point }

// Text that the alphabet lacks. The browser sets it in type, squeezed or stretched to fill its box.
pub data Typeset { text: Text, box: Rect, font_size: Int }

pub fn Typeset.baseline(self) -> Int { @box.bottom - type_baseline_height }

pub data Writing { path: List<PathPoint> = [], typeset: List<Typeset> = [], width: Int = 0 }

// A line that has letters outside the alphabet is all set in type, so that its words don't mix
// two hands, and so that the browser can join them or run them from right to left.
pub fn can_write_by_hand(text: Str) -> Bool {
  if text.chars.any(is_right_to_left) { return false }
  for character in unicode.graphemes(text) {
    if character.char_list().any(unicode.is_letter) and glyph(character) is none { return false }
  }

  true
}

pub fn write_by_hand(text: Str) -> Writing {
  characters = unicode.graphemes(text).filter(character => not is_invisible(character))
  var writing = Writing {}
  for at, character in characters {
    if is_space(character) {
      writing.width += space_width
    } else if is_lone_i(characters, at) {
      writing.add_glyph(parse_path(barred_i))
    } else if glyph(character) is some(path) {
      writing.add_glyph(path)
    } else {
      writing.add_type(character)
    }
  }

  writing
}

pub fn set_in_type(text: Str) -> Writing {
  var writing = Writing {}
  if not text.is_empty() { writing.add_type(text) }
  writing
}

pub fn is_space(character: Str) -> Bool { character.chars.all(part => part.is_space()) }

// Pasted text can hide a soft hyphen or the like in a word. If that took room, it would split it.
pub fn is_invisible(character: Str) -> Bool { character.chars.all(unicode.is_default_ignorable) }

pub fn is_letter_at(characters: [Str], at: Int) -> Bool {
  characters.get(at) is some(character) and character.chars.any(unicode.is_letter)
}

fn is_lone_i(characters: [Str], at: Int) -> Bool {
  characters[at] == "I" and [at - 1, at + 1].all(beside => not is_letter_at(characters, beside))
}

fn Writing.add_glyph(edit self, path: [PathPoint]) {
  left = @width + letter_gap / 2

  // No hand keeps exactly to the baseline.
  bounce = left % 5 - 2
  for point in path {
    @path.push(PathPoint { ..point, to: Point { x: point.to.x + left, y: point.to.y + bounce } })
  }

  @width += right_edge(path) + letter_gap
}

fn Writing.add_type(edit self, text: Str) {
  // Accents can be piled up without limit, so type that has a tall pile is set smaller.
  pile = tallest_pile(text)
  font_size = if pile <= 2 { type_size } else { max(type_size * 3 / (2 * pile), 1) }
  width = max(visible_columns(text), 1) * max(font_size * column_width_percent / 100, 1)
  bottom = cap_height + type_descent
  box = Rect { left: @width, top: -type_headroom, right: @width + width, bottom }
  @typeset.push(Typeset { text, box, font_size })
  @width += width
}

// An invisible character takes no room, but one inside an emoji has to stay, to hold it together.
fn visible_columns(text: Str) -> Int {
  var columns = 0
  for character in unicode.graphemes(text) {
    (_, shown) = unicode.split_prefix_where(character, unicode.is_default_ignorable)
    columns += unicode.display_width(shown)
  }

  columns
}

// The browser goes on piling accents across an invisible character.
fn tallest_pile(text: Str) -> Int {
  var tallest = 0, pile = 0
  for character in text.chars {
    if unicode.is_default_ignorable(character) { continue }
    pile = if unicode.mark_category(character) == :nonspacing_mark { pile + 1 } else { 0 }
    tallest = max(tallest, pile)
  }

  tallest
}

// The strokes of a letter, which may have one accent.
fn glyph(character: Str) -> List<PathPoint>? {
  match unicode.nfd(character).char_list() {
    [letter] => parse_path(try drawing(letter))
    [letter, accent] => accented(letter, accent)
    else => none
  }
}

fn accented(letter: Char, accent: Char) -> List<PathPoint>? {
  replaces_dot = letter == 'i' and accent != cedilla
  var path = parse_path(try drawing(if replaces_dot { 'ı' } else { letter }))
  middle = right_edge(path) / 2
  is_tall = path.any(point => point.to.y < 10)
  is_turned = accent == cedilla and letter is 'g' | 'j'
  for point in parse_path(if is_turned { turned_cedilla } else { try accent_drawing(accent) }) {
    lift = if is_tall and point.to.y < cap_height { accent_lift } else { 0 }
    path.push(PathPoint { ..point, to: Point { x: point.to.x + middle, y: point.to.y - lift } })
  }

  path
}

fn right_edge(path: [PathPoint]) -> Int { path.map(point => point.to.x).max() else 0 }

fn parse_path(path: Str) -> List<PathPoint> {
  path.words().list().map(word => parse_point(word) else panic("the alphabet has a bad point"))
}

fn parse_point(word: Str) -> PathPoint? {
  command = if word[0] is 'A'..='Z' { word.first_bytes(1) } else { "" }
  (x, y) = word.trim_prefix(command).cut(',')
  PathPoint { command, to: Point { x: try x.to_int(), y: try (try y).to_int() } }
}

pub fn path_data(path: [PathPoint]) -> Text {
  path.map(point => "{point.command}{point.to.x},{point.to.y}").join(" ")
}
