// A script's page and panel headings, which say where each balloon comes.
import unicode
import ./spaces { skip_spaces }

// Numbers are kept as digits, so none is too large.
pub type Heading = page(Text) | spread(first: Text, last: Text) | panel(Text)

pub fn Heading.read(line: Str) -> Heading? {
  lowered = line.lower_ascii()
  (word, after_word) = unicode.split_prefix_where(lowered, unicode.is_letter)
  if word is not "page" | "pages" | "panel" { return none }
  (number, rest) = try read_number(skip_spaces(after_word))
  if word == "pages" { return read_spread(number, rest) }
  if not may_follow_number(rest) { return none }
  if word == "page" { :page(number) } else { :panel(number) }
}

fn read_spread(first: Str, after_first: Str) -> Heading? {
  (dash, after_dash) = unicode.split_prefix_where(skip_spaces(after_first), is_dash)
  (last, rest) = try read_number(skip_spaces(after_dash))
  if dash.is_empty() or not may_follow_number(rest) { return none }
  :spread(first, last)
}

fn may_follow_number(rest: Str) -> Bool {
  skip_spaces(rest).first_chars(1).chars.all(it => unicode.category(it).label.starts_with("P"))
}

fn is_dash(character: Char) -> Bool { unicode.category(character) == :dash_punctuation }

const units: List<Text> = ["one", "two", "three", "four", "five", "six", "seven", "eight", "nine"]

const teens: List<Text> = [
  "ten", "eleven", "twelve", "thirteen", "fourteen", "fifteen", "sixteen", "seventeen", "eighteen",
  "nineteen",
]

const tens: List<Text> = [
  "twenty", "thirty", "forty", "fifty", "sixty", "seventy", "eighty", "ninety",
]

// Returns the number that the text starts with, in digits, and the text after it.
fn read_number(text: Str) -> (Text, Str)? {
  (digits, after_digits) = unicode.split_prefix_where(text, it => it.is_digit())
  if not digits.is_empty() { return (digits, after_digits) }

  (word, rest) = unicode.split_prefix_where(text, unicode.is_letter)
  if units.find(word) is some(at) { return ("{at + 1}", rest) }
  if teens.find(word) is some(at) { return ("{at + 10}", rest) }
  round = (try tens.find(word)) * 10 + 20

  (joint, after_joint) =
    unicode.split_prefix_where(rest, it => it is '-' | '\u{2010}' | '\u{2011}' | ' ')
  (unit, after_unit) = unicode.split_prefix_where(after_joint, unicode.is_letter)
  if joint.char_count() == 1 and units.find(unit) is some(at) {
    return ("{round + at + 1}", after_unit)
  }

  ("{round}", rest)
}

// Where the script has got to.
pub data Location { page: Text? = none, panel: Text? = none }

pub fn Location.after(self, heading: Heading) -> Location {
  match heading {
    :page(number) => Location { page: "Page {number}" }
    :spread(first, last) => Location { page: "Pages {first}-{last}" }
    :panel(number) => Location { ..self, panel: number }
  }
}

pub fn Location.name(self) -> Text {
  panel = @panel else return @page else ""
  if @page is some(page) { "{page}, panel {panel}" } else { "Panel {panel}" }
}
