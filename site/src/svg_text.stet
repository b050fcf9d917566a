// An SVG file is XML, which has no way to write some of the characters that can be pasted into a
// line. If it holds just one of them, it can't be opened.

// This is the rule called Char in XML 1.0.
spec fn is_allowed_in_xml(code: Int) -> Bool {
  code is 0x9 | 0xa | 0xd | 0x20..=0xd7ff | 0xe000..=0xfffd | 0x1_0000..=0x10_ffff
}

pub fn fit_for_xml(text: Str) -> Text {
  claim every code in utf8_chars(result) { is_allowed_in_xml(code) }

  // Every other character is kept, in its place.
  claim utf8_chars(result).size == utf8_chars(text).size
  claim every at, code in utf8_chars(text) {
    if is_allowed_in_xml(code) { utf8_chars(result)[at] == code }
  }

  Text.from_chars(text.char_list().map(stand_in))
}

// The pen takes a vertical tab or a form feed as a space, and so does the file.
fn stand_in(character: Char) -> Char {
  match character {
    '\u{b}' | '\u{c}' => ' '
    '\u{0}'..='\u{8}' | '\u{e}'..='\u{1f}' | '\u{fffe}' | '\u{ffff}' => '\u{fffd}'
    else => character
  }
}

expect fit_for_xml("a\u{b}b\u{c}c\u{1b}\u{ffff}\t\n👩‍🚀") == "a b c\u{fffd}\u{fffd}\t\n👩‍🚀"
