// Which way text runs. The browser orders the words in a row, once it has been told this.
import unicode

// These are SVG's names for them.
pub type TextFlow = ltr | rtl

const left_to_right_mark: Char = '\u{200e}'
const right_to_left_marks = "\u{200f}\u{61c}؟؛"

// As in a text field, a paragraph goes by its first letter or direction mark.
pub fn TextFlow.of_paragraph(paragraph: Str) -> TextFlow {
  for character in paragraph.chars {
    if character == left_to_right_mark { return :ltr }
    if right_to_left_marks.chars.any(mark => mark == character) { return :rtl }
    if unicode.is_letter(character) {
      return if is_right_to_left(character) { :rtl } else { :ltr }
    }
  }

  :ltr
}

// Unicode sets these blocks aside for Hebrew, Arabic and the other scripts that run from the right.
pub fn is_right_to_left(character: Char) -> Bool {
  character is '\u{590}'..='\u{8ff}' | '\u{fb1d}'..='\u{fdff}' | '\u{fe70}'..='\u{fefe}'
    | '\u{10800}'..='\u{10fff}' | '\u{1e800}'..='\u{1efff}'
}
