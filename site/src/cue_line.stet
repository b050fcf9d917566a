// The text line that opens a balloon, such as "4. MARA (off, faint): Down here."
import unicode
import ./spaces { skip_spaces }

// `words` is as much of the wording as is on this line, which may be none of it.
pub data CueLine { speaker: Text, direction: Text, words: Text }

pub fn CueLine.read(line: Str) -> CueLine? {
  // The words are all that follows the cue's colon and the white space after that.
  claim if result is some(it) {
    find_colon(line) is some(colon) and it.words == skip_spaces(line[colon + 1..])
  }

  colon = try find_colon(line)
  (speaker, direction) = cut_direction(without_number(unicode.trim(line[..colon])))
  if not speaker.chars.any(unicode.is_upper) or speaker.chars.any(unicode.is_lower) { return none }
  CueLine { speaker, direction, words: skip_spaces(line[colon + 1..]) }
}

// A colon in parentheses is part of the direction, and one in "10:30" is part of a word.
fn find_colon(line: Str) -> Int? {
  claim if result is some(at) { line.get(at) == ':' }

  var depth = 0
  for at, byte in line.bytes {
    if byte == '(' { depth += 1 }
    if byte == ')' and depth > 0 { depth -= 1 }
    if byte == ':' and depth == 0 and is_at_gap(line[at + 1..]) { return at }
  }

  none
}

fn is_at_gap(rest: Str) -> Bool { rest.first_chars(1).chars.all(it => it.is_space()) }

// The digits in "2ND GUARD" or "3-D MAN" are part of the name.
fn without_number(label: Str) -> Str {
  (digits, rest) = unicode.split_prefix_where(label, it => it.is_digit())
  if digits.is_empty() or not (rest.starts_with(".") or is_at_gap(rest)) { return label }
  skip_spaces(rest.trim_prefix("."))
}

// Returns the speaker, and what's in the parentheses that end the label.
fn cut_direction(label: Str) -> (Str, Str) {
  if not label.ends_with(")") { return (label, "") }
  var depth = 0
  for at in reverse 0..label.size {
    if label[at] == ')' { depth += 1 }
    if label[at] == '(' { depth -= 1 }
    if depth == 0 {
      return (unicode.trim(label[..at]), unicode.trim(label[at + 1..label.size - 1]))
    }
  }

  (label, "")
}
