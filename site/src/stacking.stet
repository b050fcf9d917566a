// Breaks a line into rows as a letterer does: short at the top and bottom, and long in the middle.
import unicode
import ./pen { is_invisible, is_letter_at, is_space, write_by_hand }

// A word is split only if it's longer than this, and no hyphen is ever added.
const longest_word = 40

// Where the letterer has broken the rows herself, one that's up to this wide is left alone.
const widest_own_row = 2000

// A stack of n rows holds about this many units times n², which makes it twice as wide as it's
// tall.
const units_per_square_row = 255.0

const closing_marks = "!?:;,.»)、。，！？」』）"

// A word, with the spaces after it. `size` is in bytes.
data Word { size: Int, width: Int }

pub fn stack(wording: Str) -> List<Text> {
  // Nothing is added, lost, changed or moved, not even a space.
  claim result.flat_map(row => row.bytes) == wording.bytes

  var rows = List<Text>(), rest = wording
  for size in row_sizes(wording) {
    invariant rows.flat_map(row => row.bytes) + rest.bytes == wording.bytes

    row = rest.first_bytes(size)
    rows.push(row)
    rest = rest[row.size..]
  }

  if not rest.is_empty() { rows.push(rest) }
  rows
}

fn row_sizes(wording: Str) -> List<Int> {
  paragraphs = wording.split_inclusive('\n').map(split_words)
  whole_width = max(paragraphs.sum(words => total_width(words)), 1)
  row_width = (F64(whole_width) * units_per_square_row).sqrt()
  paragraphs.flat_map(words => {
    width = total_width(words)
    is_own_row = paragraphs.size > 1 and width <= widest_own_row
    count = if is_own_row { 1 } else { (F64(width) / row_width).round().to_int_clamped(low: 1) }
    share_out(words, count)
  })
}

fn total_width(words: [Word]) -> Int { words.sum(word => word.width) }

// Puts each word in the row where its middle falls, and returns the size of each row.
fn share_out(words: [Word], count: Int) -> List<Int> {
  ends = row_ends(count, total_width(words))
  var sizes = List.filled(count, 0), written = 0
  for word in words {
    middle = F64(written + word.width / 2)
    sizes[ends.find_where(end => middle <= end) else (count - 1)] += word.size
    written += word.width
  }

  sizes.filter(size => size > 0)
}

// How much of the text would be written by the end of each row, if the rows filled an oval exactly.
fn row_ends(count: Int, width: Int) -> List<F64> {
  chords = List.filled_by(count, row => {
    from_middle = F64(2 * row + 1 - count) / F64(count)
    (1.0 - from_middle * from_middle).sqrt()
  })

  List.filled_by(count, row => F64(width) * chords[..row + 1].sum() / chords.sum())
}

fn split_words(paragraph: Str) -> List<Word> {
  may_start_row = places_to_break(unicode.graphemes(paragraph).filter(it => not is_invisible(it)))
  var words: List<Text> = [""], waiting = "", at = 0
  for character in unicode.graphemes(paragraph) {
    // An invisible character goes with the next one that shows.
    waiting.add(character)
    if is_invisible(character) { continue }
    if may_start_row[at] { words.push("") }
    words[words.size - 1].add(replace(edit waiting, ""))
    at += 1
  }

  words[words.size - 1].add(waiting)
  words.map(word => Word { size: word.size, width: write_by_hand(word).width })
}

// Whether a row may start at each of these characters.
fn places_to_break(characters: [Str]) -> List<Bool> {
  opening = opening_size(characters)

  // A run starts at the last place to break. A stretch is one word, or all that's between two.
  var places = List<Bool>(), run_start = 0, stretch_start = 0
  for at in 0..characters.size {
    if at > 0 and is_in_word(characters, at) != is_in_word(characters, at - 1) {
      stretch_start = at
    }

    places.push(at > opening and can_break(characters, at, at - run_start, at - stretch_start))
    if places[at] { (run_start, stretch_start) = (at, at) }
  }

  places
}

fn can_break(characters: [Str], at: Int, run_length: Int, stretch_length: Int) -> Bool {
  (before, after) = (characters[at - 1], characters[at])
  if is_space(after) or closing_marks.contains(after) { return false }

  // A pause between two letters stays whole, with the word before it, and a row may end there.
  for start in max(at - longest_pause, 0)..=at {
    end = pause_end(characters, start) else continue
    if at <= end and is_letter_at(characters, start - 1) and is_letter_at(characters, end) {
      return at == end
    }
  }

  // Even a no-break space or a dash is a better place to break than the middle of a word.
  if run_length >= longest_word {
    if is_space(before) { return true }
    starts_word = stretch_length == 0 and is_in_word(characters, at)
    if starts_word and not characters[at - longest_word..at].any(is_space) { return true }
  }

  before == " " or needs_no_space(before) or stretch_length >= longest_word
}

const longest_pause = 3

// A pause is a dash or an ellipsis. This is none unless one starts here.
fn pause_end(characters: [Str], start: Int) -> Int? {
  match characters[start..] {
    ["—" | "…", ..] => start + 1
    ["-", "-", ..] => start + 2
    [".", ".", ".", ..] => start + 3
    else => none
  }
}

// A pause that opens a paragraph, with any spaces round it, stays with the word after it.
fn opening_size(characters: [Str]) -> Int {
  start = characters.find_where(it => not is_space(it)) else return 0
  var end = pause_end(characters, start) else return 0
  while end < characters.size and is_space(characters[end]) { end += 1 }

  end
}

// The marks inside "don't" and "1,000" are part of the word.
fn is_in_word(characters: [Str], at: Int) -> Bool {
  match characters[at] {
    "'" | "’" => is_between(characters, at, unicode.is_word_char)
    "." | "," | ":" => is_between(characters, at, unicode.is_digit)
    else => characters[at].chars.any(it => unicode.is_letter(it) or unicode.is_digit(it))
  }
}

fn is_between(characters: [Str], at: Int, is_kind: fn(Char) -> Bool) -> Bool {
  0 < at < characters.size - 1
    and characters[at - 1].chars.any(is_kind)
    and characters[at + 1].chars.any(is_kind)
}

// Chinese and Japanese have no spaces, and may break after any of their wide characters. Korean and
// full-width letters and digits are just as wide, but make up words.
fn needs_no_space(character: Str) -> Bool {
  unicode.display_width(character) == 2
    and not character.chars.any(
      it => unicode.is_digit(it) or unicode.script(it) is :hangul | :latin
    )
}
