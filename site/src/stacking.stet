// Breaks a line into rows as a letterer does: short at the top and bottom, and long in the middle.
import unicode
import ./pen { is_space, write_by_hand }

// A word is split only if it's longer than this, and no hyphen is ever added.
const longest_word = 40

// Where the letterer has broken the rows herself, one that's up to this wide is left alone.
const widest_own_row = 2000

// A stack of n rows holds about this many units times n², which makes it twice as wide as it's
// tall.
const units_per_square_row = 255.0

const closing_marks = "!?:;,.»)、。，！？」』）"

// A word, with the spaces after it. `size` is in bytes.
data Word { size: Int, width: Int }

pub fn stack(wording: Str) -> List<Text> {
  // Nothing is added, lost, changed or moved, not even a space.
  claim result.flat_map(row => row.bytes) == wording.bytes

  var rows = List<Text>(), rest = wording
  for size in row_sizes(wording) {
    invariant rows.flat_map(row => row.bytes) + rest.bytes == wording.bytes

    row = rest.first_bytes(size)
    rows.push(row)
    rest = rest[row.size..]
  }

  if not rest.is_empty() { rows.push(rest) }
  rows
}

fn row_sizes(wording: Str) -> List<Int> {
  paragraphs = wording.split_inclusive('\n').map(split_words)
  whole_width = max(paragraphs.sum(words => total_width(words)), 1)
  row_width = (F64(whole_width) * units_per_square_row).sqrt()
  paragraphs.flat_map(words => {
    width = total_width(words)
    is_own_row = paragraphs.size > 1 and width <= widest_own_row
    count = if is_own_row { 1 } else { (F64(width) / row_width).round().to_int_clamped(low: 1) }
    share_out(words, count)
  })
}

fn total_width(words: [Word]) -> Int { words.sum(word => word.width) }

// Puts each word in the row where its middle falls, and returns the size of each row.
fn share_out(words: [Word], count: Int) -> List<Int> {
  ends = row_ends(count, total_width(words))
  var sizes = List.filled(count, 0), written = 0
  for word in words {
    middle = F64(written + word.width / 2)
    sizes[ends.find_where(end => middle <= end) else (count - 1)] += word.size
    written += word.width
  }

  sizes.filter(size => size > 0)
}

// How much of the text would be written by the end of each row, if the rows filled an oval exactly.
fn row_ends(count: Int, width: Int) -> List<F64> {
  chords = List.filled_by(count, row => {
    from_middle = F64(2 * row + 1 - count) / F64(count)
    (1.0 - from_middle * from_middle).sqrt()
  })

  List.filled_by(count, row => F64(width) * chords[..row + 1].sum() / chords.sum())
}

fn split_words(paragraph: Str) -> List<Word> {
  var words = List<Text>(), run_length = 0, word_length = 0, previous: Str = ""
  for character in unicode.graphemes(paragraph) {
    if words.is_empty() or can_break(previous, character, run_length, word_length) {
      words.push("")
      run_length = 0
      word_length = 0
    }

    words[words.size - 1].add(character)
    run_length += 1
    word_length = if is_space(character) { 0 } else { word_length + 1 }
    previous = character
  }

  words.map(word => Word { size: word.size, width: write_by_hand(word).width })
}

// `run_length` counts from the last place to break, and `word_length` from that or the last space.
fn can_break(before: Str, after: Str, run_length: Int, word_length: Int) -> Bool {
  if is_space(after) or closing_marks.contains(after) { return false }

  // Even a no-break space is a better place to break than the middle of a word.
  if run_length >= longest_word and is_space(before) { return true }

  // Chinese and Japanese have no spaces, and may break after any of their wide characters.
  before == " " or unicode.display_width(before) == 2 or word_length >= longest_word
}
