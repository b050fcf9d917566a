import ./alphabet { trace_path }
import ./proofreader { drawn_accents, drawn_characters }

test "each letter is put to the right of the one before" {
  writing = write_by_hand("L T")
  expect path_data(writing.path) == "M14,0 L12,100 L65,97 M130,1 L198,-2 M164,0 L162,98"
  expect writing.width == 53 + 25 + 40 + 68 + 25
}

test "every drawing can be read, and no two characters look the same" {
  var seen = Set<Text>()
  for code in 0..0x2100 {
    path = drawing(Char.of(code) else continue) else continue
    expect path_data(parse_path(path)) == path and not seen.has(path)
    seen.add(path)
  }

  expect seen.size > 26 + 26 + 10
}

test "an accent clears a capital, and a cedilla stays below it" {
  expect write_by_hand("É").path.map(point => point.to.y).min() == -36
  expect write_by_hand("Ç").path.map(point => point.to.y).max() == 129
  expect write_by_hand("e\u{301}") == write_by_hand("é")
}

test "I has crossbars only as a word of its own" {
  expect write_by_hand("I").path.size == 6
  expect write_by_hand("II").path.size == 4
}

test "a symbol that the alphabet lacks is set in type, and never dropped" {
  expect can_write_by_hand("Déjà vu 👩‍🚀 @")
  expect write_by_hand("Déjà vu 👩‍🚀 @").typeset.map(piece => piece.text) == ["👩‍🚀", "@"]
  expect not can_write_by_hand("Hello, мир")
}

test "type shrinks under a tall pile of accents, but not under the two that real words have" {
  expect set_in_type("Vie\u{323}\u{302}t").typeset[0].font_size == 124
  expect set_in_type("Z" + "\u{301}".repeat(6)).typeset[0].font_size == 31
}

test "a pile of accents is just as tall with zero-width spaces in it" {
  expect set_in_type("x" + "\u{308}\u{308}\u{200b}".repeat(3)).typeset[0].font_size == 31
}

test "no invisible character changes the size of type, in a word or in a pile of accents" {
  for code in 0..0xe1000 {
    hidden = Char.of(code) else continue
    if not unicode.is_default_ignorable(hidden) { continue }
    for part in ["я", "\u{308}"] {
      plain = set_in_type("я" + part.repeat(6)).typeset[0]
      laced = set_in_type("я" + "{hidden}{part}".repeat(6)).typeset[0]
      expect (laced.font_size, laced.box) == (plain.font_size, plain.box)
    }
  }
}

// Whether at least half of the accent's path is clear of its letter's ink, in the boldest pen.
fn shows_accent(letter: Char, accent: Char) -> Bool {
  path = write_by_hand("{letter}{accent}").path
  count = (accent_drawing(accent) else panic("it's drawn")).words().list().size
  body = trace_path(path_data(path[..path.size - count]))
  mark = trace_path(path_data(path[path.size - count..]))
  clear = mark.count(point => body.all(it => F64(it.x - point.x).hypot(F64(it.y - point.y)) > 9.5))
  2 * clear >= mark.size
}

test "the cedilla of a Latvian ģ can be seen" { expect shows_accent('g', '\u{327}') }

test "every accent can be seen, on every letter" {
  set_time_limit(120s)
  for letter in drawn_characters.filter(unicode.is_letter) {
    expect drawn_accents
        .filter(accent => not shows_accent(letter, accent))
        .map(accent => "{letter}{accent}")
      == []
  }
}
