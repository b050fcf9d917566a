expect stack("") == []
expect stack("No.") == ["No."]

test "the middle rows are the longest" {
  expect stack("We go in at dawn and we do not stop for any of them, ever.")
    == ["We go in at ", "dawn and we do ", "not stop for any of ", "them, ever."]
}

test "her own breaks and spaces are kept" {
  expect stack("  Wait for it to stop.\n\nNow  go!\n")
    == ["  Wait for it to stop.\n", "\n", "Now  go!\n"]
}

test "a long word stays whole, and only an endless one is split" {
  expect stack("Supercalifragilisticexpialidocious").size == 1
  expect stack("A".repeat(100)).map(row => row.size) == [40, 40, 20]
}

test "no-break spaces hold words together, until the run is as long as the longest word" {
  expect stack("Monsieur\u{a0}Maupassant").size == 1
  expect stack("abcdef\u{a0}".repeat(12)).map(row => row.char_count()) == [42, 42]
}

test "no row starts with a closing mark" {
  expect stack("Pourquoi maintenant ?!?!?!?!") == ["Pourquoi ", "maintenant ?!?!?!?!"]
  expect stack("そこに誰か、いますか？") == ["そこに誰か、", "いますか？"]
}

test "a character is never cut in two" {
  expect stack("👩‍🚀".repeat(30)).all(row => row.replace("👩‍🚀", "").is_empty())
}

test "words that are strung together by dashes are broken between, and not through" {
  expect stack("Wait—no—stop—please—don't—go—in—there—Mara—please")
    == ["Wait—no—", "stop—please—don't—", "go—in—there—", "Mara—please"]
  expect stack("Wait--no--stop--please--don't--go!")
    == ["Wait--no--", "stop--please--", "don't--go!"]
  expect stack("...and then...nothing...nothing at all")
    == ["...and then...", "nothing...", "nothing at all"]
}

test "single hyphens hold words together, until the run is as long as the longest word" {
  expect stack("mother-in-law") == ["mother-in-law"]
  expect stack("Wait-no-stop-please-don't-go-in-there-Mara-please")
    == ["Wait-no-stop-please-don't-go-in-there-Mara-", "please"]
}

// Puts a bar at each place where a row may end.
fn with_bars(paragraph: Str) -> Text {
  var parts = List<Text>(), rest = paragraph
  for word in split_words(paragraph) {
    parts.push(rest[..word.size])
    rest = rest[word.size..]
  }

  parts.join("|")
}

test "a row may end after a pause that's between letters, and not before or in it" {
  pause = each("--", "—", "...", "…")
  for word in [
    "I",
    "don't",
    "e\u{301}te\u{301}",
    "нет",
    "שלום",
    "誰",
    "\u{200b}no\u{ad}",
    "A".repeat(40),
  ] {
    expect with_bars("{word}{pause}{word}{pause}{word}") == "{word}{pause}|{word}{pause}|{word}"
  }
}

test "a pause that opens a line stays with the word after it" {
  opening =
    each("", "  ") + each("--", "—", "...", "…") + each("", " ") + each("A".repeat(40), "誰")
  expect with_bars("{opening} so") == "{opening} |so"
}

test "a mark that isn't a pause between two letters is no place to end a row" {
  for text in [
    "1914--18", "3...2...go", "no--", "no--!", "what?--no", "“...and", "no---wait", "so..what",
    "Paris–Rome",
  ] {
    expect with_bars(text) == text
  }

  expect with_bars("wait --no ...go") == "wait |--no ...go"
}

const whole_words: List<Text> = [
  "Mara",
  "don't",
  "won’t",
  "1,000.50",
  "10:30",
  "нет",
  "반갑습니다",
  "ＳＯＳ１２",
  "Do\u{ad}nau\u{ad}dampf\u{ad}schiff\u{ad}fahrts\u{ad}ge\u{ad}sell\u{ad}schaft",
  "A".repeat(40),
]

const between_words: List<Text> = [
  " ",
  "\u{a0}",
  "—",
  "--",
  "-",
  "...",
  "…",
  "!",
  "?!",
  "/",
  "*",
  "” “",
  ")(",
  " \u{200e}",
  "♪",
  "😀",
]

test "a word of up to 40 letters stays on one row, whatever is between it and the next" {
  for word in whole_words {
    for between in between_words {
      // This moves the 40th character through the word.
      for lead in 1..=10 {
        rows = stack("x".repeat(lead) + "{between}{word}".repeat(12))
        expect rows.sum(row => row.split_text(word).list().size - 1) == 12
      }
    }
  }
}

test "a line without spaces is still broken into rows" {
  for part in whole_words + ["-", "@#$%", "no...", "a'", "1."] {
    expect stack(part.repeat(200)).size > 2
  }
}
