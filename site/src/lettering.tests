// These read the ink of each row, and never look at the text that the row says it holds.
import ./pen { path_data }
import ./proofreader { InkedRow, Mark, as_seen, drawn_accents, drawn_characters, proofread, spells }

fn read_back(wording: Str, slant: Slant) -> List<Text> {
  rows = letter(wording, slant).map(row => {
    pieces = row.typeset.map(piece => {
      Mark {
        text: piece.text,
        left: piece.box.left,
        right: piece.box.right,
        baseline: piece.box.bottom - 30,
      }
    })

    InkedRow { path: path_data(row.path), pieces }
  })

  proofread(rows, slant.lean)
}

test "nothing that an editor would tidy is tidied" {
  wording = each(
    "So... . . . ?!!",
    `"it's" ''so''`,
    "i  said ,teh teh",
    "*big* _news_ :-)",
    "<b>1/2</b> &amp; (c)",
  )

  expect read_back(wording, each(:upright, :italic)).join(" ") == wording
}

test "no dash is tidied either, though a row may end after one" {
  expect read_back("No--wait---no", each(:upright, :italic)) == ["No--", "wait---no"]
}

test "every character of the alphabet reads back beside every other" {
  for first in drawn_characters {
    pairs = drawn_characters.map(second => "{first}{second}")
    for slant in Slant.all { expect read_back(pairs.join("\n"), slant) == pairs }
  }
}

test "any line of the alphabet and a few symbols reads back" (picks: List<u8>, slant: Slant) {
  stock = " -.\n@♪".char_list() + drawn_characters + " ".repeat(20).char_list()
  wording = Text.from_chars(picks.map(pick => stock[Int(pick) % stock.size])).repeat(3)
  expect spells(read_back(wording, slant), wording)
}

test "any text at all reads back" (wording: Text, slant: Slant) {
  expect spells(read_back(wording, slant), wording)
}

test "a speech of 5,000 characters reads back to its last word" {
  word = each("déjà", "снова")
  wording = List.filled_by(600, count => "{word} {count}").join(" ")
  expect read_back(wording, :italic).join(" ") == as_seen(wording)
}

test "an invisible character doesn't split a word in two" {
  hidden = each("\u{ad}", "\u{200b}", "\u{200e}", "\u{2060}", "\u{feff}")
  expect read_back("no{hidden}where", :upright) == ["nowhere"]
  expect read_back(hidden, :upright) == []
}

test "every letter reads back with every accent" {
  for base in drawn_characters.filter(it => it is 'a'..='z' | 'A'..='Z') {
    words = drawn_accents.map(accent => "n{base}{accent}n")
    for slant in Slant.all { expect read_back(words.join("\n"), slant) == words }
  }
}

test "a short word is never split between rows, whatever kind of space is beside it" {
  space = each(" ", "\t", "\u{b}", "\u{a0}", "\u{2009}", "\u{2028}", " ...")
  wording =
    "We go in at dawn and nobody stops for anything whatsoever until then".replace(" ", space)
  expect read_back(wording, :upright).join(" ") == as_seen(wording)
}
