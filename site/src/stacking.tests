expect stack("") == []
expect stack("No.") == ["No."]

test "the middle rows are the longest" {
  expect stack("We go in at dawn and we do not stop for any of them, ever.")
    == ["We go in at ", "dawn and we do ", "not stop for any of ", "them, ever."]
}

test "her own breaks and spaces are kept" {
  expect stack("  Wait for it to stop.\n\nNow  go!\n")
    == ["  Wait for it to stop.\n", "\n", "Now  go!\n"]
}

test "a long word stays whole, and only an endless one is split" {
  expect stack("Supercalifragilisticexpialidocious").size == 1
  expect stack("A".repeat(100)).map(row => row.size) == [40, 40, 20]
}

test "no-break spaces hold words together, until the run is as long as the longest word" {
  expect stack("Monsieur\u{a0}Maupassant").size == 1
  expect stack("abcdef\u{a0}".repeat(12)).map(row => row.char_count()) == [42, 42]
}

test "no row starts with a closing mark" {
  expect stack("Pourquoi maintenant ?!?!?!?!") == ["Pourquoi ", "maintenant ?!?!?!?!"]
  expect stack("そこに誰か、いますか？") == ["そこに誰か、", "いますか？"]
}

test "a character is never cut in two" {
  expect stack("👩‍🚀".repeat(30)).all(row => row.replace("👩‍🚀", "").is_empty())
}

test "words that are strung together by dashes are broken between, and not through" {
  expect stack("Wait—no—stop—please—don't—go—in—there—Mara—please")
    == ["Wait—no—stop—please—don't—go—in—there—Mara—", "please"]
}
