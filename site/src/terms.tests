fn given_by(direction: Str) -> Text { answers_in(direction).map(it => it.label()).join("; ") }

test "each term gives its answers, in any case" {
  for (terms, answers) in [
    ("off,op,off-panel,off panel", "Out of the panel"),
    ("faint", "Faint or whispered"),
    ("whisper,whispering", "Spoken aloud; Faint or whispered"),
    ("shout,shouting,yelling", "Spoken aloud; Shouted"),
    ("singing", "Spoken aloud; Sung"),
    ("through wall,through door", "Spoken aloud; Through a wall or door"),
    ("radio,phone", "Spoken aloud; Over a radio or phone"),
    ("thought,thinking", "Thought"),
    ("telepathic", "Thought; It’s sent mind to mind"),
  ] {
    expect given_by(terms) == answers
    for term in terms.split(',') {
      expect given_by(term) == answers and given_by(" {term.upper_ascii()}\t") == answers
    }
  }
}

test "a part that isn't wholly a term gives nothing" {
  expect given_by(each("", ",", "not shouting, offended", "off faint", "off.", "(off")) == ""
}

test "parts add up in the key's order, and leave open what they disagree on" {
  expect given_by("OP, angry") == "Out of the panel"
  expect given_by("(faint,\u{a0}off)") == "Out of the panel; Faint or whispered"
  expect given_by("whisper, shouting, whisper") == "Spoken aloud"
  expect given_by("thinking, whisper") == "Faint or whispered"
}
