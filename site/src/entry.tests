test "saved answers that are jumbled or at odds are put right" {
  entry = Entry { answers: [:known(:radio), :known(:narrated), :known(:spoken)] }
  expect entry.key().answers == [:known(:narrated)] and entry.outcome() == :named(:caption)
}

test "outcomes that are shared are each line's own" (entries: List<Entry>) {
  twice = entries + entries.reversed()
  own = twice.map(entry => entry.outcome())
  expect outcomes_of(twice) == own and outcomes_of(twice.map(entry => entry.without_cue())) == own
}

test "a saved mark for an answer that isn't listed doesn't pass to a new one" {
  entry = Entry { answers: [:known(:thought)], marked: [:known(:thought), :known(:in_panel)] }
  expect entry.with_key(entry.key().with_ordinary_rest()).marked == [:known(:thought)]
}
