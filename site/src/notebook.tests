import ./cue { Cue }
import ./helpers { worded }

test "removing another line leaves the open one open, and removing that opens a neighbor" {
  (open, removed, expected) = each((1, 0, "b"), (1, 2, "b"), (2, 0, "c"), (1, 1, "c"), (2, 2, "b"))
  var notebook = Notebook { entries: [worded("a"), worded("b"), worded("c")], open }
  seen = notebook.entries[removed]
  expect notebook.remove(seen, removed)?.at == removed
  expect notebook.entries[notebook.open] == worded(expected)
}

test "asking twice for a blank line adds one" {
  var notebook = Notebook { entries: [worded("a")] }
  expect notebook.remove(worded("a"), 0) is none
  notebook.turn_to_blank()
  notebook.turn_to_blank()
  expect notebook.entries == [worded("a"), Entry {}] and notebook.open == 1
}

test "of two lines that are alike, the one that was clicked is removed" {
  var notebook = Notebook { entries: [worded("a"), worded("b"), worded("a")] }
  expect notebook.remove(worded("a"), 2)?.at == 2
}

// Each letter is a line, and the one in capitals is open.
fn spelled(letters: Str) -> Notebook {
  Notebook {
    entries: letters.lower_ascii().char_list().map(letter => worded("{letter}")),
    open: letters.bytes.find_where(byte => byte is 'A'..='Z') else panic("none is open"),
  }
}

test "a change goes to the line that she saw, whatever another tab has done since" {
  for (shown, saved, expected) in [
    // The other tab has done nothing, or has only opened or added another line.
    ("aAb", "aAb", "aXb"),
    ("aAb", "Aab", "aXb"),
    ("aAb", "aabA", "aXba"),
    // It has removed a line.
    ("baA", "aA", "aX"),
    ("bAa", "Aa", "Xa"),
    ("baAc", "aaC", "Xac"),
    ("Abc", "Bc", "bcX"),
    // It has put a line back before hers.
    ("Ab", "cAb", "cXb"),
    // It has changed her line.
    ("Ab", "Cb", "cbX"),
    ("Aa", "Ca", "caX"),
    ("Aa", "cA", "caX"),
  ] {
    var notebook = spelled(saved)
    notebook.revise(spelled(shown).sight_open_line(), worded("x"))
    expect notebook == spelled(expected)
  }
}

test "a script replaces a lone blank line or untouched sample" {
  var notebook = Notebook(each(Entry {}, sample))
  notebook.add([worded("a"), worded("b")])
  expect notebook.entries == [worded("a"), worded("b")] and notebook.open == 0
}

test "a script follows anything else, however little work is in it" {
  notebooks: List<List<Entry>> = [
    [Entry { cue: Cue { speaker: "Mara" } }],
    [Entry { answers: [:known(:thought)] }],
    [Entry.directed(sample.cue)],
    [sample, Entry {}],
  ]
  for entries in notebooks {
    var notebook = Notebook { entries }
    notebook.add([worded("a"), worded("b")])
    expect notebook
      == Notebook { entries: entries + [worded("a"), worded("b")], open: entries.size }
  }
}
