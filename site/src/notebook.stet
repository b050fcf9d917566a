// The lines that she has looked up, which are kept because a writer can take days to reply.
import json { Json }
import ./cue { Cue }
import ./evidence { Answer, fits, is_possible, keeps_what_was_meant, possible }
import ./house_style { Treatment, treatment_for }
import ./key { Key, next_question, rebuilds_as_it_was }
import ./places { Gap, Places }
import ./query { draft_note }
import ./script { Question, Scene }
import ./terms { answers_in }

// `pinned` has the questions that the direction answered, and `marked` has those of its answers
// that she hasn't changed since.
pub data Entry is Json {
  cue: Cue = Cue {},
  answers: List<Answer> = [],
  pinned: List<Question> = [],
  marked: List<Answer> = [],
}

// The line that a first visit shows.
pub const sample = Entry {
  cue: Cue {
    wording: "Is anybody still down there?",
    speaker: "Mara",
    direction: "off, faint",
    location: "Page 4, panel 2",
  },
}

const plain_speech: List<Answer> = [
  :known(:spoken), :known(:in_panel), :known(:air), :known(:ordinary),
]

pub type Outcome = unfinished | named(Treatment) | queried(note: Text)

// Saved answers are put through the key again, so even ones that were edited by hand make sense.
pub fn Entry.key(self) -> Key { Key.afresh(@answers, pinned: @pinned) }

// The line, started afresh with the answers that its direction gives.
pub fn Entry.directed(cue: Cue) -> Entry {
  claim result.cue == cue

  // All of them count at once, and nothing else does.
  claim if answers_in(cue.direction) returns given and result.key() returns key {
    every answer: Answer { key.answers.has(answer) == given.has(answer) }
  }

  answers = answers_in(cue.direction)
  Entry { cue, answers, pinned: answers.map(answer => answer.question()), marked: answers }
}

pub fn Entry.pasted(cue: Cue, is_plain_by_default: Bool) -> Entry {
  claim result.cue == cue

  if not cue.direction.is_empty() { return Entry.directed(cue) }
  if cue.speaker is "CAP" | "CAPTION" { return Entry { cue, answers: [:known(:narrated)] } }
  if is_plain_by_default { Entry { cue, answers: plain_speech } } else { Entry { cue } }
}

pub fn Entry.with_key(self, key: Key) -> Entry {
  // The line reads back with just the key that was shown beforehand.
  claim result.cue == @cue
  claim if result.key() returns read_back { read_back == key }

  // An answer that stays keeps its mark, and a new one has none.
  claim if @key() returns before {
    every answer in key.answers {
      result.marked.has(answer) == (before.answers.has(answer) and @marked.has(answer))
    }
  }

  proof rebuilds_as_it_was(key)
  listed = @key().answers
  marked = @marked.filter(answer => listed.has(answer) and key.answers.has(answer))
  Entry { cue: @cue, answers: key.answers, pinned: key.pinned, marked }
}

pub fn Entry.outcome(self) -> Outcome {
  // A balloon is named only if it's right for everything that the writer could have meant.
  claim if result is :named(treatment) {
    every meant: Scene {
      if fits(meant, @answers) { treatment_for(meant) == treatment }
    }
  }

  // Once the questions are over there's a name or a note, and no note if a name would do.
  claim if Key.afresh(@answers, pinned: @pinned) returns key {
    (result is :unfinished) == (next_question(key.answers) is not none)
      and if result is :queried(_) { possible(key.answers).size != 1 }
  }

  claim if result is :queried(note) and @cue.has_words() { note.contains("“{@cue.wording}”") }

  answers = @key().answers
  prove every meant: Scene {
    if fits(meant, @answers) { is_possible(treatment_for(meant), answers) }
  } by {
    keeps_what_was_meant(answers, meant)
  }

  if next_question(answers) is not none { return :unfinished }
  if possible(answers) is [only] { return :named(only) }
  :queried(draft_note(@cue, answers) else panic("some question tells any two treatments apart"))
}

// Each entry's outcome, which is worked out just once for all those that are alike.
pub fn outcomes_of(entries: [Entry]) -> List<Outcome> {
  var known = Map<Entry, Outcome>()
  entries.map(entry => {
    if not known.has(entry) { known[entry] = entry.outcome() }
    known[entry]
  })
}

// `open` is the position of the entry that's on the desk. Another tab may have changed the notebook
// since this one drew it, so a change to a line says what she had `seen` there.
pub type Notebook {
  pub readonly entries: List<Entry>,
  pub readonly open: Int = 0,
  places: Places = Places(),
} where 0 <= open < entries.size

pub Notebook is Json

pub fn Notebook.new(first: Entry) -> Notebook { Notebook { entries: [first] } }

// This changes just when another line is opened.
pub fn Notebook.open_number(self) -> Int { @places.number_at(@open) }

// Finds a line that she clicked. The position tells apart lines that are alike.
fn Notebook.locate(self, seen: Entry, seen_at: Int) -> Int? {
  if @entries.get(seen_at) == seen { seen_at } else { try @entries.find(seen) }
}

// The open line as a tab shows it: at its position among `count` lines, of which `alike` are
// identical to it, counting itself.
pub data Sighting { entry: Entry, at: Int, count: Int, alike: Int } where 0 <= at < count

pub fn Notebook.sight_open_line(self) -> Sighting {
  entry = @entries[@open]
  Sighting { entry, at: @open, count: @entries.size, alike: @count_alike(entry) }
}

fn Notebook.count_alike(self, entry: Entry) -> Int { @entries.count(other => other == entry) }

// Finds the line that she's working on. Returns none if another tab has changed or removed it.
fn Notebook.find_again(self, seen: Sighting) -> Int? {
  // A removal may have moved her line, but the notebook's open position will have moved with it.
  if @entries.size < seen.count { return @locate(seen.entry, @open) }

  // If hers has been changed, those that are still alike are other lines.
  if @entries[seen.at] != seen.entry and @count_alike(seen.entry) < seen.alike { return none }
  @locate(seen.entry, seen.at)
}

// Every change to a line's words or answers comes through here.
pub fn Notebook.revise(edit self, seen: Sighting, revised: Entry) {
  spec before = old @entries
  claim @entries[@open] == revised

  // Nothing is written over, except the one line that she was looking at.
  claim every at, entry in before {
    @entries[at] == entry or (at == @open and entry == seen.entry)
  }

  // Of lines that are alike, hers is the one where she saw it. After a removal, it's the open one.
  spec has_shrunk = before.size < seen.count
  spec expected_at = if has_shrunk { old @open } else { seen.at }
  spec is_in_place = before[expected_at] == seen.entry
  claim if is_in_place { @open == expected_at }

  // If her line has been changed or removed meanwhile, her version is added after the others.
  // With no removal, that includes a line that's not in its place, when fewer are like it.
  spec are_fewer_alike = before.count(entry => entry == seen.entry) < seen.alike
  claim if not before.has(seen.entry) or (not has_shrunk and not is_in_place and are_fewer_alike) {
    @entries == before + [revised] and @open == before.size
  } else {
    @entries.size == before.size
  }

  if @find_again(seen) is some(at) {
    @entries[at] = revised
    @open = at
  } else {
    @entries.push(revised)
    @open = @entries.size - 1
  }
}

pub fn Notebook.turn_to(edit self, seen: Entry, seen_at: Int) {
  claim @entries == old @entries
  claim if @entries.has(seen) { @entries[@open] == seen } else { @open == old @open }
  claim if @entries.get(seen_at) == seen { @open == seen_at }

  if @locate(seen, seen_at) is some(at) { @open = at }
}

pub fn Notebook.turn_to_blank(edit self) {
  claim @entries[@open] == Entry {}
  claim every at, entry in old @entries { @entries[at] == entry }

  // A blank line at the end gives way to the new one, which follows any gaps after it.
  if @entries.last() == Entry {} { _ = @vacate(@entries.size - 1) } else { @entries.push(Entry {}) }
  @open = @entries.size - 1
}

// Goes to the next line that still has a question, wrapping round as far as the open one itself.
pub fn Notebook.turn_to_unfinished(edit self) {
  claim @entries == old @entries
  claim if @entries.any(is_unfinished) {
    is_unfinished(@entries[@open])
  } else {
    @open == old @open
  }

  // It passes over none on the way.
  spec start = old @open
  claim every at, entry in @entries {
    if (if start < @open { start < at < @open } else { start < at or at < @open }) {
      not is_unfinished(entry)
    }
  }

  if @entries[@open + 1..].find_where(is_unfinished) is some(passed) {
    @open += passed + 1
  } else if @entries.find_where(is_unfinished) is some(at) {
    @open = at
  }
}

fn is_unfinished(entry: Entry) -> Bool { next_question(entry.key().answers) is not none }

pub fn Notebook.add(edit self, added: [Entry]) {
  spec before = old @entries
  spec is_unused = before.size == 1 and (before[0] == Entry {} or before[0] == sample)
  claim if added.is_empty() {
    identical(self, old self)
  } else if is_unused {
    @entries == added and @open == 0
  } else {
    @entries == before + added and @open == before.size
  }

  if added.is_empty() { return }
  kept = if @entries == [Entry {}] or @entries == [sample] { 0 } else { @entries.size }
  if kept == 0 { _ = @vacate(0) }
  self = Notebook { ..self, entries: @entries[..kept] + added, open: kept }
}

// Where a line was, and the gap that it left.
pub data Removal { at: Int, gap: Gap }

// The only entry can't be removed, since the desk always has one.
pub fn Notebook.remove(edit self, seen: Entry, seen_at: Int) -> Removal? {
  spec before = old @entries
  claim (result is none) == (before.size == 1 or not before.has(seen))
  claim if result is some(Removal { at, .. }) {
    before.get(at) == seen and @entries == before[..at] + before[at + 1..]
  } else {
    identical(self, old self)
  }

  if @entries.size == 1 { return none }
  at = try @locate(seen, seen_at)
  if at < @open or @open == @entries.size - 1 { @open -= 1 }
  gap = @vacate(at)
  _ = @entries.remove(at)
  Removal { at, gap }
}

// Every line that goes, or is replaced by another, has to give up its place.
fn Notebook.vacate(edit self, at: Int) -> Gap { @places.leave(at, @entries.size) }

// Returns the line's position.
pub fn Notebook.put_back(edit self, entry: Entry, gap: Gap) -> Int {
  claim @entries[@open] == old @entries[@open]
  spec before = old @entries
  claim 0 <= result <= before.size and @entries == before[..result] + [entry] + before[result..]

  at = @places.fill(gap, @entries.size)
  @entries.insert(at, entry)
  if at <= @open { @open += 1 }
  at
}

// Returns the notebook as it was.
pub fn Notebook.clear(edit self) -> Notebook {
  claim @entries == [Entry {}] and result.entries == old @entries and result.open == old @open

  cleared = Notebook { ..self, places: @places.clear(@entries.size) }
  self = Notebook { ..self, entries: [Entry {}], open: 0 }
  cleared
}

// Undoes a clear. Whatever she has written since comes after the cleared lines, and stays open.
pub fn Notebook.restore(edit self, cleared: Notebook) {
  spec since = old @entries
  claim if since == [Entry {}] {
    @entries == cleared.entries and @open == cleared.open
  } else {
    @entries == cleared.entries + since and @open == cleared.entries.size + old @open
  }

  count = cleared.entries.size
  @places.restore(cleared.places, @entries.size)
  if @entries == [Entry {}] {
    _ = @places.leave(count, count + 1)
    self = Notebook { ..cleared, places: @places }
  } else {
    self = Notebook { ..self, entries: cleared.entries + @entries, open: count + @open }
  }
}

pub fn Notebook.notes(self) -> List<Text> {
  @entries.filter_map(entry => if entry.outcome() is :queried(note) { some(note) } else { none })
}

// A line has a heading if its Where isn't that of the line before.
pub fn Notebook.heading_over(self, at: Int) -> Text? {
  location = @entries[at].cue.location.trim()
  previous = if at == 0 { "" } else { @entries[at - 1].cue.location.trim() }
  if location == previous { return none }
  if location.is_empty() { "No page or panel" } else { location }
}
