// One line in the notebook, with her answers and what they come to.
import json { Json }
import ./cue { Cue }
import ./evidence { Answer, fits, is_possible, keeps_what_was_meant, possible }
import ./facts { Question, Scene }
import ./house_style { Treatment, treatment_for }
import ./key { Key, next_question, rebuilds_as_it_was }
import ./query { draft_note }
import ./terms { answers_in }

// `pinned` has the questions that the direction answered, and `marked` has those of its answers
// that she hasn't changed since.
pub data Entry is Json {
  cue: Cue = Cue {},
  answers: List<Answer> = [],
  pinned: List<Question> = [],
  marked: List<Answer> = [],
}

// The line that a first visit shows.
pub const sample = Entry {
  cue: Cue {
    wording: "Is anybody still down there?",
    speaker: "Mara",
    direction: "off, faint",
    location: "Page 4, panel 2",
  },
}

// What The rest is ordinary gives a line that has no answers yet.
const plain_speech = Key.afresh([]).with_ordinary_rest().answers

// What a line's answers come to. Its cue plays no part in that.
pub type Outcome = unfinished | named(Treatment) | queried

fn Outcome.of(key: Key) -> Outcome {
  if next_question(key.answers) is not none { return :unfinished }
  if possible(key.answers) is [only] { :named(only) } else { :queried }
}

// Saved answers are put through the key again, so even ones that were edited by hand make sense.
pub fn Entry.key(self) -> Key { Key.afresh(@answers, pinned: @pinned) }

// The line, started afresh with the answers that its direction gives.
pub fn Entry.directed(cue: Cue) -> Entry {
  claim result.cue == cue

  // All of them count at once, and nothing else does.
  claim if answers_in(cue.direction) returns given and result.key() returns key {
    every answer: Answer { key.answers.has(answer) == given.has(answer) }
  }

  answers = answers_in(cue.direction)
  Entry { cue, answers, pinned: answers.map(answer => answer.question()), marked: answers }
}

pub fn Entry.pasted(cue: Cue, is_plain_by_default: Bool) -> Entry {
  claim result.cue == cue

  if not cue.direction.is_empty() { return Entry.directed(cue) }
  if cue.speaker is "CAP" | "CAPTION" { return Entry { cue, answers: [:known(:narrated)] } }
  if is_plain_by_default { Entry { cue, answers: plain_speech } } else { Entry { cue } }
}

pub fn Entry.with_key(self, key: Key) -> Entry {
  // The line reads back with just the key that was shown beforehand.
  claim result.cue == @cue
  claim if result.key() returns read_back { read_back == key }

  // An answer that stays keeps its mark, and a new one has none.
  claim if @key() returns before {
    every answer in key.answers {
      result.marked.has(answer) == (before.answers.has(answer) and @marked.has(answer))
    }
  }

  proof rebuilds_as_it_was(key)
  listed = @key().answers
  marked = @marked.filter(answer => listed.has(answer) and key.answers.has(answer))
  Entry { cue: @cue, answers: key.answers, pinned: key.pinned, marked }
}

pub fn Entry.outcome(self) -> Outcome {
  // A balloon is named only if it's right for everything that the writer could have meant.
  claim if result is :named(treatment) {
    every meant: Scene {
      if fits(meant, @answers) { treatment_for(meant) == treatment }
    }
  }

  // Once the questions are over there's a name or a note, and no note if a name would do.
  claim if Key.afresh(@answers, pinned: @pinned) returns key {
    (result is :unfinished) == (next_question(key.answers) is not none)
      and if result is :queried { possible(key.answers).size != 1 }
  }

  key = @key()
  prove every meant: Scene {
    if fits(meant, @answers) { is_possible(treatment_for(meant), key.answers) }
  } by {
    keeps_what_was_meant(key.answers, meant)
  }

  Outcome.of(key)
}

pub fn Entry.note(self) -> Text? {
  // Every line that's queried has a note, and no other line does.
  claim if @outcome() returns outcome { (result is not none) == (outcome == :queried) }
  claim if result is some(note) and @cue.has_words() { note.contains("“{@cue.wording}”") }

  key = @key()
  if Outcome.of(key) != :queried { return none }
  draft_note(@cue, key.answers) else panic("some question tells any two treatments apart")
}

pub fn Entry.without_cue(self) -> Entry { Entry { ..self, cue: Cue {} } }

// Each entry's outcome, which is worked out just once for all those that are alike.
pub fn outcomes_of(entries: [Entry]) -> List<Outcome> {
  var known = Map<Entry, Outcome>()
  entries.map(entry => {
    if not known.has(entry) { known[entry] = entry.outcome() }
    known[entry]
  })
}

pub fn is_unfinished(entry: Entry) -> Bool { next_question(entry.key().answers) is not none }
