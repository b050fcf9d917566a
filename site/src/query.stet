// The note to the writer.
import ./cue { Cue }
import ./evidence { Answer, matters }
import ./script { Fact, Question }

// A question for the writer, who can skip it unless one fact from each condition is true.
pub data Query { question: Question, conditions: List<List<Fact>> }

// In this order, each question comes after all those that could make it needless.
const note_order: List<Question> = [:voice, :route, :delivery, :audience, :place]

pub fn queries(answers: [Answer]) -> List<Query> {
  claim every question: Question {
    result.any(query => query.question == question) == matters(question, answers)
  }

  open = note_order.filter(question => matters(question, answers))
  open.map(question => Query { question, conditions: conditions(question, open, answers) })
}

fn conditions(question: Question, open: [Question], answers: [Answer]) -> List<List<Fact>> {
  var found = List<List<Fact>>()
  for earlier in open {
    if earlier == question { break }
    needing = earlier.facts().filter(fact => matters(question, answers + [Answer.known(fact)]))
    if needing != earlier.facts() { found.push(needing) }
  }

  found
}

// Returns none if there's nothing to ask.
pub fn draft_note(cue: Cue, answers: [Answer]) -> Text? {
  claim (result is none) == every question: Question { not matters(question, answers) }
  claim if result is some(note) and cue.has_words() { note.contains("“{cue.wording}”") }

  sentences = queries(answers).map(query => query.sentence(cue.speaker_name()))
  if sentences.is_empty() { return none }

  var lines = List<Text>()
  if not cue.heading().is_empty() { lines.push("{cue.heading()}:") }
  if cue.has_words() { lines.push("“{cue.wording}”") }
  if not lines.is_empty() { lines.push("") }

  lines.push("Before I choose a balloon for this:")
  for at, sentence in sentences {
    lines.push(if sentences.size == 1 { sentence } else { "{at + 1}. {sentence}" })
  }

  lines.join("\n")
}

// What the key has to suppose in order to ask this, where the script has left something open.
pub fn supposition(question: Question, answers: [Answer]) -> Text? {
  earlier = answers.filter(answer => Int(answer.question()) < Int(question))
  unsaid = note_order.filter(other => earlier.has(:unknown(other)))
  query = Query { question, conditions: conditions(question, unsaid, earlier) }
  if query.conditions.is_empty() { none } else { "Supposing it’s {query.condition()}…" }
}

fn Query.condition(self) -> Text { @conditions.map(facts => either(facts)).join(", and ") }

fn Query.sentence(self, speaker: Str) -> Text {
  subject = if @question == :place { speaker } else { "it" }
  choices = either(@question.facts())
  if @conditions.is_empty() { return "Is {subject} {choices}?" }
  "If it’s {@condition()}: is {subject} {choices}?"
}

fn either(facts: [Fact]) -> Text {
  var phrases = facts.map(phrase)
  if phrases.size <= 2 { return phrases.join(" or ") }
  last = phrases.remove(phrases.size - 1)
  "{phrases.join(", ")}, or {last}"
}

// Each of these can follow "is it" or "if it's".
table phrase(fact: Fact) -> Text {
  :spoken    => "spoken aloud"
  :thought   => "thought"
  :narrated  => "narration"
  :in_panel  => "in the panel"
  :off_panel => "out of it"
  :air       => "heard through the open air"
  :wall      => "through a wall or door"
  :radio     => "over a radio or phone"
  :ordinary  => "in an ordinary voice"
  :faint     => "faint"
  :shouted   => "shouted"
  :sung      => "sung"
  :unheard   => "a private thought"
  :sent      => "sent mind to mind"
}
