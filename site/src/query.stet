// The note to the writer.
import ./circumstances { Circumstance, agree, describe, sum_up }
import ./cue { Cue }
import ./evidence { Answer, fits, hinges_on, matters, one_reply_settles_it, scenes_turning_on }
import ./house_style { treatment_for }
import ./facts { Fact, Question, Scene }

// A question for the writer, who can skip it except in these circumstances.
pub data Query { question: Question, needed_in: List<Circumstance> }

// In this order, each question comes after all those that could make it needless.
const note_order: List<Question> = [:voice, :route, :delivery, :audience, :place]

pub fn queries(answers: [Answer]) -> List<Query> {
  claim every question: Question {
    result.any(query => query.question == question) == matters(question, answers)
  }

  claim asks_just_enough(result, answers)

  open = note_order.filter(question => matters(question, answers))
  asked = List.filled_by(open.size, at => Query.after(open[..at], open[at], answers))

  // So the questions that each comes after are the ones before it in the note.
  prove asked.map(it => it.question) == open
  asked
}

// Whatever the writer meant, each question is put just when the replies so far leave it open.
spec fn asks_just_enough(asked: [Query], answers: [Answer]) -> Bool {
  every at, query in asked {
    every meant: Scene {
      describe(query.needed_in, meant)
        == is_still_open(query.question, asked[..at].map(it => it.question), meant, answers)
    }
  }
}

// Whether the treatment could still hinge on this, after the writer's earlier replies.
spec fn is_still_open(
  question: Question,
  earlier: [Question],
  meant: Scene,
  answers: [Answer],
) -> Bool {
  opaque

  any scene: Scene {
    agree(scene, meant, earlier) and hinges_on(scene, question, answers)
  }
}

// A writer who skips all that the note lets them skip still leaves only one treatment.
pub proof fn skipping_loses_nothing(answers: [Answer], meant: Scene, other: Scene) {
  require fits(meant, answers) and fits(other, answers)
  claim if queries(answers) returns asked {
    if give_same_reply(meant, other, asked) { treatment_for(meant) == treatment_for(other) }
  }

  if queries(answers) returns asked and give_same_reply(meant, other, asked) {
    settles_from(0, asked, answers, meant, other)
  }
}

spec fn give_same_reply(meant: Scene, other: Scene, asked: [Query]) -> Bool {
  every query in asked {
    if describe(query.needed_in, meant) {
      meant.answer_to(query.question) == other.answer_to(query.question)
    }
  }
}

// Turns the other scene into the one that was meant, a question at a time.
proof fn settles_from(at: Int, asked: [Query], answers: [Answer], meant: Scene, other: Scene) {
  require 0 <= at <= asked.size and asks_just_enough(asked, answers)
  require every question: Question {
    if matters(question, answers) { asked.any(query => query.question == question) }
  }

  require fits(meant, answers) and fits(other, answers) and give_same_reply(meant, other, asked)
  require agree(other, meant, asked[..at].map(it => it.question))
  claim treatment_for(meant) == treatment_for(other)
  decreases asked.size - at

  if at == asked.size {
    one_reply_settles_it(answers, meant, other)
  } else {
    nearer = other.but(meant.answer_to(asked[at].question))

    // If the question was put, the two agreed on it already. If not, it makes no difference.
    prove fits(nearer, answers) and treatment_for(nearer) == treatment_for(other)
    settles_from(at + 1, asked, answers, meant, nearer)
  }
}

// The question, for a writer who has just answered the earlier ones.
fn Query.after(earlier: [Question], question: Question, answers: [Answer]) -> Query {
  claim result.question == question
  claim every meant: Scene {
    describe(result.needed_in, meant) == is_still_open(question, earlier, meant, answers)
  }

  Query { question, needed_in: sum_up(scenes_turning_on(question, answers), earlier) }
}

// Returns none if there's nothing to ask.
pub fn draft_note(cue: Cue, answers: [Answer]) -> Text? {
  claim (result is none) == every question: Question { not matters(question, answers) }
  claim if result is some(note) and cue.has_words() { note.contains("“{cue.wording}”") }

  sentences = queries(answers).map(query => query.sentence(cue.speaker_name()))
  if sentences.is_empty() { return none }

  var lines = List<Text>()
  if not cue.reference().is_empty() { lines.push("{cue.reference()}:") }
  if cue.has_words() { lines.push("“{cue.wording}”") }
  if not lines.is_empty() { lines.push("") }

  lines.push("Before I choose a balloon for this:")
  for at, sentence in sentences {
    lines.push(if sentences.size == 1 { sentence } else { "{at + 1}. {sentence}" })
  }

  lines.join("\n")
}

// What the key has to suppose in order to ask this, where the script has left something open.
pub fn supposition(question: Question, answers: [Answer]) -> Text? {
  earlier = answers[..answers.find_where(it => it.question() == question) else answers.size]

  // A pinned question can be reopened even if nothing would make it matter.
  if not matters(question, earlier) { return none }
  unsaid = note_order.filter(other => earlier.has(:unknown(other)))
  "Supposing it’s {try Query.after(unsaid, question, earlier).condition()}…"
}

// Returns none if the question is always needed.
fn Query.condition(self) -> Text? {
  clauses = @needed_in.map(clause)
  if clauses == [""] { none } else { clauses.join("; or if it’s ") }
}

fn Query.sentence(self, speaker: Str) -> Text {
  subject = if @question == :place { speaker } else { "it" }
  choices = either(@question.facts())
  condition = @condition() else return "Is {subject} {choices}?"
  "If it’s {condition}: is {subject} {choices}?"
}

fn clause(circumstance: Circumstance) -> Text {
  // "A private thought" already says that it's thought.
  is_private = circumstance.conditions.any(facts => facts is [:unheard])
  said = circumstance.conditions.filter(facts => not (is_private and facts is [:thought]))
  said.map(facts => either(facts)).join(" and ")
}

fn either(facts: [Fact]) -> Text {
  var phrases = facts.map(phrase)
  if phrases.size <= 2 { return phrases.join(" or ") }
  last = phrases.remove(phrases.size - 1)
  "{phrases.join(", ")}, or {last}"
}

// Each of these can follow "is it" or "if it's".
table phrase(fact: Fact) -> Text {
  :spoken    => "spoken aloud"
  :thought   => "thought"
  :narrated  => "narration"
  :in_panel  => "in the panel"
  :off_panel => "out of it"
  :air       => "heard through the open air"
  :wall      => "through a wall or door"
  :radio     => "over a radio or phone"
  :ordinary  => "in an ordinary voice"
  :faint     => "faint"
  :shouted   => "shouted"
  :sung      => "sung"
  :unheard   => "a private thought"
  :sent      => "sent mind to mind"
}
