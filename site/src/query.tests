import ./circumstances { describe }
import ./evidence { choices, fits, possible }
import ./house_style { treatment_for }
import ./key { next_question }
import ./facts { Scene, all_scenes, plain_scene }

const mara = Cue {
  wording: "Down  HERE…",
  speaker: "Mara",
  direction: "off, faint",
  location: "4.2",
}

test "the note quotes the line, and asks the one thing that's missing" {
  answers: List<Answer> = [:known(:spoken), :known(:off_panel), :unknown(:route), :known(:faint)]
  expect draft_note(mara, answers) == """
    4.2, Mara (off, faint):
    “Down  HERE…”

    Before I choose a balloon for this:
    Is it heard through the open air, through a wall or door, or over a radio or phone?
    """
}

test "the note quotes any line whole, just as it was typed" (words: Text) {
  wording = " No--{words}...  \n".repeat(40)
  expect draft_note(Cue { wording }, [:known(:thought), :unknown(:place), :known(:unheard)])
    == "“{wording}”\n\nBefore I choose a balloon for this:\nIs the speaker in the panel or out of it?"
}

test "a question that depends on another says so" {
  answers: List<Answer> = [:known(:spoken), :unknown(:place), :unknown(:route), :known(:faint)]
  expect draft_note(Cue {}, answers) == """
    Before I choose a balloon for this:
    1. Is it heard through the open air, through a wall or door, or over a radio or phone?
    2. If it’s heard through the open air: is the speaker in the panel or out of it?
    """
}

test "a script that says nothing gets every question, each with its condition" {
  expect draft_note(Cue {}, Question.all.map(question => Answer.unknown(question))) == """
    Before I choose a balloon for this:
    1. Is it spoken aloud, thought, or narration?
    2. If it’s spoken aloud: is it heard through the open air, through a wall or door, or over a radio or phone?
    3. If it’s spoken aloud and heard through the open air: is it in an ordinary voice, faint, shouted, or sung?
    4. If it’s thought: is it a private thought or sent mind to mind?
    5. If it’s spoken aloud and heard through the open air; or if it’s a private thought: is the speaker in the panel or out of it?
    """
}

test "an unknown that couldn't change the balloon isn't asked" {
  sent: List<Answer> = [:unknown(:voice), :unknown(:place), :known(:radio), :known(:sent)]
  expect queries(sent).map(query => query.question) == [:voice]
  expect draft_note(mara, [:known(:spoken), :unknown(:place), :known(:radio)]) is none
}

pub fn endings(answers: [Answer]) -> List<List<Answer>> {
  question = next_question(answers) else return [answers]
  choices(question).flat_map(choice => endings(answers + [choice]))
}

test "on every way through the key, a writer who answers just what the note asks settles it" {
  for answers in endings([]) {
    asked = queries(answers)
    expect asked.is_empty() == (possible(answers).size == 1)
    expect asked.all(query => answers.has(:unknown(query.question)))
    for meant in all_scenes {
      if not fits(meant, answers) { continue }
      reply = asked
        .filter(query => describe(query.needed_in, meant))
        .map(query => Answer.known(meant.answer_to(query.question)))
      expect possible(answers + reply) == [treatment_for(meant)]
    }
  }
}

// How a writer takes the note's words. This is kept apart from `phrase`, to catch a slip there.
table meaning(words: Str) -> Fact? {
  "spoken aloud"               => :spoken
  "thought"                    => :thought
  "narration"                  => :narrated
  "in the panel"               => :in_panel
  "out of it"                  => :off_panel
  "heard through the open air" => :air
  "through a wall" or "door"   => :wall
  "over a radio" or "phone"    => :radio
  "in an ordinary voice"       => :ordinary
  "faint"                      => :faint
  "shouted"                    => :shouted
  "sung"                       => :sung
  "a private thought"          => :unheard
  "sent mind to mind"          => :sent
  else                         => none
}

fn pick(alternatives: Str, meant: Scene) -> Fact? {
  parts = alternatives.replace(", or ", ", ").replace(" or ", ", ").split_text(", ")
  facts = parts.map(part => meaning(part) else panic("the writer can't follow the note"))
  facts.first_where(fact => meant.answer_to(fact.question) == fact)
}

// Nobody takes speech or narration for a private thought.
fn is_so(condition: Str, meant: Scene) -> Bool {
  pick(condition, meant) is some(fact) and (fact != :unheard or meant.voice == :thought)
}

// A writer who has only the note's sentences to go by, and skips any whose "if" isn't so.
fn reply_to(note: Str, meant: Scene) -> List<Answer> {
  var reply = List<Answer>()
  for line in note.lines().filter(line => line.ends_with("?")) {
    (before, after) =
      line.replace("Mara", "it").replace("Is it ", ": is it ").trim_suffix("?").cut_text(": is it ")
    if before.cut_text("If it’s ").1 is some(condition) {
      clauses = condition.split_text("; or if it’s ")
      if not clauses.any(it => it.split_text(" and ").all(part => is_so(part, meant))) { continue }
    }

    reply.push(:known(pick(after else "", meant) else panic("the true answer isn't offered")))
  }

  reply
}

// A direction can answer questions that the key wouldn't have asked.
fn all_ways_to_answer(questions: [Question]) -> List<List<Answer>> {
  first = questions.first() else return [[]]
  all_ways_to_answer(questions[1..]).flat_map(rest => choices(first).map(choice => rest + [choice]))
}

test "on every way through the key, the note's sentences get a full reply with nothing to spare" {
  for answers in endings([]) + all_ways_to_answer(Question.all) {
    note = draft_note(mara, answers) else ""
    for meant in all_scenes.filter(scene => fits(scene, answers)) {
      reply = reply_to(note, meant)
      expect possible(answers + reply) == [treatment_for(meant)]
      for at in 0..reply.size {
        expect possible(answers + reply[..at] + reply[at + 1..]).size > 1
      }
    }
  }
}

test "a writer who replies that it's over a radio isn't asked where Mara is" {
  note = draft_note(mara, Question.all.map(question => Answer.unknown(question))) else ""
  expect reply_to(note, plain_scene.but(:radio)) == [:known(:spoken), :known(:radio)]
}

test "the key supposes only what she has found that the script doesn't say" {
  expect supposition(:place, [:known(:spoken)]) is none
  expect supposition(:place, [:known(:thought), :known(:in_panel), :unknown(:audience)]) is none
  expect supposition(:route, [:known(:spoken), :unknown(:place)]) is none
  nothing = Question.all.map(question => Answer.unknown(question))
  expect Question.all.map(question => supposition(question, nothing) else "") == [
    "",
    "Supposing it’s spoken aloud or thought…",
    "Supposing it’s spoken aloud…",
    "Supposing it’s spoken aloud and heard through the open air…",
    "Supposing it’s thought…",
  ]
}

test "what the key supposes allows for pinned answers, which are out of its usual order" {
  expect supposition(:place, [:unknown(:voice), :known(:radio)]) == "Supposing it’s thought…"
  expect supposition(:place, [:known(:thought), :unknown(:audience)])
    == "Supposing it’s a private thought…"
  expect supposition(:delivery, [:known(:off_panel), :known(:faint), :known(:thought)]) is none
  expect supposition(:delivery, [:known(:spoken), :known(:radio), :known(:shouted)]) is none
}
