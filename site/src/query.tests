import ./evidence { choices, fits, possible }
import ./house_style { treatment_for }
import ./key { next_question }
import ./script { all_scenes }

const mara = Cue {
  wording: "Down  HERE…",
  speaker: "Mara",
  direction: "off, faint",
  location: "4.2",
}

test "the note quotes the line, and asks the one thing that's missing" {
  answers: List<Answer> = [:known(:spoken), :known(:off_panel), :unknown(:route), :known(:faint)]
  expect draft_note(mara, answers) == """
    4.2, Mara (off, faint):
    “Down  HERE…”

    Before I choose a balloon for this:
    Is it heard through the open air, through a wall or door, or over a radio or phone?
    """
}

test "the note quotes any line whole, just as it was typed" (words: Text) {
  wording = " No--{words}...  \n".repeat(40)
  expect draft_note(Cue { wording }, [:known(:thought), :unknown(:place), :known(:unheard)])
    == "“{wording}”\n\nBefore I choose a balloon for this:\nIs the speaker in the panel or out of it?"
}

test "a question that depends on another says so" {
  answers: List<Answer> = [:known(:spoken), :unknown(:place), :unknown(:route), :known(:faint)]
  expect draft_note(Cue {}, answers) == """
    Before I choose a balloon for this:
    1. Is it heard through the open air, through a wall or door, or over a radio or phone?
    2. If it’s heard through the open air: is the speaker in the panel or out of it?
    """
}

test "a script that says nothing gets every question, each with its condition" {
  expect draft_note(Cue {}, Question.all.map(question => Answer.unknown(question))) == """
    Before I choose a balloon for this:
    1. Is it spoken aloud, thought, or narration?
    2. If it’s spoken aloud: is it heard through the open air, through a wall or door, or over a radio or phone?
    3. If it’s spoken aloud, and heard through the open air: is it in an ordinary voice, faint, shouted, or sung?
    4. If it’s thought: is it a private thought or sent mind to mind?
    5. If it’s spoken aloud or thought: is the speaker in the panel or out of it?
    """
}

test "an unknown that couldn't change the balloon isn't asked" {
  shout: List<Answer> = [:known(:spoken), :unknown(:place), :unknown(:route), :known(:shouted)]
  expect queries(shout).map(query => query.question) == [:route]
  expect draft_note(mara, [:known(:spoken), :unknown(:place), :known(:radio)]) is none
}

fn endings(answers: [Answer]) -> List<List<Answer>> {
  question = next_question(answers) else return [answers]
  choices(question).flat_map(choice => endings(answers + [choice]))
}

test "on every way through the key, a writer who answers just what the note asks settles it" {
  for answers in endings([]) {
    asked = queries(answers)
    expect asked.is_empty() == (possible(answers).size == 1)
    expect asked.all(query => answers.has(:unknown(query.question)))
    for meant in all_scenes {
      if not fits(meant, answers) { continue }
      reply = asked
        .filter(
          query => query.conditions.all(
            facts => facts.any(fact => meant.answer_to(fact.question) == fact)
          )
        )
        .map(query => Answer.known(meant.answer_to(query.question)))
      expect possible(answers + reply) == [treatment_for(meant)]
    }
  }
}

test "the key supposes only what she has found that the script doesn't say" {
  expect supposition(:place, [:known(:spoken)]) is none
  expect supposition(:place, [:known(:thought), :known(:in_panel), :unknown(:audience)]) is none
  expect supposition(:route, [:known(:spoken), :unknown(:place)]) is none
  nothing = Question.all.map(question => Answer.unknown(question))
  expect Question.all.map(question => supposition(question, nothing) else "") == [
    "",
    "Supposing it’s spoken aloud or thought…",
    "Supposing it’s spoken aloud…",
    "Supposing it’s spoken aloud, and heard through the open air…",
    "Supposing it’s thought…",
  ]
}
