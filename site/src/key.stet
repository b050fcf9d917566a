// The key, which asks one question at a time and skips those that couldn't change the result.
import ./evidence {
  Answer, fits, is_possible, keeps_what_was_meant, matters, never_asks_what_is_known,
  one_reply_settles_it,
}
import ./facts { Fact, Question, Scene, plain_scene }
import ./house_style { Treatment, treatment_for }

// The `pinned` questions are those that the direction answered before the key asked anything.
pub type Key { pub readonly answers: List<Answer>, pub readonly pinned: List<Question> }
  // Their answers come first, in the key's order.
  claim @pinned.size <= @answers.size
  claim every at, question in @pinned { @answers[at].question() == question }
  claim @pinned == Question.all.filter(question => @pinned.has(question))

  // Each other answer is to the very question that a fresh start would have asked at that point. So
  // nothing can linger from a branch that the letterer has left.
  claim every at in @pinned.size..@answers.size {
    next_question(@answers[..at]) == @answers[at].question()
  }

pub fn next_question(answers: [Answer]) -> Question? {
  claim if result is some(question) {
    matters(question, answers) and not is_answered(question, answers)
  }

  claim if result is none {
    every question: Question {
      is_answered(question, answers) or not matters(question, answers)
    }
  }

  Question.all.first_where(
    question => not is_answered(question, answers) and matters(question, answers)
  )
}

pub fn is_answered(question: Question, answers: [Answer]) -> Bool {
  answers.any(answer => answer.question() == question)
}

fn answer_to(question: Question, answers: [Answer]) -> Answer? {
  try answers.first_where(answer => answer.question() == question)
}

// Takes the answers to the pinned questions, and then goes through the key from the top, until it
// asks something that `ready` has no answer to.
pub fn Key.afresh(ready: [Answer], pinned: [Question] = []) -> Key {
  claim every answer in result.answers { ready.has(answer) }
  claim if next_question(result.answers) is some(question) { not is_answered(question, ready) }
  claim result.pinned == Question.all.filter(it => pinned.has(it) and is_answered(it, ready))
  claim every answer in ready {
    if pinned.has(answer.question()) { is_answered(answer.question(), result.answers) }
  }

  first = Question.all.filter(it => pinned.has(it) and is_answered(it, ready))
  answers = first.map(question => answer_to(question, ready) else panic("it's answered"))
  prove every answer in ready {
    pinned.has(answer.question()) == first.has(answer.question())
  }

  var key = Key { answers, pinned: first }
  while next_question(key.answers) is some(question) {
    invariant every it in ready {
      if pinned.has(it.question()) { is_answered(it.question(), key.answers) }
    }

    answer = answer_to(question, ready) else break
    key = Key { ..key, answers: key.answers + [answer] }
  }

  key
}

// Gives an answer, or changes an earlier one. The others are kept if pinned or still asked for.
pub fn Key.answering(self, answer: Answer) -> Key {
  claim every kept in result.answers {
    if kept.question() == answer.question() { kept == answer } else { @answers.has(kept) }
  }

  claim if next_question(result.answers) is some(question) {
    question != answer.question() and not is_answered(question, @answers)
  }

  claim if answer is :unknown(_) {
    every treatment: Treatment {
      if is_possible(treatment, @answers) { is_possible(treatment, result.answers) }
    }
  }

  // A pinned answer keeps its place if it's changed, and is never forgotten if another is.
  claim result.pinned == @pinned
  claim every at, question in @pinned {
    result.answers[at] == if question == answer.question() { answer } else { @answers[at] }
  }

  others = @answers.filter(other => other.question() != answer.question())
  Key.afresh(others + [answer], pinned: @pinned)
}

// Goes on through the key, and gives the ordinary answer to each question that comes up.
pub fn Key.with_ordinary_rest(self) -> Key {
  // It only adds answers, and leaves no question.
  claim result.answers[..@answers.size] == @answers and result.pinned == @pinned
  claim next_question(result.answers) is none
  claim every at in @answers.size..result.answers.size {
    result.answers[at] is :known(:spoken | :in_panel | :air | :ordinary | :unheard)
  }

  // It never guesses at what she has said that the script leaves open.
  claim every question: Question {
    if @answers.has(:unknown(question)) {
      every fact: Fact {
        if fact.question == question { not result.answers.has(:known(fact)) }
      }
    }
  }

  // If she has said that of nothing, just one balloon is left.
  claim if @answers.all(answer => answer is :known(_)) { leaves_one(result.answers) }

  var key = self
  while next_question(key.answers) is some(question) {
    key = Key { ..key, answers: key.answers + [:known(plain_scene.answer_to(question))] }
  }

  proof facts_leave_one(key)
  key
}

// What she can do with a question. Showing a move's outcome and making it both go through `after`.
pub type Move = answer(Answer) | ordinary_rest

pub fn Key.after(self, move: Move) -> Key {
  match move {
    :answer(answer) => @answering(answer)
    :ordinary_rest => @with_ordinary_rest()
  }
}

pub fn Key.without_last(self) -> Key {
  count = max(@answers.size - 1, 0)
  Key { answers: @answers[..count], pinned: @pinned[..min(count, @pinned.size)] }
}

// How a key was reached makes no difference. One that has had its answers changed is the same as
// one that was given those answers from the start.
pub proof fn same_answers_same_key(changed: Key, fresh: Key) {
  require every answer: Answer { changed.answers.has(answer) == fresh.answers.has(answer) }
  require changed.pinned == fresh.pinned
  claim changed == fresh

  // Each key begins with the whole of the other.
  start_alike(fresh, changed, fresh.answers.size)
  start_alike(changed, fresh, changed.answers.size)
}

// Two keys that agree so far ask the same question next, and neither asks a question twice.
proof fn start_alike(one: Key, other: Key, count: Int) {
  require 0 <= count <= one.answers.size and one.pinned == other.pinned
  require every answer in one.answers { other.answers.has(answer) }
  claim count <= other.answers.size and one.answers[..count] == other.answers[..count]

  if count == 0 { return }
  at = count - 1
  start_alike(one, other, at)
  if other.answers.find(one.answers[at]) is some(found) {
    prove not is_answered(one.answers[at].question(), one.answers[..at])
    prove found >= at
    prove not is_answered(other.answers[found].question(), other.answers[..found])
  }
}

// Only a key's answers and its pinned questions are saved, and they're enough.
pub proof fn rebuilds_as_it_was(key: Key) {
  claim if Key.afresh(key.answers, pinned: key.pinned) returns rebuilt { rebuilt == key }

  if Key.afresh(key.answers, pinned: key.pinned) returns rebuilt {
    // It begins like the key, and can't stop short at a question that the key has answered.
    count = rebuilt.answers.size
    start_alike(rebuilt, key, count)
    prove rebuilt.answers == key.answers[..count]
    if count < key.answers.size {
      prove is_answered(key.answers[count].question(), key.answers)
    }
  }
}

pub spec fn leaves_one(answers: [Answer]) -> Bool {
  any only: Treatment {
    every treatment: Treatment { is_possible(treatment, answers) == (treatment == only) }
  }
}

// A finished key with no unknown in it names a balloon.
proof fn facts_leave_one(key: Key) {
  claim if next_question(key.answers) is none and key.answers.all(answer => answer is :known(_)) {
    leaves_one(key.answers)
  }

  if next_question(key.answers) is none and key.answers.all(answer => answer is :known(_)) {
    meant = scene_from(key, key.answers.size)
    keeps_what_was_meant(key.answers, meant)
    prove every question: Question { not matters(question, key.answers) } by {
      if key.answers.first_where(answer => answer.question() == question) is some(:known(fact)) {
        never_asks_what_is_known(key.answers, fact)
      }
    }

    prove every other: Scene {
      if fits(other, key.answers) { treatment_for(other) == treatment_for(meant) }
    } by {
      if fits(other, key.answers) { one_reply_settles_it(key.answers, meant, other) }
    }
  }
}

// A key's first answers never contradict each other, since no question is answered twice.
spec fn scene_from(key: Key, count: Int) -> Scene {
  require 0 <= count <= key.answers.size
  claim fits(result, key.answers[..count])

  if count == 0 { return plain_scene }
  earlier = scene_from(key, count - 1)
  if key.answers[count - 1] is :known(fact) { earlier.but(fact) } else { earlier }
}
