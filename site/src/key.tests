import ./evidence { possible }
import ./query { queries }

fn walk(answers: [Answer], first: [Answer] = []) -> Key {
  var key = Key.afresh(first, pinned: Question.all)
  for answer in answers { key = key.answering(answer) }

  key
}

test "the key asks only what could change the result" {
  expect next_question([]) == :voice
  expect next_question([:known(:narrated)]) is none
  expect next_question([:known(:thought), :known(:in_panel)]) == :audience
  expect next_question([:known(:spoken), :known(:in_panel), :known(:wall)]) is none
}

test "the key carries on past an unknown" {
  expect next_question([:known(:spoken), :known(:off_panel), :unknown(:route)]) == :delivery
}

test "a changed answer keeps the later ones that still apply, and forgets the rest" {
  key = walk([:known(:spoken), :known(:off_panel), :known(:air), :known(:faint)])
  expect possible(key.answering(:known(:in_panel)).answers) == [:whisper]
  expect key.answering(:known(:thought)).answers == [:known(:thought), :known(:off_panel)]
  expect key.answering(:known(:narrated)).answering(:known(:spoken)).answers == [:known(:spoken)]
}

test "an answer to a question that hasn't come up is ignored" {
  expect walk([:known(:shouted)]).answers == []
}

test "however a key was reached, starting afresh with its answers gives the same" (
  moves: List<Answer>,
) {
  key = walk(moves)
  expect walk(key.answers) == key
  expect not possible(key.answers).is_empty()
}

test "a finished key names one treatment, or else has a question for the writer" (
  moves: List<Answer>,
) {
  var key = walk(moves)
  while next_question(key.answers) is some(question) { key = key.answering(:unknown(question)) }

  open = queries(key.answers).map(query => query.question)
  expect open.is_empty() == (possible(key.answers).size == 1)
  expect open.all(question => key.answers.has(:unknown(question)))
}

const faint_and_off: List<Answer> = [:known(:faint), :known(:off_panel)]

test "pinned answers come first, in the key's order, and stay even when they no longer matter" {
  key = walk([:known(:spoken), :known(:air)], first: faint_and_off)
  expect key.answers == [:known(:off_panel), :known(:faint), :known(:spoken), :known(:air)]
  expect key.answering(:unknown(:place)).answering(:known(:narrated)).answers
    == [:unknown(:place), :known(:faint), :known(:narrated)]
}

test "a pinned answer that's taken off and given again is like any other" {
  var key = walk([], first: faint_and_off).without_last()
  moves: List<Answer> = [:known(:spoken), :known(:air), :known(:faint)]
  for answer in moves { key = key.answering(answer) }

  expect key.answers[1..] == moves
  expect key.answering(:known(:narrated)).answers == [:known(:off_panel), :known(:narrated)]
}

test "whatever is pinned, a change is a fresh start, and an unknown eliminates nothing" (
  first: List<Answer>,
  moves: List<Answer>,
  question: Question,
) {
  key = walk(moves, first: first)
  count = Question.all.count(it => is_answered(it, first))
  expect walk(key.answers[count..], first: key.answers[..count]) == key
  after = possible(key.answering(:unknown(question)).answers)
  expect possible(key.answers).all(treatment => after.has(treatment))
}

test "the ordinary rest answers only the questions that come up" {
  expect walk([]).with_ordinary_rest().answers
    == [:known(:spoken), :known(:in_panel), :known(:air), :known(:ordinary)]
  expect walk([:known(:thought)]).with_ordinary_rest().answers
    == [:known(:thought), :known(:in_panel), :known(:unheard)]
  expect walk([], first: faint_and_off).with_ordinary_rest().answers
    == [:known(:off_panel), :known(:faint), :known(:spoken), :known(:air)]
  expect walk([:known(:narrated)]).with_ordinary_rest().answers == [:known(:narrated)]
}

test "the ordinary rest leaves open what the script doesn't say" {
  key = walk([:unknown(:voice)]).with_ordinary_rest()
  expect key.answers
    == [:unknown(:voice), :known(:in_panel), :known(:air), :known(:ordinary), :known(:unheard)]
  expect possible(key.answers) == [:speech, :cloud, :caption]
}

// This is written out apart from plain_scene, so that each checks the other.
table ordinary_answer(question: Question) -> Answer {
  :voice    => :known(:spoken)
  :place    => :known(:in_panel)
  :route    => :known(:air)
  :delivery => :known(:ordinary)
  :audience => :known(:unheard)
}

test "the ordinary rest is the same as giving those answers one by one" (
  first: List<Answer>,
  moves: List<Answer>,
) {
  start = walk(moves, first: first)
  var by_hand = start
  while next_question(by_hand.answers) is some(question) {
    by_hand = by_hand.answering(ordinary_answer(question))
  }

  expect start.with_ordinary_rest() == by_hand
}
