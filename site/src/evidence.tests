fn knowing(facts: [Fact]) -> List<Answer> { facts.map(fact => Answer.known(fact)) }

fn questions_that_matter(answers: [Answer]) -> List<Question> {
  Question.all.filter(question => matters(question, answers))
}

test "with no answers, everything is possible and every question matters" {
  expect possible([]) == Treatment.all
  expect questions_that_matter([]) == Question.all
}

test "off and faint is a distant voice, unless something is in the way" {
  answers = knowing([:spoken, :off_panel, :faint])
  expect possible(answers) == [:distant, :muffled, :radio]
  expect questions_that_matter(answers) == [:route]
}

test "an answer about speech doesn't rule out a thought" {
  expect possible(knowing([:radio])) == [:radio, :cloud, :telepathy, :inner_voice, :caption]
}

test "an unknown stops mattering once other answers decide" {
  answers: List<Answer> = [:known(:spoken), :unknown(:place), :known(:radio)]
  expect possible(answers) == [:radio]
  expect questions_that_matter(answers) == []
}

test "a thought raises no question about walls or volume" {
  expect questions_that_matter(knowing([:thought])) == [:place, :audience]
}
