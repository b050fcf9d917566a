// What follows from the letterer's answers: the treatments that are left, and the questions that
// could still tell them apart.
import json { Json }
import ./house_style { Treatment, treatment_for }
import ./facts { Fact, Question, Scene, all_scenes, is_listed }

// `unknown` is "the script doesn't say".
pub type Answer = known(Fact) | unknown(Question)
pub Answer is Json

pub fn choices(question: Question) -> List<Answer> {
  question.facts().map(fact => Answer.known(fact)) + [Answer.unknown(question)]
}

pub fn Answer.question(self) -> Question {
  match self {
    :known(fact) => fact.question
    :unknown(question) => question
  }
}

pub fn Answer.label(self) -> Text {
  if self is :known(fact) { fact.label } else { "The script doesn’t say" }
}

pub fn Answer.allows(self, scene: Scene) -> Bool {
  match self {
    :known(fact) => scene.answer_to(fact.question) == fact
    :unknown(_) => true
  }
}

// Whether the writer could have meant this scene.
pub fn fits(scene: Scene, answers: [Answer]) -> Bool {
  // Most claims about the key rest on this: only a fact that she gave can rule a scene out.
  claim result == every fact: Fact {
    if answers.has(:known(fact)) { scene.has(fact) }
  }

  answers.all(answer => answer.allows(scene))
}

pub fn is_possible(treatment: Treatment, answers: [Answer]) -> Bool {
  all_scenes.any(scene => treatment_for(scene) == treatment and fits(scene, answers))
}

pub fn possible(answers: [Answer]) -> List<Treatment> {
  claim every treatment: Treatment { result.has(treatment) == is_possible(treatment, answers) }

  Treatment.all.filter(treatment => is_possible(treatment, answers))
}

// A question matters if two scenes that fit, and differ in nothing else, are lettered differently.
pub fn matters(question: Question, answers: [Answer]) -> Bool {
  all_scenes.any(scene => turns_on(scene, question, answers))
}

// Whether the scene fits, and another answer that fits would give it another treatment.
pub spec fn hinges_on(scene: Scene, question: Question, answers: [Answer]) -> Bool {
  opaque

  fits(scene, answers) and any fact: Fact {
    fact.question == question
      and fits(scene.but(fact), answers)
      and treatment_for(scene.but(fact)) != treatment_for(scene)
  }
}

pub fn scenes_turning_on(question: Question, answers: [Answer]) -> List<Scene> {
  claim every scene: Scene { result.has(scene) == hinges_on(scene, question, answers) }

  prove every scene: Scene { all_scenes.has(scene) } by { is_listed(scene) }
  all_scenes.filter(scene => turns_on(scene, question, answers))
}

fn turns_on(scene: Scene, question: Question, answers: [Answer]) -> Bool {
  claim result == hinges_on(scene, question, answers)

  fits(scene, answers)
    and Fact.all.any(
      fact => fact.question == question
        and changes_treatment(scene, fact)
        and fits(scene.but(fact), answers)
    )
}

fn changes_treatment(scene: Scene, fact: Fact) -> Bool {
  treatment_for(scene.but(fact)) != treatment_for(scene)
}

// If the only new answers are unknowns, whatever was possible still is.
pub proof fn unknowns_eliminate_nothing(before: [Answer], after: [Answer]) {
  require every answer in after { answer is :unknown(_) or before.has(answer) }
  claim every treatment: Treatment {
    if is_possible(treatment, before) { is_possible(treatment, after) }
  }
}

// The balloon that the writer meant is never dropped.
pub proof fn keeps_what_was_meant(answers: [Answer], meant: Scene) {
  require fits(meant, answers)
  claim is_possible(treatment_for(meant), answers)

  is_listed(meant)
}

// The writer is never asked something that the script has already said.
pub proof fn never_asks_what_is_known(answers: [Answer], fact: Fact) {
  require answers.has(:known(fact))
  claim not matters(fact.question, answers)
}

// Nor is the writer asked an idle question, whose answer couldn't change the treatment.
pub proof fn never_asks_idly(answers: [Answer], question: Question) {
  require every scene: Scene {
    every fact: Fact {
      if fits(scene, answers) and fact.question == question {
        treatment_for(scene.but(fact)) == treatment_for(scene)
      }
    }
  }

  claim not matters(question, answers)
}

// One reply is always enough. Two scenes that agree on the open questions get the same treatment.
pub proof fn one_reply_settles_it(answers: [Answer], meant: Scene, other: Scene) {
  require fits(meant, answers) and fits(other, answers)
  require every question: Question {
    if matters(question, answers) { meant.answer_to(question) == other.answer_to(question) }
  }

  claim treatment_for(meant) == treatment_for(other)

  // Turn one scene into the other, a fact at a time.
  swap_is_harmless(answers, meant, other, :voice)
  swap_is_harmless(answers, meant.but(other.voice), other, :place)
  halfway = meant.but(other.voice).but(other.place)
  swap_is_harmless(answers, halfway, other, :route)
  swap_is_harmless(answers, halfway.but(other.route), other, :delivery)
  swap_is_harmless(answers, halfway.but(other.route).but(other.delivery), other, :audience)
}

proof fn swap_is_harmless(answers: [Answer], scene: Scene, other: Scene, question: Question) {
  require fits(scene, answers) and fits(other, answers)
  require if matters(question, answers) { scene.answer_to(question) == other.answer_to(question) }
  claim fits(scene.but(other.answer_to(question)), answers)
  claim not changes_treatment(scene, other.answer_to(question))

  is_listed(scene)
}
