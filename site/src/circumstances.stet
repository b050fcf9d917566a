// Sums up some scenes by their answers to a few questions, so that a sentence can name them.
import ./facts { Fact, Question, Scene }

// This describes a scene if one fact from each condition is true of it.
pub data Circumstance { conditions: List<List<Fact>> }

pub fn describe(circumstances: [Circumstance], scene: Scene) -> Bool {
  circumstances.any(it => it.conditions.all(facts => facts.any(fact => scene.has(fact))))
}

pub spec fn agree(one: Scene, other: Scene, questions: [Question]) -> Bool {
  every question in questions { one.answer_to(question) == other.answer_to(question) }
}

pub fn sum_up(scenes: [Scene], questions: [Question]) -> List<Circumstance> {
  claim every meant: Scene {
    describe(result, meant) == any scene in scenes { agree(scene, meant, questions) }
  }

  if scenes.is_empty() { return [] }
  first = questions.first() else return [Circumstance { conditions: [] }]
  branches = first.facts().map(fact => branch(fact, scenes, questions[1..]))

  // Each scene is on just one branch, which is that of its answer to the first question.
  prove every meant: Scene {
    is_on_branch(meant, branches) == any scene in scenes { agree(scene, meant, questions) }
  } by {
    prove any it in branches { it.fact == meant.answer_to(first) }

    // What was meant is on no other.
    prove every it in branches { meant.has(it.fact) == (it.fact == meant.answer_to(first)) }

    // That branch alone decides.
    prove every it in branches {
      if meant.has(it.fact) {
        describe(it.rest, meant) == any scene in scenes { agree(scene, meant, questions) }
      }
    }
  }

  merged(branches, first)
}

// What else is true of the scenes that have this fact.
data Branch { fact: Fact, rest: List<Circumstance> }

spec fn is_on_branch(scene: Scene, branches: [Branch]) -> Bool {
  any it in branches { scene.has(it.fact) and describe(it.rest, scene) }
}

fn branch(fact: Fact, scenes: [Scene], questions: [Question]) -> Branch {
  claim result.fact == fact
  claim every meant: Scene {
    describe(result.rest, meant)
      == any scene in scenes { scene.has(fact) and agree(scene, meant, questions) }
  }

  Branch { fact, rest: sum_up(scenes.filter(scene => scene.has(fact)), questions) }
}

// Facts that lead to the same share a condition, which is left out if it would always be true.
fn merged(branches: [Branch], question: Question) -> List<Circumstance> {
  proved require every fact: Fact {
    (fact.question == question) == branches.any(it => it.fact == fact)
  }

  claim every meant: Scene { describe(result, meant) == is_on_branch(meant, branches) }

  if branches.all(it => it.rest == branches[0].rest) { return branches[0].rest }

  var found = List<Circumstance>(), done = List<List<Circumstance>>()
  for at, one in branches {
    invariant every it in branches[..at] { done.has(it.rest) }
    invariant every meant: Scene {
      describe(found, meant) == any it in branches {
        done.has(it.rest) and meant.has(it.fact) and describe(it.rest, meant)
      }
    }

    if done.has(one.rest) { continue }
    found.extend(leading_to(one.rest, branches))
    done.push(one.rest)
  }

  found
}

fn leading_to(rest: [Circumstance], branches: [Branch]) -> List<Circumstance> {
  claim every meant: Scene {
    describe(result, meant)
      == (describe(rest, meant) and any it in branches { it.rest == rest and meant.has(it.fact) })
  }

  facts = branches.filter(it => it.rest == rest).map(it => it.fact)
  rest.map(it => Circumstance { conditions: [facts] + it.conditions })
}
