// The key's questions, and the facts that answer them. A script may leave any of these unsaid.
import json { Json }

// The key asks these in this order.
pub table Question | prompt: Str {
  voice            | "Is it spoken or thought?"
  place            | "Is the speaker in the panel?"
  route            | "Does it come through a wall or a radio?"
  delivery         | "How is it delivered?"
  audience         | "Does anyone else hear the thought?"
}

pub table Fact | question: Question | label: Str {
  spoken       | :voice             | "Spoken aloud"
  thought      | :voice             | "Thought"
  narrated     | :voice             | "Neither: it’s narration"
  in_panel     | :place             | "In the panel"
  off_panel    | :place             | "Out of the panel"
  air          | :route             | "Through the open air"
  wall         | :route             | "Through a wall or door"
  radio        | :route             | "Over a radio or phone"
  ordinary     | :delivery          | "In an ordinary voice"
  faint        | :delivery          | "Faint or whispered"
  shouted      | :delivery          | "Shouted"
  sung         | :delivery          | "Sung"
  unheard      | :audience          | "Nobody hears it"
  sent         | :audience          | "It’s sent mind to mind"
}

pub Question is Json
pub Fact is Json

pub fn Question.facts(self) -> List<Fact> { Fact.all.filter(fact => fact.question == self) }

// Everything that the writer has in mind for a line, whether or not the script says it.
pub data Scene { voice: Fact, place: Fact, route: Fact, delivery: Fact, audience: Fact }
  where voice.question == :voice
    and place.question == :place
    and route.question == :route
    and delivery.question == :delivery
    and audience.question == :audience

pub fn Scene.answer_to(self, question: Question) -> Fact {
  claim result.question == question

  match question {
    :voice => @voice
    :place => @place
    :route => @route
    :delivery => @delivery
    :audience => @audience
  }
}

pub fn Scene.has(self, fact: Fact) -> Bool {
  claim result == [@voice, @place, @route, @delivery, @audience].has(fact)

  @answer_to(fact.question) == fact
}

// The same scene, with one fact put in the place of its rival.
pub fn Scene.but(self, fact: Fact) -> Scene {
  claim every question: Question {
    result.answer_to(question)
      == if question == fact.question { fact } else { @answer_to(question) }
  }

  match fact.question {
    :voice => Scene { ..self, voice: fact }
    :place => Scene { ..self, place: fact }
    :route => Scene { ..self, route: fact }
    :delivery => Scene { ..self, delivery: fact }
    :audience => Scene { ..self, audience: fact }
  }
}

pub const plain_scene = Scene {
  voice: :spoken,
  place: :in_panel,
  route: :air,
  delivery: :ordinary,
  audience: :unheard,
}

pub const all_scenes =
  vary(vary(vary(vary(vary([plain_scene], :voice), :place), :route), :delivery), :audience)

// Each of these scenes, with each answer to the question.
fn vary(scenes: [Scene], question: Question) -> List<Scene> {
  scenes.flat_map(scene => question.facts().map(fact => scene.but(fact)))
}

// The list leaves no scene out. It runs like an odometer, with a wheel for each question.
pub proof fn is_listed(scene: Scene) {
  claim all_scenes.has(scene)

  by_voice = Int(scene.voice)
  by_place = by_voice * 2 + Int(scene.place) - Int(Fact.in_panel)
  by_route = by_place * 3 + Int(scene.route) - Int(Fact.air)
  by_delivery = by_route * 4 + Int(scene.delivery) - Int(Fact.ordinary)
  at = by_delivery * 2 + Int(scene.audience) - Int(Fact.unheard)
  prove all_scenes[at] == scene
}

expect all_scenes.size == 3 * 2 * 3 * 4 * 2
