// The house style: its treatments, and the one that each scene calls for.
import ./facts { Fact, Scene, all_scenes }

pub table Treatment | title: Str {
  speech            | "Speech balloon"
  off_panel         | "Off-panel balloon"
  whisper           | "Whisper"
  distant           | "Distant voice"
  burst             | "Burst"
  off_panel_burst   | "Off-panel burst"
  song              | "Song balloon"
  off_panel_song    | "Off-panel song"
  muffled           | "Muffled balloon"
  radio             | "Radio balloon"
  cloud             | "Thought cloud"
  telepathy         | "Telepathic balloon"
  inner_voice       | "Inner-voice box"
  caption           | "Caption"
}

// Its figure's number on the plate.
pub fn Treatment.number(self) -> Int { Int(self) + 1 }

// The key and the note to the writer are both worked out from this table.
table choose(voice: Fact, place: Fact, route: Fact, delivery: Fact, audience: Fact) -> Treatment {
  :narrated | _         | _      | _        | _     => :caption
  :thought  | _         | _      | _        | :sent => :telepathy
  :thought  | :in_panel | _      | _        | _     => :cloud
  :thought  | _         | _      | _        | _     => :inner_voice
  _         | _         | :radio | _        | _     => :radio
  _         | _         | :wall  | _        | _     => :muffled
  _         | :in_panel | _      | :shouted | _     => :burst
  _         | _         | _      | :shouted | _     => :off_panel_burst
  _         | :in_panel | _      | :sung    | _     => :song
  _         | _         | _      | :sung    | _     => :off_panel_song
  _         | :in_panel | _      | :faint   | _     => :whisper
  _         | _         | _      | :faint   | _     => :distant
  _         | :in_panel | _      | _        | _     => :speech
  _         | _         | _      | _        | _     => :off_panel
}

pub fn treatment_for(scene: Scene) -> Treatment {
  choose(scene.voice, scene.place, scene.route, scene.delivery, scene.audience)
}

// Every treatment is the right one for some line.
claim every treatment: Treatment {
  any scene in all_scenes { treatment_for(scene) == treatment }
}

// A wall or a radio decides the treatment of speech, however loud it is and wherever the speaker
// is.
claim every scene: Scene {
  (treatment_for(scene) == :muffled) == (scene.has(:spoken) and scene.has(:wall))
    and (treatment_for(scene) == :radio) == (scene.has(:spoken) and scene.has(:radio))
}

// Speech in the open air is lettered by where the speaker is, however it's delivered.
claim every scene: Scene {
  if scene.has(:spoken) and scene.has(:air) {
    treatment_for(scene.but(:in_panel)) != treatment_for(scene.but(:off_panel))
  }
}

const faint_and_off = Scene {
  voice: :spoken,
  place: :off_panel,
  route: :air,
  delivery: :faint,
  audience: :unheard,
}

expect treatment_for(faint_and_off) == :distant
expect treatment_for(faint_and_off.but(:in_panel)) == :whisper
expect treatment_for(faint_and_off.but(:radio)) == :radio
expect treatment_for(faint_and_off.but(:thought)) == :inner_voice
