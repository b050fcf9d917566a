// How each treatment is drawn.
import ./balloon { Shape }
import ./house_style { Treatment, treatment_for }
import ./lettering { Slant }
import ./script { Scene }

// A burst or a song is the same treatment wherever the speaker is, but its tail follows the voice.
pub table shape_of(treatment: Treatment, is_off_panel: Bool) -> Shape {
  :speech or :whisper | _     => Shape { edge: :smooth, tail: :pointed }
  :off_panel          | _     => Shape { edge: :smooth, tail: :to_border }
  :distant            | _     => Shape { edge: :smooth, tail: :absent, air: 110, least_panel_width: 1700 }
  :burst              | false => Shape { edge: :spiked, tail: :pointed }
  :burst              | true  => Shape { edge: :spiked, tail: :to_border }
  :song               | false => Shape { edge: :wavy, tail: :pointed }
  :song               | true  => Shape { edge: :wavy, tail: :to_border }
  :muffled            | _     => Shape { edge: :trembling, tail: :squink }
  :radio              | _     => Shape { edge: :jagged, tail: :lightning }
  :cloud              | _     => Shape { edge: :scalloped, tail: :bubbles }
  :telepathy          | _     => Shape { edge: :smooth, tail: :absent }
  :inner_voice        | _     => Shape { edge: :torn, tail: :absent, air: 60 }
  :caption            | _     => Shape { edge: :ruled, tail: :absent, air: 60 }
}

// A tail never puts the speaker in the wrong place, whether or not the script says where that is.
claim every meant: Scene {
  every is_said: Bool {
    match shape_of(treatment_for(meant), is_said and meant.has(:off_panel)).tail {
      :pointed | :bubbles => meant.has(:in_panel)
      :to_border => meant.has(:off_panel)
      :squink => meant.has(:wall)
      :lightning => meant.has(:radio)
      :absent => true
    }
  }
}

pub table slant_of(treatment: Treatment) -> Slant {
  :burst or :song or :radio or :telepathy or :inner_voice => :italic
  else => :upright
}
