// How each treatment is drawn.
import ./balloon { Shape }
import ./facts { Scene }
import ./house_style { Treatment, treatment_for }
import ./lettering { Slant }

pub table shape_of(treatment: Treatment) -> Shape {
  :speech or :whisper => Shape { edge: :smooth, tail: :pointed }
  :off_panel          => Shape { edge: :smooth, tail: :to_border }
  :distant            => Shape { edge: :smooth, tail: :absent, air: 110, least_panel_width: 1700 }
  :burst              => Shape { edge: :spiked, tail: :pointed }
  :off_panel_burst    => Shape { edge: :spiked, tail: :to_border }
  :song               => Shape { edge: :wavy, tail: :pointed }
  :off_panel_song     => Shape { edge: :wavy, tail: :to_border }
  :muffled            => Shape { edge: :trembling, tail: :squink }
  :radio              => Shape { edge: :jagged, tail: :lightning }
  :cloud              => Shape { edge: :scalloped, tail: :bubbles }
  :telepathy          => Shape { edge: :smooth, tail: :absent }
  :inner_voice        => Shape { edge: :torn, tail: :absent, air: 60 }
  :caption            => Shape { edge: :ruled, tail: :absent, air: 60 }
}

// A tail never puts the speaker anywhere but where the writer meant.
claim every meant: Scene {
  match shape_of(treatment_for(meant)).tail {
    :pointed | :bubbles => meant.has(:in_panel)
    :to_border => meant.has(:off_panel)
    :squink => meant.has(:wall)
    :lightning => meant.has(:radio)
    :absent => true
  }
}

pub table slant_of(treatment: Treatment) -> Slant {
  :burst or :off_panel_burst or :song or :off_panel_song => :italic
  :radio or :telepathy or :inner_voice => :italic
  else                                 => :upright
}
