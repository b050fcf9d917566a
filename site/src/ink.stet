// The pens and colors of each treatment. Widths are in the balloon's units.
import ./balloon { clearance }
import ./house_style { Treatment }

pub const black: Literal = "#2a211a"
const gray: Literal = "#5f564d"
const white: Literal = "#fffefa"

pub data Ink {
  fill: Literal = white,
  letters: Literal = black,
  pen_width: Int = 14,
  outline_width: Int = 11,
  is_dashed: Bool = false,
}

pub table ink_of(treatment: Treatment) -> Ink {
  :whisper                   => Ink { letters: gray, pen_width: 12, is_dashed: true }
  :distant                   => Ink { letters: gray, pen_width: 13, outline_width: 9 }
  :burst or :off_panel_burst => Ink { pen_width: 19, outline_width: 16 }
  :muffled                   => Ink { letters: gray, pen_width: 12 }
  :telepathy                 => Ink { fill: "#42336b", letters: white }
  :inner_voice               => Ink { fill: "#d5ecf5" }
  :caption                   => Ink { fill: "#fbe38a" }
  else                       => Ink {}
}

// Ink spreads to each side of its path, but never across the margin round the words.
claim every treatment: Treatment {
  ink_of(treatment).pen_width + ink_of(treatment).outline_width < 2 * clearance
}
