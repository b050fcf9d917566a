// What the guide says about each treatment.
import ./house_style { Treatment }

pub table gloss(treatment: Treatment) -> Str {
  :speech          => "said in plain sight"
  :off_panel       => "said out of sight"
  :whisper         => "faint, and in sight"
  :distant         => "faint, and out of sight"
  :burst           => "shouted in sight"
  :off_panel_burst => "shouted out of sight"
  :song            => "sung in sight"
  :off_panel_song  => "sung out of sight"
  :muffled         => "through a wall"
  :radio           => "over a radio or phone"
  :cloud           => "the thinker is in sight"
  :telepathy       => "sent mind to mind"
  :inner_voice     => "the thinker is unseen"
  :caption         => "narration"
}

pub table field_marks(treatment: Treatment) -> Str {
  :speech          => "A smooth oval, with a short tail that points at the speaker’s mouth."
  :off_panel       => "A smooth oval, whose long tail runs to the border and is cut off there."
  :whisper         => "An oval and a tail drawn in dashes, with gray lettering."
  :distant         => "No tail. Small gray lettering floats in a thin outline that’s too big for it."
  :burst           => "Long, uneven spikes in a heavy line, around bold italics. The tail points at the speaker."
  :off_panel_burst => "Long, uneven spikes in a heavy line, around bold italics. The tail runs to the border."
  :song            => "A wavy outline around italics, with a note on each side. The tail points at the singer."
  :off_panel_song  => "A wavy outline around italics, with a note on each side. The tail runs to the border."
  :muffled         => "A trembling outline. The tail ends in a small star, or squink, on the wall."
  :radio           => "An even, jagged edge, with italics and a lightning bolt for a tail."
  :cloud           => "A scalloped edge. Three shrinking bubbles lead to the head, not the mouth."
  :telepathy       => "White italics in a dark, tailless oval that gives off rays."
  :inner_voice     => "A pale blue box of italics, torn along the bottom like a page from a diary."
  :caption         => "A yellow box with square corners and no tail."
}

pub table habitat(treatment: Treatment) -> Str {
  :speech          => "Abundant wherever someone we can see speaks in an ordinary voice."
  :off_panel       => "Common in reaction shots, when an ordinary voice is just outside the frame."
  :whisper         => "Keeps close to someone we can see, who is speaking under their breath."
  :distant         => "Drifts in through the open air from someone faint and unseen."
  :burst           => "Erupts from someone we can see, who is shouting in the open air."
  :off_panel_burst => "Breaks in through the open air from someone shouting outside the frame."
  :song            => "Rises from someone we can see, who is singing in the open air."
  :off_panel_song  => "Floats in through the open air from someone singing outside the frame."
  :muffled         => "Walls, doors and floorboards, however loud the voice behind them."
  :radio           => "Radios, phones and loudspeakers, however loud the voice that they carry."
  :cloud           => "Hovers over someone we can see, whose thought goes no further."
  :telepathy       => "Passes from one mind to another, whether or not we see the sender."
  :inner_voice     => "Carries a private thought over panels in which the thinker doesn’t appear."
  :caption         => "Wherever a narrator speaks to the reader, unheard by anyone in the scene."
}
