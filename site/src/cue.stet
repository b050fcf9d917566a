import json { Json }
import ./spaces { is_visible }

// A line of script, just as the letterer typed it.
pub data Cue is Json {
  wording: Text = "",
  speaker: Text = "",
  direction: Text = "",
  location: Text = "",
}

pub fn Cue.has_words(self) -> Bool { is_visible(@wording) }

pub fn Cue.speaker_name(self) -> Text {
  if @speaker.is_blank() { "the speaker" } else { @speaker.trim() }
}

// Says which line this is, as in "Page 4, Mara (off, faint)", with whatever has been filled in.
pub fn Cue.reference(self) -> Text {
  who_and_where = [@location.trim(), @speaker.trim()].filter(part => not part.is_empty()).join(", ")
  if @direction.is_blank() { return who_and_where }
  direction = @direction.trim()
  bracketed: Text = if direction.starts_with("(") { direction } else { "({direction})" }
  "{who_and_where} {bracketed}".trim()
}

expect Cue { speaker: "Mara ", direction: "off", location: "4.2" }.reference() == "4.2, Mara (off)"
expect Cue { direction: "(off)" }.reference() == "(off)"
expect Cue {}.reference() == ""
