// The open line's words as rows of lettering. All the specimens share these two sets.
import ./desk
import ./house_style { Treatment }
import ./lettering { Row, letter }
import ./specimen { slant_of }

live wording: Text = if desk.cue.has_words() { desk.cue.wording } else { "Your words go here." }
live upright_rows = letter(@wording, :upright)
live italic_rows = letter(@wording, :italic)

pub fn rows_for(treatment: Treatment) -> List<Row> {
  if slant_of(treatment) == :italic { @italic_rows } else { @upright_rows }
}
