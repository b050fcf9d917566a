// The slip of script that she types the line on.
import icons { Icon }
import ./cue { Cue }
import ./desk
import ./shelf
import ./terms { answers_in }

// The number of the line that she last typed on, and the edition of the slip that she typed in.
type Typing { line: Int? = none, edition: Int = 0 }

pub view Slip() {
  // A field keeps its history of typing, and Ctrl+Z would replay that on whatever line it then
  // shows. So once she has left the line that she typed on, the slip is drawn in a new edition,
  // whose fields are new.
  var last = Typing {}
  live edition = @last.edition + if @last.line == shelf.notebook.open_number() { 0 } else { 1 }

  // Typing never starts a new edition. Her line gets a new number if it's kept beside another tab's
  // version, so the edition is the one from before the save, and the number is the one after it.
  fn write(typed: Cue) {
    edition_before = @edition
    desk.set_cue(typed)
    @last = Typing { line: shelf.notebook.open_number(), edition: edition_before }
  }

  // If the field that she's in were just replaced, her next letters would answer questions.
  task keep_focus {
    restart on @edition

    for (id, has_focus) in Window.find("#slip :is(input, textarea)", "id") {
      if has_focus { Window.focus(id) }
    }
  }

  <section class="slip" id="slip" aria-label="From the script" key={@edition}>
    <label>
      "Speaker"
      <input
        id="speaker"
        value={desk.cue.speaker}
        on.input={write(Cue { ..desk.cue, speaker: value })}
      />
    </label>
    <label>
      "Direction"
      <input
        id="direction"
        value={desk.cue.direction}
        on.input={write(Cue { ..desk.cue, direction: value })}
      />
    </label>
    <label>
      "Where"
      <input
        id="location"
        value={desk.cue.location}
        on.input={write(Cue { ..desk.cue, location: value })}
      />
    </label>
    <label class="wording">
      "The line"
      <textarea
        id="wording"
        dir="auto"
        placeholder="Type the dialogue here"
        value={desk.cue.wording}
        on.input={write(Cue { ..desk.cue, wording: value })}
      ></textarea>
    </label>
    if not answers_in(desk.cue.direction).is_empty() {
      <button class="link use-direction" on.click={desk.use_direction()}>
        <Icon name={icons.corner_down_right}/>"Use the direction"
      </button>
    }
  </section>
}
