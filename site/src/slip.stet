// The slip of script that she types the line on.
import icons { Icon }
import ./cue { Cue }
import ./desk
import ./terms { answers_in }

pub view Slip() {
  // If the field that she's in were just replaced, her next letters would answer questions.
  task keep_focus {
    restart on desk.slip_key

    for (id, has_focus) in Window.find("#slip :is(input, textarea)", "id") {
      if has_focus { Window.focus(id) }
    }
  }

  <section class="slip" id="slip" aria-label="From the script" key={desk.slip_key}>
    <label>
      "Speaker"
      <input
        id="speaker"
        value={desk.cue.speaker}
        on.input={desk.set_cue(Cue { ..desk.cue, speaker: value })}
      />
    </label>
    <label>
      "Direction"
      <input
        id="direction"
        value={desk.cue.direction}
        on.input={desk.set_cue(Cue { ..desk.cue, direction: value })}
      />
    </label>
    <label>
      "Where"
      <input
        id="location"
        value={desk.cue.location}
        on.input={desk.set_cue(Cue { ..desk.cue, location: value })}
      />
    </label>
    <label class="wording">
      "The line"
      <textarea
        id="wording"
        dir="auto"
        placeholder="Type the dialogue here"
        value={desk.cue.wording}
        on.input={desk.set_cue(Cue { ..desk.cue, wording: value })}
      ></textarea>
    </label>
    if not answers_in(desk.cue.direction).is_empty() {
      <button class="link use-direction" on.click={desk.use_direction()}>
        <Icon name={icons.corner_down_right}/>"Use the direction"
      </button>
    }
  </section>
}
