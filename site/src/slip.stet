// The slip of script that she types the line on.
import ./cue { Cue }
import ./desk

pub view Slip() {
  <section class="slip" aria-label="From the script">
    <label>
      "Speaker"
      <input value={desk.cue.speaker} on.input={desk.set_cue(Cue { ..desk.cue, speaker: value })}/>
    </label>
    <label>
      "Direction"
      <input
        value={desk.cue.direction}
        on.input={desk.set_cue(Cue { ..desk.cue, direction: value })}
      />
    </label>
    <label>
      "Where"
      <input
        value={desk.cue.location}
        on.input={desk.set_cue(Cue { ..desk.cue, location: value })}
      />
    </label>
    <label class="wording">
      "The line"
      <textarea
        id="wording"
        dir="auto"
        placeholder="Type the dialogue here"
        value={desk.cue.wording}
        on.input={desk.set_cue(Cue { ..desk.cue, wording: value })}
      ></textarea>
    </label>
  </section>
}
