// Where she pastes a script, and sees how it's read before any of it is added.
import icons { Icon }
import widgets/dialog
import ./desk
import ./entry { Entry }
import ./reading { Passage, cues_of, lines_of, read_script }

const example_cue = "MARA (off, faint): Is anybody down there?"

// These outlast the dialog, so that closing it loses none of her mending.
var draft = ""
var is_plain_by_default = true

pub view Pasting(on.close) {
  live passages = read_script(@draft)
  live cues = cues_of(@passages)

  fn add() {
    desk.add_lines(@cues.map(cue => Entry.pasted(cue, @is_plain_by_default)))
    @draft = ""
    @is_plain_by_default = true
    on.close()
  }

  <dialog.Dialog class="pasting" aria-labelledby="pasting-title" on.close={on.close()}>
    <div class="contents">
      <header>
        <h2 id="pasting-title">"Paste a script"</h2>
        <button class="ghost icon" aria-label="Close" on.click={on.close()}>
          <Icon name={icons.x}/>
        </button>
      </header>
      <textarea
        aria-label="The script"
        placeholder="PAGE FOUR\nPanel 1\n1. {example_cue}"
        spellcheck="false"
        autofocus
        value={edit @draft}
      ></textarea>
      <section class="preview" aria-label="Preview" tabindex="0">
        <p class="found" role="status">
          if @passages.is_empty() {
            "Paste the writer’s text, and see here how it’s read."
          } else {
            "{@cues.size.with_noun("balloon", "balloons")}, "
            "{lines_of(:heading, @passages).size.with_noun("heading", "headings")} and "
            "{lines_of(:left_out, @passages).size.with_noun("line", "lines")} left out"
          }
        </p>
        if @cues.is_empty() and not @draft.is_empty() { <NoBalloons/> }
        <ol>
          for at, passage in @passages key at { <Previewed passage={passage}/> }
        </ol>
      </section>
      <footer>
        <label>
          <input type="checkbox" checked={edit @is_plain_by_default}/>
          "No direction means plain speech"
        </label>
        <button class="primary" disabled={@cues.is_empty()} on.click={add()}>
          "Add to notebook"
        </button>
      </footer>
    </div>
  </dialog.Dialog>
}

view NoBalloons() {
  <p class="no-balloons">
    <b>"No balloons were found."</b>
    " Each starts with a cue, which is a name in capitals, any direction, and a colon:"
    <samp>{example_cue}</samp>
  </p>
}

view Previewed(passage: Passage) {
  match passage.kind {
    :balloon(cue) => <li class="taken">
      <span class="kind">"Balloon"</span>
      <div>
        <p class="cue">{cue.reference()}</p>
        <p class="text">{cue.wording}</p>
      </div>
    </li>
    :heading => <li class="heading">
      <span class="kind">"Heading"</span>
      <p class="text">{passage.lines.join("\n")}</p>
    </li>
    :left_out => <li class="left-out">
      <span class="kind">"Left out"</span>
      <p class="text">{passage.lines.join("\n")}</p>
    </li>
  }
}
