// Where the key ends: with a name, or with a note to the writer.
import icons { Icon }
import widgets/toasts
import ./account { Account }
import ./desk
import ./query { draft_note }

pub view Verdict() {
  if desk.remaining is [only] {
    <section class="verdict named">
      <hgroup>
        <p class="running-head">"Identified · Figure {only.number()}"</p>
        <h2 id="step" tabindex="-1">{only.title}</h2>
      </hgroup>
      <Account treatment={only}/>
      if desk.key.answers.any(answer => answer is :unknown(_)) {
        <p class="no-query">
          "No need to ask the writer: what the script leaves out makes no difference."
        </p>
      }
    </section>
  } else if draft_note(desk.cue, desk.key.answers) is some(note) {
    <section class="verdict open">
      <header>
        <h2 id="step" tabindex="-1">"A query for the writer"</h2>
        <button class="primary small" on.click={copy_note(note)}>
          <Icon name={icons.clipboard}/>"Copy note"
        </button>
      </header>
      <p class="note">{note}</p>
      <p class="afterward">
        "When the reply comes, change the answers in blue to name the balloon."
      </p>
    </section>
  }
}

pub action copy_note(note: Text) {
  queue if running

  if await Clipboard.write(note) {
    toasts.show("Copied, ready to send to the writer.", kind: :success)
  } else {
    toasts.show("This browser wouldn’t copy it. Select the note and copy it by hand.", kind: :error)
  }
}
