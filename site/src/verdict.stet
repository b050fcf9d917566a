// Where the key ends: with a name, or with a note to the writer.
import icons { Icon }
import ./account { Account }
import ./copying
import ./desk
import ./house_style { Treatment }

pub view Verdict() {
  match desk.outcome {
    :named(treatment) => <Named treatment={treatment}/>
    :queried => <Queried note={desk.entry.note() else panic("a queried line has a note")}/>
    :unfinished => {}
  }
}

view Named(treatment: Treatment) {
  <section class="verdict named" id="whole-step">
    <header>
      <hgroup>
        <p class="running-head">"Identified · Figure {treatment.number()}"</p>
        <h2 id="step" tabindex="-1">{treatment.title}</h2>
      </hgroup>
      <NextUnfinished/>
    </header>
    if desk.key.answers.any(answer => answer is :unknown(_)) {
      <p class="no-query">
        "No need to ask: what the script leaves out couldn’t change the treatment."
      </p>
    }
    <Account treatment={treatment}/>
  </section>
}

view Queried(note: Str) {
  <section class="verdict open" id="whole-step">
    <header>
      <h2 id="step" tabindex="-1">"A query for the writer"</h2>
      <button class="primary small" on.click={copying.copy_note(note)}>
        <Icon name={icons.clipboard}/>"Copy note"
      </button>
      <NextUnfinished/>
    </header>
    <p class="note">{note}</p>
    <p class="afterward">"When the reply comes, change the answers in blue."</p>
  </section>
}

// The notebook has this button too, but on a phone that's below the plate.
view NextUnfinished() {
  if desk.unfinished > 0 {
    <button class="small next" on.click={desk.turn_to_unfinished()}>
      <Icon name={icons.arrow_right}/>"Next unfinished"
    </button>
  }
}
