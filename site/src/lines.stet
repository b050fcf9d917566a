// The notebook's list of lines.
import icons { Icon }
import ./copying
import ./desk
import ./entry { Entry, Outcome }
import ./shelf

pub view Lines() {
  live named = desk.outcomes.count(it => it is :named(_))
  live queried = desk.outcomes.count(it => it is :queried)

  <section class="lines" aria-label="Notebook">
    <header>
      <h2 class="running-head">"Your notebook"</h2>
      <p class="counts">"{@named} named, {@queried} queried, {desk.unfinished} unfinished"</p>
    </header>
    <div class="row tools">
      <button
        class="ghost small"
        disabled={desk.unfinished == 0}
        on.click={desk.turn_to_unfinished()}
      >
        <Icon name={icons.arrow_right}/>"Next unfinished"
      </button>
      if @queried > 1 {
        <button
          class="ghost small"
          on.click={copying.copy_note(shelf.notebook.notes().join("\n\n* * *\n\n"))}
        >
          <Icon name={icons.clipboard}/>"Copy {@queried} queries as one note"
        </button>
      }
      <button class="ghost small end" on.click={desk.clear_notebook()}>
        <Icon name={icons.eraser}/>"Clear notebook"
      </button>
    </div>
    <ul tabindex="-1">
      for at, entry in shelf.notebook.entries key at {
        <Line
          at={at}
          entry={entry}
          outcome={desk.outcomes[at]}
          divider={shelf.notebook.divider_above(at)}
        />
      }
    </ul>
  </section>
}

view Line(at: Int, entry: Entry, outcome: Outcome, divider: Text?) {
  <li>
    if divider is some(location) { <h3>{location}</h3> }
    <button
      class="plain entry"
      aria-current={at == shelf.notebook.open}
      on.click={desk.turn_to(entry, at)}
    >
      if not entry.cue.speaker.is_blank() { <span class="speaker">{entry.cue.speaker}</span> }
      <span class="words" dir="auto">
        if entry.cue.has_words() { {entry.cue.wording} } else { "(no words yet)" }
      </span>
      match outcome {
        :named(treatment) => <span class="result">{treatment.title}</span>
        :queried => <span class="result queried">"Ask the writer"</span>
        :unfinished => <span class="result">"Unfinished"</span>
      }
    </button>
    // The second half of a double click would land on the line that has moved up.
    <button
      class="ghost icon small"
      aria-label="Remove line {at + 1}"
      on.click={if event.click_count < 2 { desk.remove_line(entry, at) }}
    >
      <Icon name={icons.x}/>
    </button>
  </li>
}
