// The notebook's list of lines.
import icons { Icon }
import ./desk
import ./notebook { Entry }

pub view Lines() {
  live notes = desk.notebook.notes()

  <section class="lines" aria-label="Notebook">
    <header>
      <h2 class="running-head">"Your notebook"</h2>
      if @notes.size > 1 {
        <button class="ghost small" on.click={desk.copy_note(@notes.join("\n\n* * *\n\n"))}>
          <Icon name={icons.clipboard}/>"Copy {@notes.size} queries as one note"
        </button>
      }
    </header>
    <ul tabindex="-1">
      for at, entry in desk.notebook.entries key at { <Line at={at} entry={entry}/> }
    </ul>
  </section>
}

view Line(at: Int, entry: Entry) {
  <li>
    <button
      class="plain entry"
      aria-current={at == desk.notebook.open}
      on.click={desk.turn_to(entry, at)}
    >
      <span class="words" dir="auto">
        if entry.cue.has_words() { {entry.cue.wording} } else { "(no words yet)" }
      </span>
      match entry.outcome() {
        :named(treatment) => <span class="result">{treatment.title}</span>
        :queried(_) => <span class="result queried">"Ask the writer"</span>
        :unfinished => <span class="result">"Unfinished"</span>
      }
    </button>
    // The second half of a double click would land on the line that has moved up.
    <button
      class="ghost icon small"
      aria-label="Remove line {at + 1}"
      on.click={if event.click_count < 2 { desk.remove_line(entry, at) }}
    >
      <Icon name={icons.x}/>
    </button>
  </li>
}
