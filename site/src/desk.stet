// The line that's being worked on, how far the key has got with it, and what she can do.
import widgets/toasts
import ./cue { Cue }
import ./entry { Entry, outcomes_of }
import ./evidence { possible }
import ./facts { Question }
import ./focus
import ./gestures
import ./house_style { Treatment }
import ./key { Key, Move, next_question }
import ./shelf { change_notebook }

pub live entry = shelf.notebook.entries[shelf.notebook.open]
pub live cue = @entry.cue
pub live key = @entry.key()

// Without their cues most lines are alike, and typing changes none, so little has to be worked out.
live without_cues = shelf.notebook.entries.map(it => it.without_cue())
pub live outcomes = outcomes_of(@without_cues)
pub live outcome = @outcomes[shelf.notebook.open]
pub live unfinished = @outcomes.count(it => it is :unfinished)

pub live remaining = possible(@key.answers)
pub live would_remain = if gestures.considered is some(move) { left_by(move) } else { @remaining }

pub live asking = if gestures.reopened is none {
  next_question(@key.answers)
} else {
  gestures.reopened
}

pub fn set_cue(typed: Cue) { revise(Entry { ..@entry, cue: typed }) }

pub fn left_by(move: Move) -> List<Treatment> { possible(@key.after(move).answers) }

pub fn make(move: Move) { move_to(@key.after(move)) }

pub fn step_back() { move_to(@key.without_last()) }

pub fn start_again() { move_to(Key.afresh([])) }

pub fn use_direction() {
  revise(Entry.directed(@cue))
  resume()
}

pub fn reopen(question: Question) {
  gestures.reopen(question)
  focus.on_step()
}

// Goes on with the line's next question or its result, and gives up any change that's half made.
pub fn resume() {
  gestures.forget()
  focus.on_step()
}

pub fn start_new_line() {
  change_notebook(it => it.turn_to_blank())
  gestures.forget()
  focus.on_wording()
}

pub fn add_lines(added: [Entry]) {
  change_notebook(it => it.add(added))
  show_open_line()
}

pub fn turn_to(seen: Entry, seen_at: Int) {
  change_notebook(it => it.turn_to(seen, seen_at))
  show_open_line()
}

// It counts from the line that she sees, though another tab may have opened a different one.
pub fn turn_to_unfinished() {
  (seen, seen_at) = (@entry, shelf.notebook.open)
  change_notebook(it => {
    it.turn_to(seen, seen_at)
    it.turn_to_unfinished()
  })

  show_open_line()
}

fn show_open_line() {
  resume()
  focus.scroll_to_open_line()
}

pub action remove_line(seen: Entry, seen_at: Int) {
  overlap if running

  removal = change_notebook(it => it.remove(seen, seen_at)) else return
  gestures.forget()
  if await toasts.show_with_button("The line was removed.", "Undo") {
    _ = change_notebook(it => it.put_back(seen, removal.gap))
  }
}

pub action clear_notebook() {
  overlap if running

  cleared = change_notebook(it => it.clear())
  gestures.forget()
  focus.on_wording()

  // A whole issue's work may hang on this offer, so it stays until she dismisses it.
  if await toasts.show_with_button("The notebook was cleared.", "Undo", duration: 0s) {
    // This lets the focus go back from the notice first, since its field may be replaced.
    await next_draw()
    change_notebook(it => it.restore(cleared))
  }
}

fn revise(revised: Entry) {
  seen = shelf.notebook.sight_open_line()
  change_notebook(it => it.revise(seen, revised))
}

fn move_to(next: Key) {
  revise(@entry.with_key(next))
  resume()
}
