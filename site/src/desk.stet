// The state of the page: the line that's being worked on, and how far the key has got with it.
import storage
import widgets/toasts
import ./cue { Cue }
import ./entry { Entry, outcomes_of, sample }
import ./evidence { possible }
import ./house_style { Treatment }
import ./key { Key, Move, next_question }
import ./lettering { Row, letter }
import ./notebook { Notebook }
import ./rescue
import ./script { Question }
import ./specimen { slant_of }

// Earlier versions of the page kept the notebook here. It's used until her next change.
live earlier = storage.slot("notebook", Notebook(sample))

// Only this area outlasts a crash of the browser.
live saved =
  storage.slot("notebook", @earlier.value, area: :unsent, on.outside_change: forget_gestures())

pub live notebook = @saved.value
pub live entry = @notebook.entries[@notebook.open]
pub live cue = @entry.cue
pub live key = @entry.key()

// These aren't used for their notes, so they can leave out the cues. Typing then changes no
// outcome, and most lines are alike.
live answered = @notebook.entries.map(it => Entry { ..it, cue: Cue {} })
pub live outcomes = outcomes_of(@answered)
pub live unfinished = @outcomes.count(it => it is :unfinished)

// An earlier question whose answer she's thinking of changing.
pub var reopened: Question? = none

// The move under her pointer. The plate fades whatever it would rule out.
var considered: Move? = none

// A field keeps its history of typing, and Ctrl+Z would replay that on whatever line it then shows.
// So the slip's key changes, which gives it new fields, when she leaves the line that she typed on.
var typed_on: Int? = none
var typed_key = 0
pub live slip_key = if @typed_on == @notebook.open_number() { @typed_key } else { @typed_key + 1 }

pub live remaining = possible(@key.answers)
pub live would_remain = if @considered is some(move) { left_by(move) } else { @remaining }
pub live asking = if @reopened is none { next_question(@key.answers) } else { @reopened }

live shown_wording: Text = if @cue.has_words() { @cue.wording } else { "Your words go here." }
live upright_rows = letter(@shown_wording, :upright)
live italic_rows = letter(@shown_wording, :italic)

pub fn rows_for(treatment: Treatment) -> List<Row> {
  if slant_of(treatment) == :italic { @italic_rows } else { @upright_rows }
}

// Her line gets a new number if it's kept beside another tab's version, but she hasn't left it.
pub fn set_cue(typed: Cue) {
  @typed_key = @slip_key
  revise(Entry { ..@entry, cue: typed })
  @typed_on = @notebook.open_number()
}

pub fn left_by(move: Move) -> List<Treatment> { possible(@key.after(move).answers) }

pub fn consider(move: Move?) { @considered = move }

pub fn make(move: Move) { move_to(@key.after(move)) }

pub fn step_back() { move_to(@key.without_last()) }

pub fn start_again() { move_to(Key.afresh([])) }

pub fn use_direction() {
  revise(Entry.directed(@cue))
  reopen(none)
}

pub fn reopen(question: Question?) {
  forget_gestures()
  @reopened = question
  Window.focus("step")
}

pub fn start_new_line() {
  change_notebook(it => it.turn_to_blank())
  forget_gestures()
  Window.focus("wording")
}

pub fn add_lines(added: [Entry]) {
  change_notebook(it => it.add(added))
  show_open_line()
}

pub fn turn_to(seen: Entry, seen_at: Int) {
  change_notebook(it => it.turn_to(seen, seen_at))
  show_open_line()
}

// It counts from the line that she sees, though another tab may have opened a different one.
pub fn turn_to_unfinished() {
  (seen, seen_at) = (@entry, @notebook.open)
  change_notebook(it => {
    it.turn_to(seen, seen_at)
    it.turn_to_unfinished()
  })

  show_open_line()
}

// She may be far down the notebook. If the window can't show all of these, the later ones win.
fn show_open_line() {
  reopen(none)
  Window.scroll_to("slip")
  Window.scroll_into_view("whole-step")
  Window.scroll_into_view("step")
}

pub action remove_line(seen: Entry, seen_at: Int) {
  overlap if running

  removal = change_notebook(it => it.remove(seen, seen_at)) else return
  forget_gestures()
  if await toasts.show_with_button("The line was removed.", "Undo") {
    _ = change_notebook(it => it.put_back(seen, removal.gap))
  }
}

pub action clear_notebook() {
  overlap if running

  cleared = change_notebook(it => it.clear())
  forget_gestures()
  Window.focus("wording")

  // A whole issue's work may hang on this offer, so it stays until she dismisses it.
  if await toasts.show_with_button("The notebook was cleared.", "Undo", duration: 0s) {
    // This lets the focus go back from the notice first, since its field may be replaced.
    await next_draw()
    change_notebook(it => it.restore(cleared))
  }
}

task watch_for_damage {
  restart on @saved.is_unreadable, @earlier.is_unreadable

  offer_if_unreadable()
}

// A save replaces whatever is stored, which may have been damaged since this tab last heard.
fn change_notebook<R: Owned>(make_change: pure fn(edit Notebook) -> R) -> R {
  @saved.read_again()
  offer_if_unreadable()
  @saved.change(make_change)
}

fn offer_if_unreadable() {
  if @saved.is_unreadable or (@saved.found is none and @earlier.is_unreadable) {
    rescue.offer(Storage.get(:unsent, "notebook") else Storage.get(:local, "notebook") else return)
  }
}

fn forget_gestures() {
  @reopened = none
  @considered = none
}

fn revise(revised: Entry) {
  seen = @notebook.sight_open_line()
  change_notebook(it => it.revise(seen, revised))
}

fn move_to(next: Key) {
  revise(@entry.with_key(next))
  reopen(none)
}

pub action copy_note(note: Text) {
  queue if running

  if await Clipboard.write(note) {
    toasts.show("Copied, ready to send to the writer.", kind: :success)
  } else {
    toasts.show("This browser wouldn’t copy it. Select the note and copy it by hand.", kind: :error)
  }
}
