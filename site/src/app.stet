import icons { Icon }
import widgets/toasts
import ./copying { BrowserCopier, Copier }
import ./desk
import ./gestures
import ./keyboard
import ./lines { Lines }
import ./pasting { Pasting }
import ./plate { Plate }
import ./questions { Questions }
import ./rescue { Rescue }
import ./shelf
import ./slip { Slip }
import ./verdict { Verdict }

with Copier = BrowserCopier {}

view Page() {
  var is_pasting = false

  <main class="guide light" on.keydown={keyboard.press(event)}>
    <div class="text-page">
      <header class="masthead">
        <p class="running-head">"A field guide for letterers"</p>
        <h1>"Which Balloon Is This?"</h1>
        <p class="lead">"Type the line, then answer only what the script tells you."</p>
        <button class="small" on.click={@is_pasting = true}>
          <Icon name={icons.clipboard_paste}/>"Paste a script"
        </button>
      </header>
      <Rescue/>
      <Slip/>
      <Questions/>
      if gestures.reopened is none { <Verdict/> }
      <Controls/>
      if shelf.notebook.entries.size > 1 { <Lines/> }
    </div>
    <Plate/>
    if @is_pasting { <Pasting on.close={@is_pasting = false}/> }
    <toasts.ToastList/>
  </main>
}

view Controls() {
  live is_at_start = desk.key.answers.is_empty()

  <div class="row">
    <button class="ghost small" disabled={@is_at_start} on.click={desk.step_back()}>
      <Icon name={icons.arrow_left}/>"Back"
    </button>
    <button class="ghost small" disabled={@is_at_start} on.click={desk.start_again()}>
      <Icon name={icons.rotate_ccw}/>"Start again"
    </button>
    <button class="ghost small end" on.click={desk.start_new_line()}>
      <Icon name={icons.plus}/>"Next line"
    </button>
  </div>
}
