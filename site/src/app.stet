import icons { Icon }
import widgets/toasts
import ./verdict { Verdict }
import ./desk
import ./plate { Plate }
import ./questions { Questions }
import ./slip { Slip }

view Page() {
  <main class="guide light">
    <div class="text-page">
      <header>
        <p class="running-head">"A field guide for letterers"</p>
        <h1>"Which Balloon Is This?"</h1>
        <p class="lead">"Type the line, then answer only what the script tells you."</p>
      </header>
      <Slip/>
      <Questions/>
      if desk.reopened is none { <Verdict/> }
      <Controls/>
    </div>
    <Plate/>
    <toasts.ToastList/>
  </main>
}

view Controls() {
  if desk.key.answers.is_empty() { return }
  <div class="row">
    <button class="ghost small" on.click={desk.step_back()}>
      <Icon name={icons.arrow_left}/>"Back"
    </button>
    <button class="ghost small" on.click={desk.start_again()}>
      <Icon name={icons.rotate_ccw}/>"Start again"
    </button>
  </div>
}
