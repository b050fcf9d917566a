// The notice of a notebook that couldn't be read. It holds the text, since her next save replaces
// what's stored.
import browser
import icons { Icon }
import ./focus

var offered = List<Text>()
var dismissed = List<Text>()

pub fn offer(text: Str) {
  if not @offered.has(text) and not @dismissed.has(text) { @offered.push(text) }
}

fn save_offered() {
  for text in @offered {
    Files.download(File([text], "unreadable-notebook.txt", type: "text/plain"))
  }
}

fn dismiss() {
  @dismissed.extend(@offered)
  @offered.clear()
  focus.on_step()
}

pub view Rescue() {
  if @offered.is_empty() { return }
  <section class="rescue" role="alert">
    <h2>"Your saved notebook couldn’t be read."</h2>
    <p>
      "To rescue your lines, save its text as a file before you dismiss this or leave the page."
    </p>
    <div class="row">
      <button class="primary small" on.click={save_offered()}>
        <Icon name={icons.download}/>"Save the stored text"
      </button>
      <button class="ghost small" on.click={dismiss()}>"Dismiss"</button>
    </div>
  </section>
}
