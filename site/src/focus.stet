// Where the focus and the window go after she has done something.

// The step is the open line's question or its result.
pub fn on_step() { Window.focus("step") }

pub fn on_wording() { Window.focus("wording") }

// She may be far down the notebook. If the window can't show all of these, the later ones win.
pub fn scroll_to_open_line() {
  Window.scroll_to("slip")
  Window.scroll_into_view("whole-step")
  Window.scroll_into_view("step")
}
