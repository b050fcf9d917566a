// Copies a note for her to send to the writer.
import widgets/toasts

// A test can't make the browser refuse its clipboard, so it puts its own in this port's place.
pub port Copier {
  write(text: Str) within forever -> copied | refused
}

pub data BrowserCopier {}

pub BrowserCopier is Copier {
  fn write(self, text: Str) -> Copier.write {
    if await Clipboard.write(text) { :copied } else { :refused }
  }
}

pub action copy_note(note: Text) {
  queue if running

  if await Copier.write(note) is :copied {
    toasts.show("Copied, ready to send to the writer.", kind: :success)
  } else {
    toasts.show("This browser wouldn’t copy it. Select the note and copy it by hand.", kind: :error)
  }
}
