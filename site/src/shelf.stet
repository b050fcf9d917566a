// Where the notebook is kept: in the browser's storage, which all her tabs share.
import storage
import ./entry { sample }
import ./gestures
import ./notebook { Notebook }
import ./rescue

// Earlier versions of the page kept the notebook here. It's used until her next change.
live earlier = storage.slot("notebook", Notebook(sample))

// Only this area outlasts a crash of the browser.
live saved =
  storage.slot("notebook", @earlier.value, area: :unsent, on.outside_change: gestures.forget())

pub live notebook = @saved.value

// Changes the newest saved notebook, which may not be the one that this tab shows.
pub fn change_notebook<R: Owned>(make_change: pure fn(edit Notebook) -> R) -> R {
  // A save replaces whatever is stored, which may have been damaged since this tab last heard.
  @saved.read_again()
  offer_if_unreadable()
  @saved.change(make_change)
}

task watch_for_damage {
  restart on @saved.is_unreadable, @earlier.is_unreadable

  offer_if_unreadable()
}

fn offer_if_unreadable() {
  if @saved.is_unreadable or (@saved.found is none and @earlier.is_unreadable) {
    rescue.offer(Storage.get(:unsent, "notebook") else Storage.get(:local, "notebook") else return)
  }
}
