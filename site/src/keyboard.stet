// Each move can be made by typing the letter that's printed beside it.
import widgets/shortcuts
import ./desk
import ./evidence { choices }
import ./gestures
import ./key { Move }

const letters: List<shortcuts.Keys> = ["a", "b", "c", "d", "e"]

var listener = shortcuts.Listener()

pub fn press(event: KeyEvent) {
  question = desk.asking else return
  if event.key == "Escape" and gestures.reopened is not none { return desk.resume() }

  // A key that's held down would answer every question in turn.
  if event.repeat { return }
  answers = choices(question)
  var commands = List.filled_by(answers.size, at => {
    shortcuts.Command {
      id: Move.answer(answers[at]),
      label: answers[at].label(),
      keys: letters[at],
    }
  })

  if gestures.reopened is none {
    commands.push(shortcuts.Command {
      id: :ordinary_rest,
      label: "The rest is ordinary",
      keys: "o",
    })
  }

  if @listener.press(event, commands) is some(move) { desk.make(move) }
}
