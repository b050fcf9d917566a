// Each answer can be given by typing the letter that's printed beside it.
import widgets/shortcuts
import ./desk
import ./evidence { choices }

const letters: List<shortcuts.Keys> = ["a", "b", "c", "d", "e"]

var listener = shortcuts.Listener()

pub fn press(event: KeyEvent) {
  question = desk.asking else return
  if event.key == "Escape" and desk.reopened is not none { return desk.reopen(none) }

  // A key that's held down would answer every question in turn.
  if event.repeat { return }
  answers = choices(question)
  commands = List.filled_by(answers.size, at => {
    shortcuts.Command { id: answers[at], label: answers[at].label(), keys: letters[at] }
  })

  if @listener.press(event, commands) is some(answer) { desk.make(:answer(answer)) }
}
