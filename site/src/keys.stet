// The keyboard shortcuts.
import widgets/shortcuts { Command }
import ./desk
import ./rules/night { Question }

pub type Action = undo | redo | answer(Question, Bool)

pub fn commands() -> List<Command<Action>> {
  var found: List<Command<Action>> = [
    Command { id: :undo, label: "Undo", keys: "mod+z" },
    Command { id: :redo, label: "Redo", keys: "mod+shift+z" },
  ]

  if are_replies_showing() and desk.progress.step is :asking(asking) {
    found.push(Command { id: :answer(asking.question, true), label: "Yes", keys: "y" })
    found.push(Command { id: :answer(asking.question, false), label: "No", keys: "n" })
  }

  found
}

// Y and N stand for two buttons, so they do nothing while those are out of sight.
fn are_replies_showing() -> Bool { not Window.find("[aria-keyshortcuts=Y]", "").is_empty() }

pub fn run(chosen: Action) {
  match chosen {
    :undo => desk.undo()
    :redo => desk.redo()
    :answer(question, is_yes) => desk.say(:answer(question, is_yes))
  }
}
