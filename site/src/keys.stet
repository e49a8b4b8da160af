// The keyboard shortcuts.
import widgets/shortcuts { Command }
import ./choices
import ./rules/food { Food }
import ./session

pub type Shortcut = add(Food) | take_back(Food) | main_choice

pub const commands: List<Command<Shortcut>> = [
  Command { id: :add(Food { peanuts: 1 }), label: "Add a peanut", keys: "p" },
  Command { id: :add(Food { cheese: 1 }), label: "Add cheese", keys: "c" },
  Command { id: :take_back(Food { peanuts: 1 }), label: "Take back a peanut", keys: "shift+p" },
  Command { id: :take_back(Food { cheese: 1 }), label: "Take back cheese", keys: "shift+c" },
  Command { id: :main_choice, label: "Make the offer, or do the next thing", keys: "n" },
]

var listener = shortcuts.Listener()

pub fn press(event: KeyEvent) {
  // A key that's held down would otherwise rush through choices that you hadn't read.
  if event.repeat {
    if event.key == "Enter" { event.prevent_default() }
    return
  }

  match @listener.press(event, commands) else return {
    :add(morsel) => session.add(morsel)
    :take_back(morsel) => session.take_back(morsel)
    :main_choice => if choices.main_choice(session.now, session.saucer) is some(choice) {
      session.play(choice.move)
    }
  }
}
