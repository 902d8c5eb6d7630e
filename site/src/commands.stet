// The keyboard's shortcuts.
import widgets/shortcuts { Command }
import ./calling
import ./game
import ./rules/ducks { Brood }
import ./rules/hillside { pond }

pub type Shortcut = pause | skip | choose(Brood?) | call_home

pub const commands: List<Command<Shortcut>> = [
  Command { id: :pause, label: "Pause or resume", keys: "p" },
  Command { id: :skip, label: "Skip to evening", keys: "e" },
  Command { id: :choose(:blue), label: "Choose the blue brood", keys: "1" },
  Command { id: :choose(:violet), label: "Choose the violet brood", keys: "2" },
  Command { id: :choose(:red), label: "Choose the red brood", keys: "3" },
  Command { id: :choose(none), label: "Choose the whole flock", keys: "a" },
  Command { id: :call_home, label: "Call them to the yard", keys: "y" },
]

var listener = shortcuts.Listener()

pub fn press(key: KeyEvent) {
  if game.phase != :growing { return }
  shortcut = @listener.press(key, commands) else return
  match shortcut {
    :pause => game.toggle_pause()
    :skip => game.skip_to_evening()
    :choose(brood) => calling.choose(brood)
    :call_home => calling.call_to(pond)
  }
}
