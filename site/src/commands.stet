// The keyboard's shortcuts.
import widgets/shortcuts { Command }
import ./calling
import ./game
import ./rules/audience { Audience }
import ./rules/hillside { pond }

pub type Shortcut = pause | skip | choose(Audience) | call_home

pub const commands: List<Command<Shortcut>> = [
  Command { id: :pause, label: "Pause or resume", keys: "p" },
  Command { id: :skip, label: "Skip to evening", keys: "e" },
  Command { id: :choose(:only(:blue)), label: "Choose the blue brood", keys: "1" },
  Command { id: :choose(:only(:violet)), label: "Choose the violet brood", keys: "2" },
  Command { id: :choose(:only(:red)), label: "Choose the red brood", keys: "3" },
  Command { id: :choose(:own_brood), label: "Choose each terrace's own brood", keys: "o" },
  Command { id: :choose(:whole_flock), label: "Choose the whole flock", keys: "a" },
  Command { id: :call_home, label: "Call them to the yard", keys: "y" },
]

var listener = shortcuts.Listener()

pub fn press(key: KeyEvent) {
  if game.phase != :growing { return }
  shortcut = @listener.press(key, commands) else return
  if key.repeat { return }
  match shortcut {
    :pause => game.toggle_pause()
    :skip => game.skip_to_evening()
    :choose(audience) => calling.choose(audience)
    :call_home => calling.call_to(pond)
  }
}
