// The keyboard's shortcuts.
import widgets/shortcuts { Keys }
import ../visit/command { Command }

pub const all: List<shortcuts.Command<Command>> = [
  shortcut("1", "Garnet's dam", :toggle_dam(:garnet)),
  shortcut("2", "Amber's dam", :toggle_dam(:amber)),
  shortcut("3", "Jade's dam", :toggle_dam(:jade)),
  shortcut("4", "Heather's dam", :toggle_dam(:heather)),
  shortcut("q", "Garnet's boom", :toggle_boom(0)),
  shortcut("w", "Amber's boom", :toggle_boom(1)),
  shortcut("e", "Jade's boom", :toggle_boom(2)),
  shortcut("p", "Pause", :toggle_pause),
]

fn shortcut(take keys: Keys, label: Str, id: Command) -> shortcuts.Command<Command> {
  shortcuts.Command { id, label, keys }
}
