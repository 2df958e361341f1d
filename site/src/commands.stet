// What the page's keys and its toolbar can ask for.
import widgets/shortcuts
import ./state

pub table Command | label: Str        | keys: shortcuts.Keys {
  undo            | "Undo"            | "mod+z"
  redo            | "Redo"            | "mod+shift+z"
  cancel          | "Cancel a stroke" | "escape"
}

pub const all_shortcuts =
  Command.all.map(id => shortcuts.Command { id, label: id.label, keys: id.keys })

pub fn for_key(event: KeyEvent) -> Command? {
  keys = try shortcuts.keys_of(event)
  Command.all.first_where(command => command.keys == keys)
}

pub fn run(command: Command) {
  match command {
    :undo => state.undo_change()
    :redo => state.redo_change()
    :cancel => state.cancel_gesture()
  }
}
