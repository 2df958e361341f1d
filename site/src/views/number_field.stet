// A field for one of the household's numbers.
import browser
import ../commands { Command }

// The page's shortcuts leave Undo and Redo to a field. But the browser's own would change just the
// text, and leave the bills as they were, so the field takes their place.
//
// A caller gives the number that the bills use twice. As `value`, it goes straight to the <input>,
// which refuses any text that doesn't fit its type, such as a Price. This view can't read what it
// passes on, and nor can an <input> take a generic type, so it needs `number` as well.
pub view NumberField(number: Int, ...input) {
  // The text alone doesn't tell, since a number can be entered with commas or in other digits.
  var is_being_edited = false

  task notice_entry {
    restart on number

    @is_being_edited = false
  }

  fn run(command: Command, original: Event) {
    field = original.target?.as<HTMLInputElement>() else panic("the event is the field's")
    original.prevent_default()

    // Text that the bills don't use is taken back by itself.
    if @is_being_edited and field.value.trim().to_int() != number {
      field.value = "{number}"
      field.set_custom_validity("")
    } else {
      commands.run(command)
    }
  }

  fn press(event: KeyEvent) {
    command = commands.for_key(event) else return
    if command is :undo | :redo { run(command, browser.event_of(event.handle) else return) }
  }

  // The browser's menus have an Undo and a Redo too.
  fn before_edit(handle: EventHandle) {
    original = browser.event_of(handle)?.as<InputEvent>() else return
    match original.input_type {
      "historyUndo" => run(:undo, original)
      "historyRedo" => run(:redo, original)
      else => @is_being_edited = true
    }
  }

  <input
    inputmode="numeric"
    on.keydown={press(event)}
    on.beforeinput={before_edit(event.handle)}
    ...
  />
}
