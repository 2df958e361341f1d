// Keeps the household in the page's address, so that it outlasts a reload and can be sent on.
import browser
import router
import widgets/toasts
import ./links
import ./state

// The fragment that was last read or written here. Any other has come from outside.
var known_fragment = ""

task follow_address {
  restart on router.fragment()

  if router.fragment() == @known_fragment { return }
  @known_fragment = router.fragment()
  if links.parse(@known_fragment) is some(home) {
    state.start_from(home)
  } else {
    toasts.show("That link is damaged, so its household couldn't be opened.", kind: :error)
    write_address()
  }
}

// A stroke or a drag is written once, when it ends.
task update_address {
  run while not state.is_in_gesture
  restart on state.home

  write_address()
}

fn write_address() {
  @known_fragment = links.write(state.home)
  if router.fragment() != @known_fragment { router.replace("#{@known_fragment}") }
}

pub action copy_link() {
  skip if running

  // The address bar lags a little behind a key that's held down, so its fragment may be stale.
  address = "{window.location.href}"
  if await Clipboard.write("{address.cut('#').0}#{links.write(state.home)}") {
    toasts.show("Copied a link to this year of bills.", kind: :success)
  } else {
    toasts.show("This browser wouldn't copy it. The link is in the address bar.", kind: :error)
  }
}
