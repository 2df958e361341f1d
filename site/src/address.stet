// Keeps the household in the page's address, so that it outlasts a reload and can be sent on.
import browser
import router
import widgets/toasts
import ./links
import ./state

// The fragment that was last read or written here. Any other has come from outside.
var known_fragment = ""

task follow_address {
  restart on router.fragment()

  if router.fragment() == @known_fragment { return }
  @known_fragment = router.fragment()
  if links.parse(@known_fragment) is some(home) {
    state.start_from(home)
  } else {
    toasts.show("That link is damaged, so its household couldn't be opened.", kind: :error)
  }
}

task update_address {
  restart on state.home

  // Browsers limit how often the address may change, so wait for a pause in a drag.
  await sleep(300ms)
  write_address()
}

fn write_address() {
  @known_fragment = links.write(state.home)
  if router.fragment() != @known_fragment { router.replace("#{@known_fragment}") }
}

pub action copy_link() {
  skip if running

  write_address()
  if await Clipboard.write("{window.location.href}") {
    toasts.show("Copied a link to this year of bills.", kind: :success)
  } else {
    toasts.show("This browser wouldn't copy it. The link is in the address bar.", kind: :error)
  }
}
