// The household that's on the page, its history, and the bill that's open.
import router
import extra/undo
import ./calendar { Month }
import ./headline
import ./household { Household }
import ./links
import ./stories { Story }

// The address's household is where the page begins, so opening it isn't a step for Undo.
pub var home = links.parse(router.fragment()) else Story.tripled.household()

// No step is ever forgotten, since the oldest holds the year that was loaded.
var history = undo.History<Household>.new(max_steps: Size.largest())

// During a stroke or a drag, this is the household from before it began.
var before_gesture: Household? = none

// Until the reader opens a bill, the page shows the most startling one.
var opened: Month? = none

pub live bills = @home.bills()
pub live payments = @home.payments()
pub live open_month = @opened else headline.startling_month(@home)
pub live story = Story.all.first_where(it => it.household() == @home)
pub live is_in_gesture = @before_gesture is not none
pub live can_undo = @history.can_undo()
pub live can_redo = @history.can_redo()

pub fn open_bill(month: Month) { @opened = month }

pub fn start_from(other: Household) {
  change(it => it = other)
  @opened = none
}

// Makes a change that Undo takes back by itself.
pub fn change(make_change: fn(edit Household)) {
  end_gesture()
  @history.change(edit @home, make_change)
}

// Makes a change as part of a gesture, all of which is one step for Undo.
pub fn continue_gesture(make_change: fn(edit Household)) {
  if @before_gesture is none { @before_gesture = @home }
  make_change(edit @home)
}

pub fn end_gesture() {
  before = @before_gesture.take() else return
  if before != @home { @history.record(before) }
}

pub fn cancel_gesture() {
  if @before_gesture.take() is some(before) { @home = before }
}

pub fn undo_change() {
  end_gesture()
  @history.undo(edit @home)
}

pub fn redo_change() {
  end_gesture()
  @history.redo(edit @home)
}
