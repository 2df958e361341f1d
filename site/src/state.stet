// The household that's on the page, and the bill that's open.
import ./calendar { Month }
import ./headline
import ./stories { Story }

pub var home = Story.tripled.household()

// Until the reader opens a bill, the page shows the most startling one.
var opened: Month? = none

pub live bills = @home.bills()
pub live open_month = @opened else headline.startling_month(@home)
pub live story = Story.all.first_where(it => it.household() == @home)

pub fn open_bill(month: Month) { @opened = month }

pub fn start_from(story: Story) {
  @home = story.household()
  @opened = none
}
