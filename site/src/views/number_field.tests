import test_tabs { BrowserTab, css, open_tab, role }
import ../helpers { Seen, link_to }
import ../household { Household }
import ../links
import ../stories { Story }
import ../tariff { Price }

with test_tabs

type Field = old_price | new_price | standing_charge | opening

fn Field.target(self) -> Text {
  match self {
    :old_price => role(:field, "Old price")
    :new_price => role(:field, "New price")
    :standing_charge => role(:field, "Standing charge")
    :opening => role(:field, "Meter starts at")
  }
}

fn Field.with_number(self, year: Household, number: Price) -> Household {
  var changed = copy year
  match self {
    :old_price => changed.prices.old_price = number
    :new_price => changed.prices.new_price = number
    :standing_charge => changed.prices.daily_rate = number
    :opening => changed.account.opening = number
  }

  changed
}

// The bills are those of `year`, and every field on the page has its number.
fn expect_fields(tab: BrowserTab, year: Household) {
  expect links.parse(tab.address().cut('#').1 else "") == year
  expect tab.count(css("input:not([type=range])")) == Field.all.size
  expect tab.count(css("input:invalid")) == 0
  prices = year.prices
  expect Field.all.map(field => "{tab.value(field.target()).trim()}")
    == ["{prices.old_price}", "{prices.new_price}", "{prices.daily_rate}", "{year.account.opening}"]
}

// What's done in a field before the keys are pressed. Only the first two enter a number.
type Typing = entered | entered_with_spaces | unfinished | refused_twice | nothing

data Edit { field: Field, typing: Typing, number: Price, undos: UpToTwo, redos: UpToTwo }
type UpToTwo = Int where 0 <= it <= 2

fn make_edit(tab: BrowserTab, step: Edit, edit seen: Seen) {
  target = step.field.target()
  entries: List<Text> = match step.typing {
    :entered => ["{step.number}"]
    :entered_with_spaces => [" {step.number} "]
    :refused_twice => ["lots", "-1"]
    :unfinished | :nothing => []
  }

  tab.focus(target)
  for text in entries {
    tab.type(target, text)
    tab.press("enter")
  }

  changed = step.field.with_number(seen.showing(), step.number)
  match step.typing {
    :entered | :entered_with_spaces => seen.add(changed)
    :unfinished if changed == seen.showing() => tab.type(target, "{step.number}")
    :unfinished | :refused_twice => {
      if step.typing == :unfinished { tab.type(target, "{step.number}") }

      // Text that the bills don't use is all that the first press takes back.
      tab.press(if step.redos > step.undos { "ctrl+shift+z" } else { "ctrl+z" })
      expect_fields(tab, seen.showing())
    }
    :nothing => {}
  }

  for _ in 0..step.undos {
    helpers.press_undo(tab, edit seen)
    expect_fields(tab, seen.showing())
  }

  for _ in 0..step.redos {
    helpers.press_redo(tab, edit seen)
    expect_fields(tab, seen.showing())
  }
}

test "in every field, whatever was typed, an undo or a redo leaves the numbers that the bills use" {
  set_time_limit(3m)
  (field, first) = (Field.all[each(0..Field.all.size)], Story.away.household())
  tab = open_tab(link_to(first))
  var seen = Seen { years: [first] }
  for i, typing in Typing.all {
    for (undos, redos) in [(2, 1), (1, 2)] {
      make_edit(tab, Edit { field, typing, number: 50 + 10 * undos + i, undos, redos }, edit seen)
    }
  }
}

type Edits = List<Edit> where it.size <= 3

test "the keys go through the years that were seen, from whichever field has the focus" (
  edits: Edits,
) {
  set_time_limit(5m)
  tab = open_tab(link_to(Story.away.household()))
  var seen = Seen { years: [Story.away.household()] }
  for step in edits { make_edit(tab, step, edit seen) }
}
