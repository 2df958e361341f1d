// What the tests of several parts share, which is mostly households.
import test_tabs { BrowserTab }
import ./household { Household }
import ./links
import ./stories { Story }
import ./tariff { DailyRate, Tariff }
import ./terms { Instalments, MonthsBack, Terms }

pub fn first_household(months_back: MonthsBack? = none, instalments: Instalments = 1) -> Household {
  Household { ..Story.tripled.household(), terms: Terms { months_back, instalments } }
}

// November and February each start a plan.
pub fn overlapping_plans() -> Household {
  var home = first_household(instalments: 6)
  home.visited[4] = true
  home
}

// May gives back less than is left of February's plan.
pub fn plan_cut_short() -> Household {
  var home = first_household(instalments: 6)
  home.visited[8] = false
  home.visited[9] = false
  home
}

// April gives back more than is left of February's plan.
pub fn plan_cleared() -> Household {
  var home = first_household(instalments: 4)
  home.visited[8] = false
  home.used[8] = 0
  home.used[9] = 0
  home
}

pub fn winter_away_on_terms() -> Household {
  Household { ..Story.away.household(), terms: Terms { months_back: 1, instalments: 6 } }
}

pub fn with_daily_rate(home: Household, daily_rate: DailyRate) -> Household {
  Household { ..home, prices: Tariff { ..home.prices, daily_rate } }
}

// The meter is read in January, which gives back more than the month cost.
pub fn back_in_january() -> Household {
  var home = Story.away.household()
  home.visited[6] = true
  home
}

// They moved in last February, use just what they did then, and miss March's to May's visits.
pub fn moved_in_last_february() -> Household {
  var home = Story.tripled.household()
  for month in 0..=6 { home.account.last_year[month] = 0 }
  for month in 7..=11 { home.used[month] = home.account.last_year[month] }
  for month in 0..=11 { home.visited[month] = month is not 8..=10 }
  home
}

pub fn link_to(home: Household) -> Text { "/#{links.write(home)}" }

// The years that the reader has seen since the page loaded, and which of them is showing.
pub data Seen { years: List<Household>, at: Int = 0 }

pub fn Seen.showing(self) -> Household { @years[@at] }

pub fn Seen.add(edit self, year: Household) {
  if year == @showing() { return }
  @years.truncate(@at + 1)
  @years.push(year)
  @at += 1
}

pub fn press_undo(tab: BrowserTab, edit seen: Seen) {
  tab.press("ctrl+z")
  seen.at = max(seen.at - 1, 0)
}

pub fn press_redo(tab: BrowserTab, edit seen: Seen) {
  tab.press("ctrl+shift+z")
  seen.at = min(seen.at + 1, seen.years.size - 1)
}
