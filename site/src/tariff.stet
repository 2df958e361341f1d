// What units and days cost. Prices are whole pence and units are whole, so money is never rounded.
import json { Json }
import ./calendar { Day, Month }
import ./meter { BilledUnits, Units }
import ./shares { share }

pub const max_price = 99
pub const max_daily_rate = 99
pub const max_billed_pence = meter.max_billed_units * max_price

pub type Pence = Int

// As with BilledUnits, the range is only here to show that sums can't overflow.
pub type BilledPence = Pence where -max_billed_pence <= it <= max_billed_pence

pub type Price = Int where 1 <= it <= max_price
pub type DailyRate = Int where 0 <= it <= max_daily_rate

pub data Tariff is Json {
  old_price: Price,
  new_price: Price,
  // The new price applies from the start of this day.
  change_day: Day,
  // The standing charge for one day. Links from before there was one leave it out.
  daily_rate: DailyRate = 0,
}

pub fn Tariff.standing_charge(self, month: Month) -> Pence { calendar.days_in(month) * @daily_rate }

// The daily rate for each day from the start of `first` to the end of `last`.
pub spec fn Tariff.for_days(self, first: Month, last: Month) -> Pence {
  (calendar.day_after(last) - calendar.first_day(first)) * @daily_rate
}

// Some units, by the price that they're charged at. They're negative when they're given back.
pub data Split { at_old: BilledUnits, at_new: BilledUnits }

pub fn Split.cost(self, prices: Tariff) -> Pence {
  @at_old * prices.old_price + @at_new * prices.new_price
}

// If the price changes during the month, its units are divided by the days on each side.
pub fn Tariff.split(self, month: Month, units: Units) -> Split {
  claim result.at_old + result.at_new == units
  claim result.at_old >= 0 and result.at_new >= 0

  // Nobody pays the new price before it starts, or the old one after it ends.
  claim if @change_day >= calendar.day_after(month) { result.at_new == 0 }
  claim if @change_day <= calendar.first_day(month) { result.at_old == 0 }

  // In between, the old price gets its days' share, to the nearest unit.
  spec old_days = @change_day - calendar.first_day(month)
  spec all_days = calendar.days_in(month)
  claim if 0 < old_days < all_days {
    2 * (result.at_old * all_days - units * old_days).abs() <= all_days
  }

  days = calendar.days_in(month)
  days_before = (@change_day - calendar.first_day(month)).clamp(0, days)
  at_old = share(units, days_before, days)
  Split { at_old, at_new: units - at_old }
}

pub fn Tariff.price_on(self, day: Day) -> Price {
  if day < @change_day { @old_price } else { @new_price }
}

// The price for the whole of a month, or none if it changes partway through.
pub spec fn Tariff.only_price(self, month: Month) -> Price? {
  if @old_price == @new_price or @change_day >= calendar.day_after(month) { return @old_price }
  if @change_day <= calendar.first_day(month) { @new_price } else { none }
}

// Whether one price holds from the first day of `first` to the last day of `last`.
pub spec fn Tariff.is_steady(self, first: Month, last: Month) -> Bool {
  @old_price == @new_price
    or @change_day <= calendar.first_day(first)
    or @change_day >= calendar.day_after(last)
}

pub fn Tariff.cost(self, month: Month, units: Units) -> BilledPence {
  claim never panics
  claim 0 <= result < meter.full_turn * max_price
  claim units * min(@old_price, @new_price) <= result <= units * max(@old_price, @new_price)
  claim if @only_price(month) is some(price) { result == units * price }

  @split(month, units).cost(self)
}

// Rounding in the month of a price change never makes more units cheaper.
pub proof fn more_units_cost_more(prices: Tariff, month: Month, fewer: Units, more: Units) {
  claim if fewer < more { prices.cost(month, fewer) < prices.cost(month, more) }

  if fewer < more {
    (few, many) = (prices.split(month, fewer), prices.split(month, more))
    (days, days_before) = (calendar.days_in(month), prices.change_day - calendar.first_day(month))
    if 0 < days_before < days {
      scaling_keeps_order(fewer, more, days_before)
      scaling_keeps_order(fewer, more, days - days_before)
    }

    // Neither side of the change loses units.
    prove few.at_old <= many.at_old and few.at_new <= many.at_new

    // So those at the old price cost no less.
    scaling_keeps_order(few.at_old, many.at_old, prices.old_price)

    // The same goes for the units at the new price.
    scaling_keeps_order(few.at_new, many.at_new, prices.new_price)
  }
}

test "a month is charged at the price of its own days" {
  // Day 194 is 11 January, so ten of that month's 31 days have the old price.
  tariff = Tariff { old_price: 20, new_price: 30, change_day: 194 }
  expect tariff.cost(5, 310) == 6200
  expect tariff.split(6, 310) == Split { at_old: 100, at_new: 210 }
  expect tariff.cost(6, 310) == 8300
  expect tariff.cost(7, 310) == 9300
}
