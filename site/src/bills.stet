// What's printed on one month's bill.
import ./calendar { Month }
import ./estimates { Trend }
import ./meter { MonthlyUnits, Reading, Units }
import ./tariff { Pence, Tariff }

// A month that had been estimated, and the units that a later reading gave it.
pub data Correction { month: Month, estimated: MonthlyUnits, corrected: Units }

// What a real reading settles. `earlier` is the real reading before it, and `corrections` has each
// month that was billed on an estimate in between.
pub data Settlement {
  earlier: Reading,
  reading: Reading,
  own_units: Units,
  corrections: List<Correction>,
} where corrections.size < calendar.month_count

// Every month has an estimate, but it's only charged if there's no settlement.
pub data Bill { month: Month, trend: Trend, estimate: MonthlyUnits, settlement: Settlement? }

pub fn Correction.missed_units(self) -> Int { @corrected - @estimated }

// The month is charged again at its own prices, less what has been paid for it.
pub fn Correction.cost(self, prices: Tariff) -> Pence {
  prices.cost(@month, @corrected) - prices.cost(@month, @estimated)
}

pub fn Settlement.metered(self) -> Units { meter.difference(@earlier, @reading) }

pub fn Settlement.has_rolled_over(self) -> Bool { @reading < @earlier }

pub fn Bill.is_read(self) -> Bool { @settlement is not none }

pub fn Bill.is_catch_up(self) -> Bool {
  @settlement is some(settlement) and not settlement.corrections.is_empty()
}

// The units that are put down to the bill's own month.
pub fn Bill.own_units(self) -> Units { @settlement?.own_units else @estimate }

pub fn Bill.catch_up_units(self) -> Int {
  claim never panics
  claim result.abs() <= calendar.month_count * meter.full_turn

  settlement = @settlement else return 0
  settlement.corrections.sum(correction => correction.missed_units())
}

pub fn Bill.units(self) -> Int { @own_units() + @catch_up_units() }

pub fn Bill.own_cost(self, prices: Tariff) -> Pence { prices.cost(@month, @own_units()) }

pub fn Bill.catch_up_cost(self, prices: Tariff) -> Pence {
  settlement = @settlement else return 0
  settlement.corrections.sum(correction => correction.cost(prices))
}

// It's negative if the household is owed money.
pub fn Bill.total(self, prices: Tariff) -> Pence { @own_cost(prices) + @catch_up_cost(prices) }
