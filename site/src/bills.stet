// What's printed on one month's bill.
import ./calendar { Month, month_count }
import ./estimates { Basis }
import ./meter { BilledUnits, MonthlyUnits, Reading, Units }
import ./sums { sum_of_parts }
import ./tariff { BilledPence, Pence, Tariff }

// A month that had been estimated, and the units that a later reading gave it.
pub data Correction { month: Month, estimated: MonthlyUnits, corrected: Units }

// What a real reading settles. `earlier` is the real reading before it, and `corrections` has each
// month that was billed on an estimate in between.
pub data Settlement {
  earlier: Reading,
  reading: Reading,
  own_units: Units,
  corrections: List<Correction>,
} where corrections.size < month_count

// Every month has an estimate, but it's only charged if there's no settlement.
pub data Bill { month: Month, basis: Basis, estimate: MonthlyUnits, settlement: Settlement? }
  where settlement?.leads_up_to(month) else true

// The corrections are for the months just before this one, in order.
pub fn Settlement.leads_up_to(self, month: Month) -> Bool {
  claim result
    == every i, correction in @corrections { correction.month == month - @corrections.size + i }

  for i, correction in @corrections {
    if correction.month != month - @corrections.size + i { return false }
  }

  true
}

pub fn Correction.missed_units(self) -> Int { @corrected - @estimated }

// The month is charged again at its own prices, less what has been paid for it.
pub fn Correction.cost(self, prices: Tariff) -> Pence {
  prices.cost(@month, @corrected) - prices.cost(@month, @estimated)
}

pub fn Settlement.metered(self) -> Units { meter.difference(@earlier, @reading) }

pub fn Settlement.has_rolled_over(self) -> Bool { @reading < @earlier }

pub fn Bill.is_read(self) -> Bool { @settlement is not none }

pub fn Bill.is_catch_up(self) -> Bool { not @corrections().is_empty() }

// The units that are put down to the bill's own month.
pub fn Bill.own_units(self) -> Units { @settlement?.own_units else @estimate }

// It's empty unless the bill ends a gap.
pub fn Bill.corrections(self) -> [Correction] {
  settlement = @settlement else return []
  settlement.corrections
}

// On a bill that ends a gap, the correction for the month before it.
pub fn Bill.last_correction(self) -> Correction? { @corrections().last() }

// Each month since the last real reading, ending with the bill's own. An estimate settles none.
pub spec fn Bill.settled_months(self) -> [Correction] {
  settlement = @settlement else return []
  settlement.months(@month, @estimate)
}

pub spec fn Settlement.months(self, month: Month, estimated: MonthlyUnits) -> [Correction] {
  @corrections + [Correction { month, estimated, corrected: @own_units }]
}

pub fn Bill.catch_up_units(self) -> Int {
  claim never panics
  claim result.abs() <= month_count * meter.full_turn

  @corrections().sum(correction => correction.missed_units())
}

pub fn Bill.units(self) -> BilledUnits { @own_units() + @catch_up_units() }

pub fn Bill.own_cost(self, prices: Tariff) -> Pence { prices.cost(@month, @own_units()) }

pub fn Bill.catch_up_cost(self, prices: Tariff) -> Pence {
  claim never panics
  claim result.abs() <= month_count * meter.full_turn * tariff.max_price

  @corrections().sum(correction => correction.cost(prices))
}

pub fn Bill.units_cost(self, prices: Tariff) -> BilledPence {
  claim never panics

  @own_cost(prices) + @catch_up_cost(prices)
}

// A bill that ends a gap has only its own month's days, since the estimated bills had theirs.
pub fn Bill.standing_charge(self, prices: Tariff) -> Pence { prices.standing_charge(@month) }

// These come before anything is written off or put off. They're negative if more is given back than
// the month cost.
pub fn Bill.charges(self, prices: Tariff) -> BilledPence {
  claim never panics

  @units_cost(prices) + @standing_charge(prices)
}

// The bills for a run of months have a standing charge for each of its days.
pub proof fn days_add_up(sent: [Bill], prices: Tariff, first: Month, last: Month) {
  require first <= last < sent.size, every month in first..=last { sent[month].month == month }

  spec run = sent[first..last + 1]
  claim run.sum(bill => bill.standing_charge(prices)) == prices.for_days(first, last)
  claim run.sum(bill => bill.charges(prices))
    == run.sum(bill => bill.units_cost(prices)) + prices.for_days(first, last)

  decreases last

  if first < last { days_add_up(sent, prices, first, last - 1) }
  sum_of_parts(
    run,
    bill => bill.charges(prices),
    bill => bill.units_cost(prices),
    bill => bill.standing_charge(prices),
  )
}
