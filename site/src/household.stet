// Everything that the reader can change: what a household really used, and what its supplier saw.
import json { Json }
import ./bills { Bill }
import ./calendar { month_count }
import ./meter { MonthlyUnits, Reading }
import ./payments { Payment }
import ./spreading { Method }
import ./supplier { Account }
import ./tariff { Tariff }
import ./terms { Terms }

pub data Household is Json {
  used: [MonthlyUnits; 12],
  // Whether the meter was read on each month's last day.
  visited: [Bool; 12],
  account: Account,
  prices: Tariff,
  // Links from before there were terms leave them out.
  terms: Terms = Terms {},
}

// A moment between two bills, as the number of months that have gone by.
pub type Elapsed = Int where 0 <= it <= month_count

// What the dials show at that moment, whether or not anyone looks.
pub fn Household.dials(self, elapsed: Elapsed) -> Reading {
  meter.turned(@account.opening, @used[..elapsed].sum())
}

pub fn Household.readings(self) -> [Reading?; 12] {
  claim every month in 0..month_count {
    if @visited[month] { result[month] == @dials(month + 1) } else { result[month] is none }
  }

  var readings: [Reading?; 12] = [none; 12]
  for month in 0..month_count {
    if @visited[month] { readings[month] = @dials(month + 1) }
  }

  readings
}

pub fn Household.bills(self) -> List<Bill> {
  claim never panics
  claim terminates

  @account.bill_year(@readings())
}

pub fn Household.payments(self) -> List<Payment> {
  claim never panics
  claim terminates
  claim result.size == month_count
  claim every month in 0..month_count { result[month].charges == @bills()[month].charges(@prices) }

  payments.for_year(@bills(), @prices, @terms)
}

pub fn Household.with_method(self, method: Method) -> Household {
  claim result.account.method == method
  claim result.account.opening == @account.opening
    and result.account.last_year == @account.last_year
  claim result.used == @used and result.visited == @visited and result.prices == @prices
  claim result.terms == @terms

  Household { ..self, account: Account { ..@account, method } }
}
