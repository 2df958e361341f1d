// Why a bill differs from the one before it.
import ./bills { Bill, Settlement }
import ./calendar { Month, month_count }
import ./household { Household }
import ./meter
import ./supplier { Account }
import ./tariff { Pence, Tariff }

pub type Explanation {
  pub readonly previous: Bill,
  pub readonly previous_total: Pence,
  pub readonly total: Pence,
  // The change in the month's own units, at the previous month's prices.
  pub readonly extra_use: Pence,
  // What this month's own units cost, beyond what they would have at the previous month's prices.
  pub readonly price_change: Pence,
  // This bill's corrections to earlier months, less any that were on the previous bill.
  pub readonly catch_up: Pence,
}
  claim @extra_use + @price_change + @catch_up == @total - @previous_total

pub fn explain(home: Household, month: Month) -> Explanation {
  claim result.total == home.bills()[month].total(home.prices)
  claim if month > 0 {
    result.previous_total == home.bills()[month - 1].total(home.prices)
  }

  sent = home.bills()
  if month > 0 {
    return compare(sent[month - 1], home.prices, sent[month], home.prices)
  }

  last_years_prices = Tariff { ..home.prices, change_day: calendar.year_days }
  compare(last_june(home.account), last_years_prices, sent[0], home.prices)
}

// The bill before July's, which ended with the opening reading.
fn last_june(account: Account) -> Bill {
  month = month_count - 1
  own_units = account.last_year[month]
  earlier = (account.opening - own_units).floor_mod(meter.full_turn)
  settlement = Settlement { earlier, reading: account.opening, own_units, corrections: [] }
  Bill { month, trend: 100, estimate: own_units, settlement }
}

// No part is worked out as whatever the others leave, and none is blamed unless its cause is there.
fn compare(previous: Bill, previous_prices: Tariff, bill: Bill, prices: Tariff) -> Explanation {
  claim result.total == bill.total(prices)
    and result.previous_total == previous.total(previous_prices)
  claim if bill.own_units() == previous.own_units() { result.extra_use == 0 }
  claim if prices.only_price(bill.month) is some(price)
      and previous_prices.only_price(previous.month) == price {
    result.price_change == 0
  }

  claim if not bill.is_catch_up() and not previous.is_catch_up() { result.catch_up == 0 }

  at_previous_prices = previous_prices.cost(previous.month, bill.own_units())
  Explanation {
    previous,
    previous_total: previous.total(previous_prices),
    total: bill.total(prices),
    extra_use: at_previous_prices - previous.own_cost(previous_prices),
    price_change: bill.own_cost(prices) - at_previous_prices,
    catch_up: bill.catch_up_cost(prices) - previous.catch_up_cost(previous_prices),
  }
}
