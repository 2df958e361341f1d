// Why a bill differs from the one before it.
import ./bills { Bill, Settlement }
import ./calendar { Month, month_count }
import ./estimates { Basis }
import ./gaps
import ./household { Household }
import ./meter { Units }
import ./payments { Payment }
import ./supplier { Account }
import ./tariff { Pence, Price, Tariff }

pub type Explanation {
  pub readonly previous: Bill,
  pub readonly previous_payment: Payment,
  pub readonly payment: Payment,
  pub readonly previous_to_pay: Pence,
  pub readonly to_pay: Pence,
  // The previous month's own units, as corrected if this bill ends a gap.
  pub readonly previous_units: Units,
  // What those cost beyond the ones that it was billed for. This only corrects the comparison,
  // since the money itself is in the catch-up.
  pub readonly estimate_error: Pence,
  // The change from those units to this month's own, at the previous month's prices.
  pub readonly extra_use: Pence,
  // What this month's own units cost, beyond what they would have at the previous month's prices.
  pub readonly price_change: Pence,
  // This bill's catch-up lines, less the previous bill's.
  pub readonly catch_up: Pence,
  // The part of the catch-up that its units wouldn't have cost at the price that their gap began
  // with.
  pub readonly price_on_late: Pence,
  // This bill's standing charge, less the previous bill's.
  pub readonly standing_charge: Pence,
  // This bill's line for a write-off, which is negative, less the previous bill's.
  pub readonly written_off: Pence,
  // This bill's lines for the plan, less the previous bill's.
  pub readonly payment_plan: Pence,
}
  claim @estimate_error
      + @extra_use
      + @price_change
      + @catch_up
      + @standing_charge
      + @written_off
      + @payment_plan
    == @to_pay - @previous_to_pay

pub fn explain(home: Household, month: Month) -> Explanation {
  claim never panics
  claim terminates
  claim identical(result.payment, home.payments()[month])
  claim result.to_pay == result.payment.to_pay()
    and result.previous_to_pay == result.previous_payment.to_pay()
  claim if month > 0 {
    identical(result.previous, home.bills()[month - 1])
      and identical(result.previous_payment, home.payments()[month - 1])
  }

  // July is compared with what was really used last June, at the old price and for its 30 days.
  claim if month == 0 {
    result.previous.month == month_count - 1
      and result.previous.is_read()
      and not result.previous.is_catch_up()
      and not result.previous_payment.is_adjusted()
      and result.previous.own_units() == home.account.last_year[month_count - 1]
      and result.previous_to_pay
        == home.account.last_year[month_count - 1] * home.prices.old_price
          + 30 * home.prices.daily_rate
  }

  // With the sum, these fix each cause's amount, so no money can move from one to another.
  spec bill = home.bills()[month]
  spec own_at_earlier_prices = cost_a_month_earlier(home.prices, month, bill.own_units())
  spec previous_as_corrected = cost_a_month_earlier(home.prices, month, result.previous_units)
  claim result.previous_units
    == (bill.last_correction()?.corrected else result.previous.own_units())
  claim result.estimate_error
    == previous_as_corrected - cost_a_month_earlier(home.prices, month, result.previous.own_units())
  claim result.extra_use == own_at_earlier_prices - previous_as_corrected
  claim result.price_change == home.prices.cost(month, bill.own_units()) - own_at_earlier_prices
  claim result.catch_up
    == bill.catch_up_cost(home.prices) - result.previous.catch_up_cost(home.prices)
  claim result.price_on_late
    == bill.catch_up_cost(home.prices)
      - bill.catch_up_units() * price_at_last_reading(bill, home.prices)
  claim result.standing_charge
    == (calendar.days_in(month) - calendar.days_in(result.previous.month)) * home.prices.daily_rate

  spec before = result.previous_payment
  spec now = result.payment
  claim result.written_off == before.written_off - now.written_off
  claim result.payment_plan
    == (now.instalment + now.set_against - now.put_off)
      - (before.instalment + before.set_against - before.put_off)

  (sent, year, prices) = (home.bills(), home.payments(), home.prices)
  if month > 0 {
    return compare(sent[month - 1], prices, year[month - 1], sent[month], prices, year[month])
  }

  june = last_june(home.account)
  last_years_prices = Tariff { ..prices, change_day: calendar.year_days }
  paid_in_june = Payment { charges: june.charges(last_years_prices) }
  compare(june, last_years_prices, paid_in_june, sent[0], prices, year[0])
}

pub spec fn cost_a_month_earlier(prices: Tariff, month: Month, units: Units) -> Pence {
  if month == 0 { units * prices.old_price } else { prices.cost(month - 1, units) }
}

// The bill before July's, which ended with the opening reading.
fn last_june(account: Account) -> Bill {
  month = month_count - 1
  own_units = account.last_year[month]
  earlier = (account.opening - own_units).floor_mod(meter.full_turn)
  settlement = Settlement { earlier, reading: account.opening, own_units, corrections: [] }
  Bill { month, basis: Basis {}, estimate: own_units, settlement }
}

pub fn price_at_last_reading(bill: Bill, prices: Tariff) -> Price {
  first_month = gaps.ended_by(bill)?.first else bill.month
  prices.price_on(calendar.first_day(first_month))
}

// Nothing is blamed for the change unless that cause is really there.
fn compare(
  previous: Bill,
  previous_prices: Tariff,
  previous_payment: Payment,
  bill: Bill,
  prices: Tariff,
  payment: Payment,
) -> Explanation {
  proved require previous_payment.charges == previous.charges(previous_prices)
  proved require payment.charges == bill.charges(prices)
  claim result.to_pay == payment.to_pay() and result.previous_to_pay == previous_payment.to_pay()
  claim if bill.own_units() == result.previous_units { result.extra_use == 0 }
  claim if prices.only_price(bill.month) is some(price)
      and previous_prices.only_price(previous.month) == price {
    result.price_change == 0
  }

  claim if not bill.is_catch_up() { result.estimate_error == 0 and result.price_on_late == 0 }
  claim if not bill.is_catch_up() and not previous.is_catch_up() { result.catch_up == 0 }

  previous_units = bill.last_correction()?.corrected else previous.own_units()
  previous_as_corrected = previous_prices.cost(previous.month, previous_units)
  at_previous_prices = previous_prices.cost(previous.month, bill.own_units())
  late_at_first_price = bill.catch_up_units() * price_at_last_reading(bill, prices)
  Explanation {
    previous,
    previous_payment,
    payment,
    previous_to_pay: previous_payment.to_pay(),
    to_pay: payment.to_pay(),
    previous_units,
    estimate_error: previous_as_corrected - previous.own_cost(previous_prices),
    extra_use: at_previous_prices - previous_as_corrected,
    price_change: bill.own_cost(prices) - at_previous_prices,
    catch_up: bill.catch_up_cost(prices) - previous.catch_up_cost(previous_prices),
    price_on_late: bill.catch_up_cost(prices) - late_at_first_price,
    standing_charge: bill.standing_charge(prices) - previous.standing_charge(previous_prices),
    written_off: previous_payment.written_off - payment.written_off,
    payment_plan: payment.plan_total() - previous_payment.plan_total(),
  }
}
