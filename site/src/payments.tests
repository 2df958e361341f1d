import random
import ./helpers { first_household, with_daily_rate }
import ./household { Household }
import ./terms { MonthsBack }

fn asked(year: [Payment]) -> List<Pence> { year.map(payment => payment.to_pay()) }

fn owing(payment: Payment) -> (Pence, Int) { (payment.still_owed(), payment.instalments_left()) }

test "over four bills, the odd pennies go to February and March" {
  year = first_household(instalments: 4).payments()
  expect year[7].charges == 355_14 and year[7].put_off == 153_40 and owing(year[7]) == (153_40, 3)
  expect asked(year[7..]) == [201_74, 177_14, 138_13, 114_13, 54_00]
  expect year[7..].map(it => it.instalment) == [0, 51_14, 51_13, 51_13, 0]
  expect asked(year).sum() == 1157_94
}

test "with three months, September and October are written off before the rest is divided" {
  year = first_household(months_back: 3, instalments: 4).payments()
  expect year[7].written_off == (99 + 126) * 24 and year[7].put_off == 112_90
  expect asked(year[7..11]) == [188_24, 163_64, 124_63, 100_63]
  expect asked(year).sum() == 1103_94 and owing(year[11]) == (0, 0)
}

test "instalments that are due after June stay owed" {
  year = first_household(instalments: 12).payments()
  expect year[7].to_pay() == 167_65 and year[11].to_pay() == 71_05 and year[11].instalment == 17_05
  expect owing(year[11]) == (119_29, 7) and asked(year).sum() == 1038_65
}

test "plans that overlap run side by side, on estimated bills too" {
  home = helpers.overlapping_plans()
  year = home.payments()
  expect home.bills()[4].catch_up_cost(home.prices) == 38_16 and year[4].put_off == 31_80
  expect year[5].to_pay() == 137_76 and year[5].instalment == 6_36
  expect (year[7].charges, year[7].put_off, year[7].instalment) == (242_70, 68_00, 6_36)
  expect year[7].to_pay() == 181_06 and owing(year[7]) == (80_72, 5)
  expect year[8].instalment == 19_96 and year[10].instalment == 13_60
}

test "money that's given back cancels the latest instalment first, in part" {
  year = helpers.plan_cut_short().payments()
  expect (year[10].charges, year[10].instalment, year[10].set_against) == (46_80, 34_09, 28_80)
  expect year[10].to_pay() == 109_69 and owing(year[10]) == (39_38, 2)
  expect year[11].instalment == 34_09 and owing(year[11]) == (5_29, 1)
}

test "a refund is neither cut nor put off" {
  expect helpers.winter_away_on_terms().payments()[8] == Payment { charges: -230_94 }
}

test "what's left of a refund once the plan is cleared is given back at once" {
  year = helpers.plan_cleared().payments()
  expect year[9] == Payment { charges: -125_40, instalment: 51_13, set_against: 51_13 }
  expect asked(year[9..11]) == [-23_14, 63_00] and year[10].instalment == 0
}

test "with fewer pennies than bills, the last bills have no instalment" {
  expect divide(3, 12) == [1, 1, 1, 0, 0, 0, 0, 0, 0, 0, 0, 0]
  expect Payment { charges: 0, due_later: divide(3, 12) }.instalments_left() == 3
}

test "the largest catch-up can be put off from June for eleven more bills" {
  var home = Household {
    ..first_household(instalments: 12),
    used: [1000; 12],
    visited: [false; 12],
  }

  home.visited[11] = true
  home.account.last_year = [0; 12]
  home.prices = Tariff { old_price: 99, new_price: 99, change_day: 0 }
  june = home.payments()[11]
  expect june.to_pay() + june.still_owed() == 12_000 * 99 and june.instalments_left() == 11
}

test "a standing charge adds its days to each bill, and moves nothing else" (home: Household) {
  without = with_daily_rate(home, 0).payments()
  for month, payment in home.payments() {
    charges = without[month].charges + month_lengths[month] * home.prices.daily_rate
    expect payment == Payment { ..without[month], charges }
  }
}

// A slow model, from README.md's rules. It keeps each instalment of each plan apart, under the
// month that it's due in, and rounds each up from what is left to divide.
data Due { month: Int, amount: Pence }

const month_lengths = [31, 31, 30, 31, 30, 31, 31, 28, 31, 30, 31, 30]

fn expect_as_modelled(home: Household) {
  (prices, count, year) = (home.prices, home.terms.instalments, home.payments())
  var book = List<Due>()
  for month, bill in home.bills() {
    var catch_up = 0, written_off = 0, put_off = 0, set_against = 0
    if bill.settlement is some(settlement) {
      for it in settlement.corrections {
        cost = prices.cost(it.month, it.corrected) - prices.cost(it.month, it.estimated)
        catch_up += cost
        if it.month < month - (home.terms.months_back else 12) { written_off += cost }
      }
    }

    if written_off > catch_up { written_off = catch_up }
    if written_off < 0 { written_off = 0 }

    var undivided = catch_up - written_off
    if undivided > 0 {
      for later in 0..count {
        amount = undivided.ceil_div(count - later)
        undivided -= amount
        if later == 0 { continue }
        put_off += amount
        book.push(Due { month: month + later, amount })
      }
    }

    book.sort_by(it => -it.month)
    for edit it in book {
      if catch_up >= 0 or it.month <= month { continue }
      cancelled = min(it.amount, -catch_up - set_against)
      it.amount -= cancelled
      set_against += cancelled
    }

    instalment = book.filter(it => it.month == month).sum(it => it.amount)
    waiting = book.filter(it => it.month > month and it.amount > 0)
    got = year[month]
    expect (got.written_off, got.put_off, got.instalment, got.set_against)
      == (written_off, put_off, instalment, set_against)
    standing = month_lengths[month] * prices.daily_rate
    expect got.charges == prices.cost(month, bill.own_units()) + catch_up + standing
    expect got.to_pay() == got.charges - written_off - put_off + instalment + set_against
    expect owing(got) == (waiting.sum(it => it.amount), Set.of(waiting.map(it => it.month)).size)
  }
}

test "each year's payments match a slow model" (home: Household) { expect_as_modelled(home) }

// Drawn households seldom have several gaps that go different ways, so these are shuffled by hand.
test "years with several catch-ups match the slow model too" {
  var rng = random.new(1), seen = List<Payment>()
  for i in 0..500 {
    var home =
      first_household(months_back: MonthsBack.of(rng.below(5)), instalments: 1 + rng.below(12))
    home.prices.change_day = rng.below(366)
    home.prices.daily_rate = i % 100
    for month in 0..month_count {
      home.used[month] = rng.below(600)
      home.visited[month] = rng.below(5) < 2
    }

    expect_as_modelled(home)
    seen.append(home.payments())
  }

  expect seen.any(it => it.written_off > 0 and it.put_off > 0 and it.instalment > 0)
  expect seen.any(it => it.set_against > 0 and it.still_owed() > 0)
  expect seen.any(it => it.set_against > 0 and it.to_pay() < 0)
}
