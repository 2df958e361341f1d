import ./tariff { Tariff }

const last_year: [MonthlyUnits; 12] = [100, 200, 300, 400, 100, 100, 100, 100, 100, 100, 100, 100]

// The visits after those that are given were all missed.
fn year(first_readings: [Reading?], opening: Reading = 0, method: Method = :season) -> List<Bill> {
  var readings: [Reading?; 12] = [none; 12]
  for month, reading in first_readings { readings[month] = reading }
  Account { opening, last_year, method }.bill_year(readings)
}

fn units(sent: [Bill]) -> List<Int> { sent.map(bill => bill.units()) }

test "with no readings, the bills repeat last year" {
  expect units(year([])) == [100, 200, 300, 400, 100, 100, 100, 100, 100, 100, 100, 100]
}

test "estimates follow the readings that came before them" {
  expect units(year([110])[..4]) == [110, 220, 330, 440]
}

test "an estimate follows the whole year's readings, and not just the latest" {
  // July to September come to 900 units against 600, though September alone was as last year.
  expect units(year([none, 600, 900])[..6]) == [100, 500, 300, 600, 150, 150]
}

test "the next real reading brings all that the estimates missed" {
  sent = year([100, none, none, 1900])
  expect units(sent[..4]) == [100, 200, 300, 1300]
  expect sent[3].own_units() == 800 and sent[3].catch_up_units() == 500
  expect sent[4].basis.scale == 190
}

test "it makes no difference if the dials roll over in the gap" {
  sent = year([99_900, none, none, 1700], opening: 99_800)
  expect units(sent[..4]) == [100, 200, 300, 1300]
}

test "estimates that were too high are given back" {
  expect units(year([100, none, none, 190])[..4]) == [100, 200, 300, -410]
}

test "a price change in the gap costs more if the missed units are put after it" {
  // The price doubles on 1 October. Of the 900 missed units, October gets 400/900 by season and
  // 31/92 by days, which is 303.
  prices = Tariff { old_price: 10, new_price: 20, change_day: 92 }
  expect year([100, none, none, 1900])[3].charges(prices) == 800 * 20 + 500 * 10
  expect year([100, none, none, 1900], method: :days)[3].charges(prices) == 703 * 20 + 597 * 10
}

test "a home that stood empty last year is spread by days" {
  var readings: [Reading?; 12] = [none; 12]
  readings[2] = 920
  sent = Account { opening: 0, last_year: [0; 12], method: :season }.bill_year(readings)
  expect sent[2].own_units() == 300 and sent[2].catch_up_units() == 620
}

// July, August and September have 31, 31 and 30 days, and are read at the end of September.
fn first_quarter(a_year_ago: [MonthlyUnits; 3], reading: Reading) -> List<Int> {
  var account = Account { opening: 0, last_year, method: :season }
  for month, used in a_year_ago { account.last_year[month] = used }
  var readings: [Reading?; 12] = [none; 12]
  readings[2] = reading
  settlement = account.bill_year(readings)[2].settlement else panic("the meter was read")
  settlement.corrections.map(it => Int(it.corrected)) + [settlement.own_units]
}

test "one empty month, even the one that ends the gap, sends the whole gap by days" {
  expect first_quarter([0, 300, 100], 400 + 920) == [310, 610, 400]
  expect first_quarter([300, 0, 100], 400 + 920) == [610, 310, 400]
  expect first_quarter([300, 100, 0], 400 + 920) == [610, 410, 300]
}

test "a month that was empty last year has nothing to give back, so the others share by days" {
  expect first_quarter([300, 0, 100], 400 - 61) == [269, 0, 70]
  expect first_quarter([300, 0, 100], 40) == [40, 0, 0]
  expect first_quarter([300, 0, 100], 0) == [0, 0, 0]
}

test "a month of 1 kWh still counts as a season" {
  expect first_quarter([300, 1, 100], 802) == [600, 2, 200]
}

test "a month of 1 kWh still counts toward the scale, where an empty one doesn't" {
  (july, scale) = each((1, 150), (0, 100))
  var account = Account { opening: 0, last_year, method: :season }
  account.last_year[0] = july
  var readings: [Reading?; 12] = [none; 12]
  readings[0] = 101
  readings[1] = 301
  expect account.bill_year(readings)[2].basis.scale == scale
}
