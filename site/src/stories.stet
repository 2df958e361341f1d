// Households to start from, each of which shows one thing.
import ./calendar { Month }
import ./household { Household }
import ./supplier { Account }
import ./tariff { Tariff }
import ./terms { Terms }

pub table Story | title: Str                | setting: Str {
  tripled       | "The bill that tripled"   | "They bought electric heaters in the autumn, just as the meter reader stopped getting in."
  price_rise    | "A price rise in the gap" | "An all-electric home has a hard winter, and the price leaps while nobody is reading the meter."
  away          | "A winter away"           | "The house stood nearly empty from November to February, but the estimates didn't know."
  rollover      | "The dials roll over"     | "The meter passes 99999 during the gap, so the new reading is lower than the old one."
  unread        | "Still to come"           | "The bills all look normal, because nobody has read the meter since August."
  time_to_pay   | "Time to pay"             | "The same heaters, but this supplier bills back only three months, and gives four bills to pay."
}

const new_heaters = Household {
  used: [170, 170, 210, 330, 460, 570, 610, 530, 420, 290, 210, 180],
  visited: all_visits_but(2, 6),
  account: Account {
    opening: 41_200,
    last_year: [170, 170, 190, 240, 300, 350, 370, 330, 290, 240, 200, 180],
    method: :season,
  },
  prices: Tariff { old_price: 24, new_price: 30, change_day: calendar.first_day(5) },
}

const hard_winter = Household {
  used: [120, 140, 230, 440, 730, 940, 990, 850, 640, 390, 220, 140],
  visited: all_visits_but(1, 5),
  account: Account {
    opening: 73_450,
    last_year: [120, 120, 170, 300, 480, 620, 660, 580, 460, 300, 180, 130],
    method: :season,
  },
  prices: Tariff { old_price: 22, new_price: 40, change_day: calendar.first_day(4) },
}

pub fn Story.household(self) -> Household {
  match self {
    :tripled => new_heaters
    :price_rise => hard_winter
    :away => Household {
      ..new_heaters,
      used: [170, 170, 190, 240, 70, 60, 60, 70, 280, 240, 200, 180],
      visited: all_visits_but(4, 7),
    }
    :rollover => Household {
      ..new_heaters,
      account: Account { ..new_heaters.account, opening: 98_500 },
    }
    :unread => Household { ..new_heaters, visited: all_visits_but(2, 11) }
    :time_to_pay => Household { ..new_heaters, terms: Terms { months_back: 3, instalments: 4 } }
  }
}

fn all_visits_but(first: Month, last: Month) -> [Bool; 12] {
  var visited = [true; 12]
  for month in first..=last { visited[month] = false }
  visited
}
