import ./goods { Goods }
import ./helpers { week_after }

test "turnips are carted every evening until supper has used them up" {
  week = week_after([
    Goods { coins: 5, spring: 3 }, Goods { coins: 14, spring: 2 }, Goods { coins: 12, spring: 1 },
    Goods { coins: 11 }, Goods { coins: 11 },
  ])
  expect week.ledger.map(entry => entry.delivered) == [3, 2, 1, 0, 0]
  expect week.ledger.map(entry => entry.profit) == [-18, 10, -1, 0, 0]
  expect week.profit() == -9 and week.today() is none
}

fn thursday_in_debt() -> Week {
  week_after([Goods { coins: 27 }, Goods { coins: 30 }, Goods { coins: 2, spring: 5, autumn: 1 }])
}

test "what the purse can't cover stays owed, and counts against that day" {
  week = thursday_in_debt()
  expect week.today() == :thursday and week.ledger[2].profit == -34
  expect week.stock == Goods { spring: 4 } and week.debt == 4
}

test "paying an old debt doesn't count again" {
  var week = thursday_in_debt()
  week.close_day(Goods { coins: 28 }, 1)
  expect week.ledger[3].profit == 28 and week.stock == Goods { coins: 24 } and week.debt == 0
}

test "a debt grows by the carting, and by nothing else" {
  var week = thursday_in_debt()
  week.close_day(Goods { spring: 4 }, 0)
  expect week.ledger[3].profit == -4 and week.stock == Goods { spring: 3 } and week.debt == 8
}

fn stars_for(profit: Int, turnips_on_friday: Int) -> Int {
  idle = Goods { coins: 20 }
  friday = Goods { coins: 20 + profit + turnips_on_friday, winter: turnips_on_friday }
  week = week_after([idle, Goods { coins: 20, autumn: 2 }, idle, idle, friday])
  expect week.profit() == profit
  week.score().stars
}

test "each of the week's stars takes its target exactly, whatever was delivered on Tuesday" {
  expect [309, 310, 619, 620, 929, 930].map(profit => stars_for(profit, 0)) == [0, 1, 1, 2, 2, 3]
}

test "one turnip at Friday's bell limits the week to one star, though supper eats it" {
  expect stars_for(930, 1) == 1 and stars_for(309, 1) == 0
}

test "a week matches one that's worked out a coin and a turnip at a time" (
  bells: [(u8, u8, u8, u8); 5],
) {
  var week = Week(1, 0), purse = 20, owed = 0
  for (coins, spring, autumn, winter) in bells {
    var profit = Int(coins) - purse, kept = [0, 0, 0]
    purse = coins
    for season, count in [spring, autumn, winter] {
      for turnip in 0..count {
        owed += 1
        profit -= 1
        if turnip > 0 { kept[season] += 1 }
      }
    }

    while owed > 0 and purse > 0 {
      owed -= 1
      purse -= 1
    }

    week.close_day(Goods { coins, spring, autumn, winter }, 0)
    expect week.stock == Goods { coins: purse, spring: kept[0], autumn: kept[1], winter: kept[2] }
    expect week.debt == owed and week.ledger.last()?.profit == profit
  }
}

test "a tip may be any story about a season that's traded that day, and Friday has none" {
  (days_done, story_count) = each((0, 8), (1, 8), (2, 8), (3, 12), (4, 0))
  weeks = List.filled_by(200, seed => week_after(List.filled(days_done, Goods {}), seed))
  tips = weeks.filter_map(week => week.tip())
  expect Set.of(tips).size == story_count
  expect tips.any(tip => tip.season == :winter) == (days_done == 3)
}

test "no story is due on Monday" (seed: u16) { expect Week(1, seed).story_due() is none }
