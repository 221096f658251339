import ./goods { Goods }

fn this_morning(diary: Diary) -> Week { diary.unfinished() else panic("no week is under way") }

fn finish_week(edit diary: Diary, friday: Goods) {
  diary.start_week(0)
  best = copy diary.best
  for _ in 0..4 {
    expect diary.count_day(this_morning(diary), Goods { coins: 2000 }, 0)
  }

  expect diary.best == best
  expect diary.count_day(this_morning(diary), friday, 0) and diary.unfinished() is none
}

test "a day counts once, for whoever reaches its bell first" {
  var diary = Diary {}
  diary.start_week(0)
  monday = this_morning(diary)
  expect diary.count_day(monday, Goods { coins: 20 }, 0)
  expect not diary.count_day(monday, Goods { coins: 90 }, 7)
  expect this_morning(diary).today() == :tuesday and this_morning(diary).stock.coins == 20
}

test "a day doesn't count toward a week that has replaced its own, however alike they are" {
  var diary = Diary {}
  diary.start_week(0)
  monday = this_morning(diary)
  diary.start_week(0)
  expect not diary.count_day(monday, Goods { coins: 27 }, 1)
}

test "the best profit and the most stars may come from different weeks, and a loss is a best too" {
  var diary = Diary {}
  finish_week(edit diary, Goods { coins: 11 })
  expect diary.best == Best { profit: -9, stars: 0 }
  finish_week(edit diary, Goods { coins: 1021, spring: 1 })
  finish_week(edit diary, Goods { coins: 720 })
  finish_week(edit diary, Goods { coins: 39 })
  expect diary.best == Best { profit: 1000, stars: 2 }
}

test "a diary reads back, unless its books don't balance" {
  var diary = Diary {}
  finish_week(edit diary, Goods { coins: 777 })
  saved = json.encode(diary)
  expect json.try_decode<Diary>(saved) == diary
  expect json.try_decode<Diary>(saved.replace("777", "778")) is none
}
