import ./deal { Loop, seat_count }
import ./market { fresh_start }
import ./session { Session }

test "profit is what the purse gained, less the carter's charge" {
  expect profit(fresh_start, Goods { coins: 50, spring: 2, winter: 3 }) == 25
  expect profit(fresh_start, Goods { coins: 0, autumn: 4 }) == -24
}

test "profit and stars are measured from the morning's purse, and old turnips are carted again" {
  expect profit(Goods { coins: 2, spring: 2 }, Goods { coins: 14, spring: 2 }) == 10
  expect score(:monday, Goods { coins: 500 }, Goods { coins: 539 }).stars == 0
  expect score(:monday, Goods { spring: 9 }, Goods { coins: 80 }).stars == 2
}

test "each star takes its target exactly" {
  earned = [39, 40, 79, 80, 119, 120].map(
    gain => Int(score(:monday, fresh_start, Goods { coins: 20 + gain }).stars)
  )

  expect earned == [0, 1, 1, 2, 2, 3]
}

test "one leftover turnip costs all but one star" {
  expect score(:monday, fresh_start, Goods { coins: 500, autumn: 1 }).stars == 1
}

// Tries every loop of up to four traders whose wishes cancel out.
fn best_loop(session: Session) -> Loop {
  var best = Loop(), loops: List<Loop> = [Loop()]
  for seat in 0..seat_count {
    signal = session.pit.signal(seat) else continue
    for shorter in loops.filter(it => it.size < 4) {
      var links = copy shorter
      links[seat] = signal
      proceeds = deal.proceeds(links)
      if proceeds.has_no_turnips() and proceeds.coins > deal.proceeds(best).coins { best = links }
      loops.push(links)
    }
  }

  best
}

// Plays a whole day, looking for a loop once in so many seconds.
fn play(today: Day, seed: Int, seconds_a_look: Int) -> Goods {
  var session = Session(today, seed)
  while not session.is_over() {
    if session.now % (seconds_a_look * day.ticks_a_second) == 0 {
      for seat in best_loop(session).keys() { expect session.rope_in(seat) }
      if not session.links.is_empty() { expect session.close() is none }
    }

    session.tick()
  }

  session.pit.broker
}

test "a player who finds a loop every four seconds earns three stars, on every day" {
  set_time_limit(120s)
  today = each(Day.monday, Day.tuesday, Day.wednesday, Day.thursday, Day.friday)
  expect score(today, fresh_start, play(today, each(0..3), 4)).stars == 3
}

test "a player who looks up every thirty seconds doesn't" {
  expect score(:friday, fresh_start, play(:friday, each(0..3), 30)).stars < 2
}
