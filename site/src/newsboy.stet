// News doesn't reach everyone at once. A boy carries it round the pit, one seat at a time.
import random { Rng }
import ./day { Day }
import ./deal { Seat, seat_count }
import ./opinion { News }
import ./trader { Trader }

const ticks_between_seats = 14

// He comes in one step before the first seat, and leaves one step after the last.
const round_ticks = ticks_between_seats * (seat_count + 1)

pub data Round { news: News, first_seat: Seat, began_at: Size }

pub fn Round.reaches(self, seat: Seat) -> Int {
  @began_at + ticks_between_seats * (1 + (seat - @first_seat).floor_mod(seat_count))
}

pub fn Round.listener(self, now: Int) -> Seat? {
  claim every seat: Seat { (result == seat) == (@reaches(seat) == now) }

  for seat in 0..seat_count {
    if @reaches(seat) == now { return seat }
  }

  none
}

pub fn Round.is_over(self, now: Int) -> Bool { now >= @began_at + round_ticks }

// How far round the pit he is, in seats. It's fractional between two of them.
pub fn Round.place(self, now: Int) -> F64 {
  F64(@first_seat - 1) + F64(now - @began_at) / F64(ticks_between_seats)
}

pub fn first_due(today: Day) -> Int { today.ticks() / (today.bulletins + 1) }
pub spec fn last_due(today: Day) -> Int { today.bulletins * first_due(today) }

// The day's bulletins are evenly spaced.
pub fn is_due(today: Day, now: Int) -> Bool {
  gap = first_due(today)
  now % gap == 0 and 1 <= now / gap <= today.bulletins
}

// Prices have to fit on a hand, so his own choice never pushes a dear season up or a cheap one
// down.
pub fn set_out(today: Day, traders: [Trader], now: Size, edit rng: Rng) -> Round {
  stories = News.all.filter(news => {
    worth = traders.sum(trader => trader.opinion.worth(news.season)) / seat_count
    today.seasons().has(news.season) and 3 <= worth + news.shift <= 7
  })

  news = rng.choice(stories) else panic("some story always leads back toward the middle")
  Round { news, first_seat: rng.below(seat_count), began_at: now }
}

// Tomorrow's first story. It's about a season that's traded today, so that it can be acted on.
pub fn draw_tip(today: Day, edit rng: Rng) -> News {
  claim today.seasons().has(result.season)

  stories = News.all.filter(news => today.seasons().has(news.season))
  stories[rng.below(stories.size)]
}
