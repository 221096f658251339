// A week of trading, in which each day opens with what the last one left.
import json { Json }
import random
import ./day { Day }
import ./goods { Season, Stock }
import ./market { fresh_start }
import ./newsboy
import ./night { Night }
import ./opinion { News }
import ./reckoning { Score, Stars }
import ./session { Session }

// The profit that each of the week's three stars takes.
pub const star_targets: List<Int> = [310, 620, 930]

// One day's line in the week's account.
pub data Entry is Json { deals: Size, delivered: Int, profit: Int, stars: Stars }

pub type Week {
  // This tells it from the week that it replaced.
  pub readonly number: Int,
  // The tips of Monday to Thursday. They're drawn at the start, so that one which has been seen
  // comes true even if its day is given up and played again.
  tips: List<News>,
  // The days that have been counted, from Monday on.
  pub readonly ledger: List<Entry>,
  // What the next day opens with, or what's left after Friday.
  pub readonly stock: Stock,
  pub readonly debt: Int,
}
  claim @ledger.size <= 5 and @debt >= 0
  claim @tips.size == 4 and every at in 0..4 { Day.all[at].seasons().has(@tips[at].season) }
  // The books balance after every evening.
  claim @ledger.sum(entry => entry.profit) == @stock.coins - @debt - 20

pub Week is Json

pub fn Week.new(number: Int, seed: Int) -> Week {
  claim result.number == number and result.today() == :monday and result.debt == 0
  claim result.stock.coins == 20 and result.stock.has_no_turnips()

  var rng = random.new(seed), tips = List<News>()
  for at in 0..Int(Day.friday) { tips.push(newsboy.draw_tip(Day.all[at], edit rng)) }
  Week { number, tips, ledger: [], stock: fresh_start, debt: 0 }
}

// The day that's next to be traded, or none once Friday has been counted.
pub fn Week.today(self) -> Day? { Day.all.get(@ledger.size) }

// Tomorrow's first story, which the broker is told today.
pub fn Week.tip(self) -> News? {
  claim (result is none) == (@today() is none | some(:friday))
  claim if result is some(news) and @today() is some(today) { today.seasons().has(news.season) }

  @tips.get(@ledger.size)
}

// Today's first story, which the broker was told yesterday.
pub fn Week.story_due(self) -> News? { @tips.get(@ledger.size - 1) }

pub fn Week.open_day(self, seed: Int) -> Session {
  require @today() is not none
  claim result.today == @today() and result.foretold == @story_due()
  claim result.pit.broker == @stock and result.pit.opening == @stock

  Session(@today() else panic("the week is unfinished"), seed, @stock, @story_due())
}

// Counts today, whose bell found the broker with these goods, and goes through the night.
pub fn Week.close_day(edit self, bell: Stock, deals: Size) {
  require @today() is not none
  claim @number == old @number and @story_due() == (old self).tip()

  // The day gets one line, in which an old debt plays no part, and no earlier line changes.
  claim @ledger.size == old @ledger.size + 1 and @ledger[..@ledger.size - 1] == old @ledger
  claim @ledger.last() is some(entry)
    and (old self).today() is some(today)
    and entry.deals == deals
    and entry.delivered == bell.spring + bell.autumn + bell.winter
    and entry.profit == bell.coins - (old @stock).coins - entry.delivered
    and entry.stars == reckoning.score(today, old @stock, bell).stars

  // The week goes on from the very night that the evening tells of.
  claim @stock == Night.after(bell, old @debt).morning
    and @debt == Night.after(bell, old @debt).debt

  // Whatever is owed, no turnip is lost but to supper, and none appears.
  claim every season: Season { 0 <= bell.turnips(season) - @stock.turnips(season) <= 1 }

  today = @today() else panic("the week is unfinished")
  night = Night.after(bell, @debt)
  score = reckoning.score(today, @stock, bell)
  @ledger.push(Entry {
    deals,
    delivered: bell.all_turnips(),
    profit: score.profit,
    stars: score.stars,
  })

  @stock = night.morning
  @debt = night.debt
}

pub fn Week.profit(self) -> Int {
  claim result == @stock.coins - @debt - 20

  @ledger.sum(entry => entry.profit)
}

// This goes by the delivery and not by the stock, since supper may have eaten the last turnip.
fn Week.ends_with_turnips(self) -> Bool { @ledger.last() is some(entry) and entry.delivered > 0 }

pub fn Week.score(self) -> Score {
  spec gain = @stock.coins - @debt - 20
  spec earned = if gain >= 930 { 3 } else if gain >= 620 { 2 } else if gain >= 310 { 1 } else { 0 }
  claim result.profit == gain
  claim if @today() is none {
    result.stars == if @ledger[4].delivered > 0 { min(earned, 1) } else { earned }
  }

  Score(@profit(), star_targets, @ends_with_turnips())
}
