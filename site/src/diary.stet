// The weeks as the browser keeps them. Every tab writes in the same diary.
import json { Json }
import ./goods { Stock }
import ./night { Night }
import ./reckoning { Best }
import ./week { Week }

// A finished week stays here until the next is started, so that no number is used twice.
pub data Diary is Json { latest: Week? = none, best: Best? = none }

pub fn Diary.unfinished(self) -> Week? {
  if @latest is some(week) and week.today() is not none { week } else { none }
}

pub fn Diary.start_week(edit self, seed: Int) {
  claim @latest is some(week) and week.ledger.is_empty()
  claim if old @latest is some(replaced) { @latest?.number == replaced.number + 1 }
  claim @best == old @best

  @latest = Week((@latest?.number else 0) + 1, seed)
}

// Why a day won't count.
pub type Obstacle = counted | replaced | erased

// What's in the way of the day that opened with the week as `morning`, if anything is. The pause
// and the bell both go by this.
pub fn Diary.obstacle(self, morning: Week) -> Obstacle? {
  claim (result is none) == (@latest == morning and morning.today() is not none)

  if @unfinished() == morning { return none }
  saved = @latest else return :erased
  is_further_on = saved.number == morning.number and saved.ledger.size > morning.ledger.size
  if is_further_on { :counted } else { :replaced }
}

// Counts the day that opened with the week as `morning`. Returns false if there's an obstacle.
pub fn Diary.count_day(edit self, morning: Week, bell: Stock, deals: Size) -> Bool {
  claim result == (old @latest == morning and morning.today() is not none)
  claim if not result { identical(self, old self) }
  claim if result {
    @latest is some(week)
      and week.number == morning.number
      and week.ledger.size == morning.ledger.size + 1
      and week.profit() == morning.profit() + bell.coins - morning.stock.coins - bell.all_turnips()
      and week.stock == Night.after(bell, morning.debt).morning
      and week.story_due() == morning.tip()
  }

  // Only a finished week is a candidate for the best, and neither figure ever gets worse.
  claim if result and @latest is some(week) and week.today() is none {
    @best is some(best)
      and best.profit == max(week.profit(), (old @best)?.profit else week.profit())
      and best.stars == max(week.score().stars, (old @best)?.stars else 0)
  } else {
    @best == old @best
  }

  if @obstacle(morning) is not none { return false }
  var week = morning
  week.close_day(bell, deals)
  if week.today() is none { @best = week.score().best_with(@best) }
  @latest = week
  true
}
