// What the browser remembers between visits.
import json { Json }
import storage
import ./day { Day }
import ./diary { Diary, Obstacle }
import ./goods { Stock }
import ./reckoning { Best, Score }
import ./week { Week }

// The bests are kept by the name of their day.
data Records is Json { bests: Map<Text, Best> = Map() }

live records = storage.slot("records", Records {})

pub fn best(today: Day) -> Best? { @records.value.bests.get(today.name) }

pub fn remember(today: Day, score: Score) {
  @records.change(it => {
    it.bests[today.name] = score.best_with(it.bests.get(today.name))
  })
}

// The first day that hasn't earned a star.
pub fn suggested_day() -> Day? {
  Day.all.first_where(today => (best(today)?.stars else 0) == 0)
}

live weeks = storage.slot("weeks", Diary {})
pub live unfinished_week = @weeks.value.unfinished()
pub live best_week = @weeks.value.best

// A tab that was asleep may not have heard of another's saves.
pub fn catch_up() { @weeks.read_again() }

pub fn look_up_week() -> Week? {
  catch_up()
  @unfinished_week
}

pub fn obstacle(morning: Week) -> Obstacle? { @weeks.value.obstacle(morning) }

pub fn start_week(seed: Int) { @weeks.change(it => it.start_week(seed)) }

// Returns the week with the day in it, or none if the day didn't count.
pub fn count_day(morning: Week, bell: Stock, deals: Size) -> Week? {
  @weeks.change(it => if it.count_day(morning, bell, deals) { it.latest } else { none })
}

live numbers = storage.slot("always_shows_numbers", false)
pub live always_shows_numbers = @numbers.value

pub fn set_numbers(is_on: Bool) { @numbers.set(is_on) }

live muted = storage.slot("is_muted", false)
pub live is_muted = @muted.value

pub fn set_muted(is_on: Bool) { @muted.set(is_on) }
