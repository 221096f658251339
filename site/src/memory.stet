// What the browser remembers between visits.
import json { Json }
import storage
import ./day { Day }
import ./reckoning { Best, Stars }

// The bests are kept by the name of their day.
data Records is Json { bests: Map<Text, Best> = Map() }

live records = storage.slot("records", Records {})

pub fn best(today: Day) -> Best? { @records.value.bests.get(today.name) }

pub fn remember(today: Day, profit: Int, stars: Stars) {
  @records.change(it => {
    it.bests[today.name] = Best { profit, stars }.or_better(it.bests.get(today.name))
  })
}

// The first day that hasn't earned a star.
pub fn suggested_day() -> Day? {
  Day.all.first_where(today => (best(today)?.stars else 0) == 0)
}

live numbers = storage.slot("always_shows_numbers", false)
pub live always_shows_numbers = @numbers.value

pub fn set_numbers(is_on: Bool) { @numbers.set(is_on) }

live muted = storage.slot("is_muted", false)
pub live is_muted = @muted.value

pub fn set_muted(is_on: Bool) { @muted.set(is_on) }
