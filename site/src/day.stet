// The five days of the trading week, each harder than the last.
import ./goods { Season }

pub const ticks_a_second = 10

// `crowding` is the most traders with their hands up at once, and `patience` is the fewest seconds
// that they keep them there. `goal` is the profit that earns a second star.
pub table Day | title: Str | seconds: Int | crowding: Int | patience: Int | largest_lot: Int
    | bulletins: Int | goal: Int {
  monday    | "Monday"    | 75  | 6 | 22 | 4 | 1 | 80
  tuesday   | "Tuesday"   | 90  | 7 | 22 | 4 | 1 | 100
  wednesday | "Wednesday" | 100 | 7 | 20 | 5 | 3 | 120
  thursday  | "Thursday"  | 110 | 8 | 20 | 6 | 2 | 140
  friday    | "Friday"    | 120 | 9 | 16 | 8 | 5 | 180
}

claim every day: Day { 0 < day.seconds <= 120 }

pub table blurb(day: Day) -> Str {
  :monday    => "Buyers and sellers. A gentle start."
  :tuesday   => "Some traders will only swap."
  :wednesday => "Too loud to hear. Read the fingers."
  :thursday  => "Winter turnips, and longer chains."
  :friday    => "Big lots, short tempers, wild news."
}

pub fn Day.ticks(self) -> Int { @seconds * ticks_a_second }

pub fn Day.seasons(self) -> List<Season> {
  if Int(self) < Int(Day.thursday) { [:spring, :autumn] } else { [:spring, :autumn, :winter] }
}

// On a quiet day the traders can be heard, so their numbers are written out.
pub fn Day.is_quiet(self) -> Bool { self is :monday | :tuesday }

pub fn Day.next(self) -> Day? { Day.all.get(Int(self) + 1) }
