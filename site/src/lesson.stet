// The first two days open with a loop that's laid out ready, and the clock waits for a deal.
import ./crowd
import ./day { Day }
import ./deal { Seat }
import ./signal { Lot }
import ./trader { Call, Trader, Wish }

const spring = Lot { count: 3, season: :spring }
const autumn = Lot { count: 4, season: :autumn }

// The traders to rope in, in order.
pub table steps(today: Day) -> List<(Seat, Wish)> {
  :monday  => [(8, :sell(spring)), (2, :buy(spring))]
  :tuesday => [(8, :sell(autumn)), (0, :swap(spring, autumn)), (3, :buy(spring))]
  else     => []
}

pub fn prepare(today: Day, edit traders: [Trader]) {
  for (seat, wish) in steps(today) {
    call = Call { wish, raised_at: 0, drops_at: today.patience * day.ticks_a_second }
    traders[seat] = Trader { opinion: crowd.usual_opinion, keenness: 1, call }
  }
}
