// What the day comes to once the bell has rung.
import ./day { Day }
import ./goods { Goods, Season }
import ./market { opening_purse }

// The carter's charge for each turnip that he brings to the house.
const cartage = 1

pub type Stars = Int where 0 <= it <= 3

pub fn carting(broker: Goods) -> Int { cartage * broker.all_turnips() }

pub fn profit(broker: Goods) -> Int {
  claim result == broker.coins - 20 - broker.spring - broker.autumn - broker.winter

  broker.coins - opening_purse - carting(broker)
}

// The profit that each of the three stars takes.
pub fn targets(today: Day) -> List<Int> { [today.goal / 2, today.goal, today.goal * 3 / 2] }

// However rich the day, a single turnip at the house limits it to one star.
pub fn stars(today: Day, broker: Goods) -> Stars {
  claim if broker.all_turnips() > 0 { result <= 1 }
  claim if broker.coins <= opening_purse and broker.all_turnips() >= 0 { result == 0 }

  reached = targets(today).count(target => profit(broker) >= target)
  if broker.has_no_turnips() { reached } else { min(reached, 1) }
}

// The turnips on the cart, one by one.
pub fn delivery(broker: Goods) -> List<Season> {
  require broker.spring >= 0 and broker.autumn >= 0 and broker.winter >= 0
  claim every season: Season {
    result.count(turnip => turnip == season) == broker.turnips(season)
  }

  List.filled(broker.winter, Season.winter)
    + List.filled(broker.autumn, Season.autumn)
    + List.filled(broker.spring, Season.spring)
}
