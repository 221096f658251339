// What the day comes to once the bell has rung.
import json { Json }
import ./day { Day }
import ./goods { Goods, Season }

// The carter's charge for each turnip that he brings to the house.
const cartage = 1

pub type Stars = Int where 0 <= it <= 3

// The most profit and the most stars may have come from different tries.
pub data Best is Json { profit: Int, stars: Stars }

pub fn Best.or_better(self, earlier: Best?) -> Best {
  other = earlier else return self
  Best { profit: max(@profit, other.profit), stars: max(@stars, other.stars) }
}

pub fn carting(broker: Goods) -> Int { cartage * broker.all_turnips() }

pub fn profit(opening: Goods, broker: Goods) -> Int {
  claim result == broker.coins - opening.coins - broker.spring - broker.autumn - broker.winter

  broker.coins - opening.coins - carting(broker)
}

// The profit that each of the three stars takes.
pub fn targets(today: Day) -> List<Int> { [today.goal / 2, today.goal, today.goal * 3 / 2] }

// However rich the day, a single turnip at the house limits it to one star.
pub fn stars(today: Day, opening: Goods, broker: Goods) -> Stars {
  claim if broker.all_turnips() > 0 { result <= 1 }
  claim if broker.coins <= opening.coins and broker.all_turnips() >= 0 { result == 0 }

  reached = targets(today).count(target => profit(opening, broker) >= target)
  if broker.has_no_turnips() { reached } else { min(reached, 1) }
}

// No number of coins would earn another star until the barrow is empty.
pub fn is_held_to_one_star(today: Day, opening: Goods, broker: Goods) -> Bool {
  stars(today, opening, broker) == 1 and not broker.has_no_turnips()
}

// The turnips on the cart, one by one.
pub fn delivery(broker: Goods) -> List<Season> {
  require broker.spring >= 0 and broker.autumn >= 0 and broker.winter >= 0
  claim every season: Season {
    result.count(turnip => turnip == season) == broker.turnips(season)
  }

  List.filled(broker.winter, Season.winter)
    + List.filled(broker.autumn, Season.autumn)
    + List.filled(broker.spring, Season.spring)
}
