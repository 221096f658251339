// What a day comes to: its carting, its profit and its stars.
import json { Json }
import ./day { Day }
import ./goods { Goods, Season }

// The carter's charge for each turnip that he brings to the house.
const cartage = 1

pub type Stars = Int where 0 <= it <= 3

// What stands between the broker and one more star.
pub type NextStar = needs_profit(Int) | needs_empty_barrow | all_earned

// What a day or a week has come to.
pub data Score { profit: Int, stars: Stars, next_star: NextStar }

// `targets` has the profit that each of the three stars takes, from the first.
pub fn Score.new(profit: Int, targets: [Int], has_turnips: Bool) -> Score {
  require targets.size == 3

  stars = targets.count(target => profit >= target)

  // However rich the broker, a single turnip at the house limits them to one star.
  if has_turnips and stars >= 1 {
    return Score { profit, stars: 1, next_star: :needs_empty_barrow }
  }

  target = targets.get(stars) else return Score { profit, stars, next_star: :all_earned }
  Score { profit, stars, next_star: :needs_profit(target) }
}

// The most profit and the most stars may have come from different tries.
pub data Best is Json { profit: Int, stars: Stars }

pub fn Score.best_with(self, earlier: Best?) -> Best {
  other = earlier else return Best { profit: @profit, stars: @stars }
  Best { profit: max(@profit, other.profit), stars: max(@stars, other.stars) }
}

pub fn carting(broker: Goods) -> Int { cartage * broker.all_turnips() }

pub fn profit(opening: Goods, broker: Goods) -> Int {
  claim result == broker.coins - opening.coins - broker.spring - broker.autumn - broker.winter

  broker.coins - opening.coins - carting(broker)
}

pub fn score(today: Day, opening: Goods, broker: Goods) -> Score {
  claim result.profit == profit(opening, broker)
  claim if broker.all_turnips() > 0 { result.stars <= 1 }
  claim if broker.coins <= opening.coins and broker.all_turnips() >= 0 { result.stars == 0 }

  targets = [today.goal / 2, today.goal, today.goal * 3 / 2]
  Score(profit(opening, broker), targets, not broker.has_no_turnips())
}

// The turnips on the cart, one by one.
pub fn delivery(broker: Goods) -> List<Season> {
  require broker.spring >= 0 and broker.autumn >= 0 and broker.winter >= 0
  claim every season: Season {
    result.count(turnip => turnip == season) == broker.turnips(season)
  }

  List.filled(broker.winter, Season.winter)
    + List.filled(broker.autumn, Season.autumn)
    + List.filled(broker.spring, Season.spring)
}
