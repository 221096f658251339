// Everything that changes hands in the pit: coins, and turnips of three seasons.
import json { Json }

pub type Season = spring | autumn | winter
pub type Good = coins | turnips(Season)

// What someone holds, or a change to it. All the amounts are whole numbers.
pub data Goods is Json { coins: Int = 0, spring: Int = 0, autumn: Int = 0, winter: Int = 0 }

// What the broker can hold, which is never less than nothing.
pub type Stock = Goods where it.coins >= 0 and it.spring >= 0 and it.autumn >= 0 and it.winter >= 0

pub fn Goods.of(season: Season, count: Int) -> Goods {
  match season {
    :spring => Goods { spring: count }
    :autumn => Goods { autumn: count }
    :winter => Goods { winter: count }
  }
}

pub fn Goods.turnips(self, season: Season) -> Int {
  match season {
    :spring => @spring
    :autumn => @autumn
    :winter => @winter
  }
}

pub fn Goods.amount(self, good: Good) -> Int {
  match good {
    :coins => @coins
    :turnips(season) => @turnips(season)
  }
}

pub fn Goods.all_turnips(self) -> Int { @spring + @autumn + @winter }

pub fn Goods.has_no_turnips(self) -> Bool { @spring == 0 and @autumn == 0 and @winter == 0 }

pub fn Goods.plus(self, other: Goods) -> Goods {
  Goods {
    coins: @coins + other.coins,
    spring: @spring + other.spring,
    autumn: @autumn + other.autumn,
    winter: @winter + other.winter,
  }
}

pub fn Goods.minus(self, other: Goods) -> Goods {
  Goods {
    coins: @coins - other.coins,
    spring: @spring - other.spring,
    autumn: @autumn - other.autumn,
    winter: @winter - other.winter,
  }
}
