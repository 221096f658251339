// What happens between one day's bell and the next day's opening, during a week.
import ./goods { Goods, Season, Stock }
import ./reckoning

// `debt` is what's still owed once the carter has been paid.
pub data Night { paid: Int, debt: Int, eaten: Goods, morning: Stock }

pub fn Night.after(bell: Stock, old_debt: Int) -> Night {
  require old_debt >= 0

  // The carter takes as much as he can of the charge and the old debt, and the rest stays owed.
  claim result.paid + result.debt == old_debt + bell.spring + bell.autumn + bell.winter
  claim result.paid >= 0 and result.debt >= 0
  claim result.debt == 0 or result.morning.coins == 0

  // Supper is one turnip of each season that was delivered.
  claim every season: Season {
    result.eaten.turnips(season) == if bell.turnips(season) > 0 { 1 } else { 0 }
  }

  // Nothing goes astray, and the purse never goes below zero.
  claim every season: Season {
    result.eaten.turnips(season) + result.morning.turnips(season) == bell.turnips(season)
  }

  claim result.paid + result.morning.coins == bell.coins and result.morning.coins >= 0

  due = old_debt + reckoning.carting(bell)
  paid = min(due, bell.coins)
  eaten = Goods {
    spring: min(bell.spring, 1),
    autumn: min(bell.autumn, 1),
    winter: min(bell.winter, 1),
  }

  Night { paid, debt: due - paid, eaten, morning: bell.minus(Goods { ..eaten, coins: paid }) }
}
