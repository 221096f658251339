// The words in which the market's claims are written. Nothing here runs.
import ./goods { Good, Season }
import ./opinion { News }
import ./signal { Lot, Signal }
import ./trader { Trader, full_rest }

pub spec fn total(traders: [Trader], good: Good) -> Int {
  traders.sum(trader => trader.gains.amount(good))
}

pub spec fn is_same_mind(was: Trader, now: Trader) -> Bool {
  now.opinion == was.opinion and now.keenness == was.keenness
}

// A trader in the loop gets exactly what they signaled, and lowers their hands to rest. Any other
// is left alone.
pub spec fn has_settled(was: Trader, now: Trader, link: Signal?) -> Bool {
  signal = link else return now.gains == was.gains and now.call == was.call and now.rest == was.rest
  now.call is none and now.rest == full_rest and every good: Good {
    now.gains.amount(good) == was.gains.amount(good) + signal.gain().amount(good)
  }
}

// The trader paid no more and received no less than their own hands said. This doesn't use
// `Signal.gain`, so that it would catch a slip there.
pub spec fn is_fair(was: Trader, now: Trader) -> Bool {
  if now.gains == was.gains { return true }
  signal = was.signal() else return false
  paid = was.gains.coins - now.gains.coins
  match signal {
    :buy(lot, price) => paid <= lot.count * price and has_at_least(was, now, lot, none)
    :sell(lot, price) => -paid >= lot.count * price and has_at_least(was, now, none, lot)
    :swap(gives, wants) => paid <= 0 and has_at_least(was, now, wants, gives)
  }
}

spec fn has_at_least(was: Trader, now: Trader, wanted: Lot?, offered: Lot?) -> Bool {
  every season: Season {
    now.gains.turnips(season)
      >= was.gains.turnips(season) + count_in(wanted, season) - count_in(offered, season)
  }
}

pub spec fn count_in(lot: Lot?, season: Season) -> Int {
  if lot is some(it) and it.season == season { it.count } else { 0 }
}

// The trader is a swapper, and the news makes what they offer dearer.
pub spec fn backs_out(trader: Trader, news: News) -> Bool {
  news.shift > 0 and trader.call?.wish is some(:swap(offered, _)) and offered.season == news.season
}
