// One trader: what they want, what their hands say, and what they've gained.
import ./day { ticks_a_second }
import ./goods { Goods }
import ./opinion { News, Opinion }
import ./signal { Lot, Signal }

// How many coins a trader will give away on each turnip to get a deal done.
pub type Keenness = Int where 0 <= it <= 2

// A wish has no price. That's always worked out from the trader's opinion, so it has no other way
// to change.
pub type Wish = buy(Lot) | sell(Lot) | swap(gives: Lot, wants: Lot)

// Times are in ticks of the day's clock.
pub data Call { wish: Wish, raised_at: Int, drops_at: Int }

// The share of its time that the call has left.
pub fn Call.patience(self, now: Int) -> F64 { F64(@drops_at - now) / F64(@drops_at - @raised_at) }

// A deal is made between two ticks, so it takes one more to be sure of a full second.
pub const full_rest = ticks_a_second + 1

pub data Trader {
  opinion: Opinion,
  keenness: Keenness,
  call: Call? = none,
  // How many ticks have to pass before their hands can go up again.
  rest: Size = 0,
  gains: Goods = Goods {},
}

pub fn Trader.is_ready(self) -> Bool { @call is none and @rest == 0 }

pub fn Trader.lower_hands(edit self) {
  @call = none
  @rest = full_rest
}

// Returns none while their hands are down.
pub fn Trader.signal(self) -> Signal? {
  // The hands show the wish, at a price that gives away no more than the trader's keenness.
  claim match result {
    none => @call is none
    some(:buy(lot, price)) =>
      @call?.wish == Wish.buy(lot) and 0 <= price - @opinion.worth(lot.season) <= @keenness
    some(:sell(lot, price)) =>
      @call?.wish == Wish.sell(lot) and 0 <= @opinion.worth(lot.season) - price <= @keenness
    some(:swap(gives, wants)) => @call?.wish == Wish.swap(gives, wants)
  }

  call = try @call
  match call.wish {
    :buy(lot) => Signal.buy(lot, min(@opinion.worth(lot.season) + @keenness, 9))
    :sell(lot) => Signal.sell(lot, max(@opinion.worth(lot.season) - @keenness, 1))
    :swap(gives, wants) => Signal.swap(gives, wants)
  }
}

pub fn Trader.after_seeing(self, seen: [Signal]) -> Trader {
  Trader { ..self, opinion: @opinion.after_deal(seen) }
}

// A swapper has no price to revise, so they back out if what they offered has become dearer.
pub fn Trader.after_news(self, news: News) -> Trader {
  backs_out = @signal() is some(:swap(gives, _)) and gives.season == news.season and news.shift > 0
  var told = Trader { ..self, opinion: @opinion.after_news(news) }
  if backs_out { told.lower_hands() }
  told
}

// The same trader, making the same wish, names the same price until their opinion changes.
pub proof fn prices_come_from_opinions(earlier: Trader, later: Trader) {
  require earlier.opinion == later.opinion and earlier.keenness == later.keenness
  require earlier.call?.wish == later.call?.wish

  claim earlier.signal() == later.signal()
}
