// What a trader's hands can say, and the finger code that they say it in.
import ./goods { Goods, Season }
import ./promises { count_in }

// Every amount and every price has to fit on one hand.
pub type Digit = Int where 1 <= it <= 9

pub data Lot { count: Digit, season: Season }

// A price is in coins for each turnip.
pub type Signal =
  | buy(lot: Lot, price: Digit)
  | sell(lot: Lot, price: Digit)
  | swap(gives: Lot, wants: Lot)

// What the trader gains if the signal is taken up. Whatever they hand over is negative.
pub fn Signal.gain(self) -> Goods {
  claim result.amount(:coins) == match self {
    :buy(lot, price) => -lot.count * price
    :sell(lot, price) => lot.count * price
    :swap(_, _) => 0
  }

  claim every season: Season {
    result.amount(:turnips(season)) == match self {
      :buy(lot, _) => count_in(lot, season)
      :sell(lot, _) => -count_in(lot, season)
      :swap(gives, wants) => count_in(wants, season) - count_in(gives, season)
    }
  }

  match self {
    :buy(lot, price) => Goods { ..lot.goods(), coins: -(lot.count * price) }
    :sell(lot, price) => Goods { coins: lot.count * price }.minus(lot.goods())
    :swap(gives, wants) => wants.goods().minus(gives.goods())
  }
}

pub fn Signal.price_of(self, season: Season) -> Digit? {
  claim (result is not none) == (self is not :swap(_, _) and @gain().turnips(season) != 0)
  claim if result is some(price) { @gain().coins == -price * @gain().turnips(season) }

  match self {
    :buy(lot, price) | :sell(lot, price) if lot.season == season => price
    else => none
  }
}

fn Lot.goods(self) -> Goods { Goods.of(@season, @count) }

pub fn Lot.words(self) -> Text { "{@count} {@season.name}" }

pub fn Signal.words(self) -> Text {
  match self {
    :buy(lot, price) => "buys {lot.words()} at {price}"
    :sell(lot, price) => "sells {lot.words()} at {price}"
    :swap(gives, wants) => "gives {gives.words()} for {wants.words()}"
  }
}

// The left hand has the turnips on offer, or those that a buyer wants. The right has the price,
// which has no season, or the turnips that a swapper wants.
pub fn Signal.hand(self, is_left: Bool) -> (Digit, Season?) {
  match self {
    :buy(lot, _) | :sell(lot, _) | :swap(lot, _) if is_left => (lot.count, lot.season)
    :buy(_, price) | :sell(_, price) => (price, none)
    :swap(_, wants) => (wants.count, wants.season)
  }
}

// In the finger code, each raised finger is one and the thumb is five.
pub data Fingers { raised: Int, has_thumb: Bool }

pub fn Fingers.of(number: Digit) -> Fingers {
  claim 0 <= result.raised <= 4
  claim result.raised + (if result.has_thumb { 5 } else { 0 }) == number

  Fingers { raised: number % 5, has_thumb: number >= 5 }
}
