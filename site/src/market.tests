import ./helpers { autumn, spring }
import ./opinion { Opinion }
import ./signal { Lot }
import ./trader { Wish }

const usual = Opinion { spring: 6, autumn: 3, winter: 5 }

// Everyone here bids 7 and asks 5 for spring turnips, and bids 4 and asks 2 for autumn ones.
fn market_with(wishes: [(Int, Wish)]) -> Market {
  var market = Market(List.filled(seat_count, Trader { opinion: usual, keenness: 1 }))
  for (seat, wish) in wishes {
    market.raise_hands(seat, Call { wish, raised_at: 0, drops_at: 100 + seat })
  }

  market
}

fn loop_through(market: Market, seats: [Int]) -> Loop {
  var links = Loop()
  for seat in seats {
    links[seat] = market.signal(seat) else panic("their hands are down")
  }

  links
}

test "a chain through a swapper leaves the broker the difference and a bounty" {
  var market =
    market_with([(0, :sell(autumn(4))), (3, :swap(spring(3), autumn(4))), (6, :buy(spring(3)))])
  market.close(loop_through(market, [0, 3, 6]))
  expect market.broker == Goods { coins: 20 + 21 - 8 + 3 }
  expect market.traders[0].gains == Goods { coins: 8, autumn: -4 }
  expect market.traders[3].gains == Goods { spring: -3, autumn: 4 }
  expect market.traders[6].gains == Goods { coins: -21, spring: 3 }
}

test "unmatched turnips stay with the broker, earn no bounty, and can be sold later" {
  var market = market_with([(0, :sell(spring(5))), (3, :buy(spring(3))), (6, :buy(spring(2)))])
  market.close(loop_through(market, [0, 3]))
  expect market.broker == Goods { coins: 20 - 25 + 21, spring: 2 }
  market.close(loop_through(market, [6]))
  expect market.broker == Goods { coins: 16 + 14 }
}

test "turnips of different seasons don't cancel out" {
  var market = market_with([(0, :sell(autumn(3))), (3, :buy(spring(3)))])
  links = loop_through(market, [0, 3])
  expect deal.bounty(links) == 0
  expect market.close(links) fails Refusal.short_of_turnips(:spring, 3)
}

test "the broker can spend their last coin, but no more" {
  var market = market_with([(0, :sell(spring(5))), (3, :sell(spring(4)))])
  expect market.close(loop_through(market, [0])) fails Refusal.short_of_coins(5)
  market.close(loop_through(market, [3]))
  expect market.broker == Goods { spring: 4 }
}

test "nobody trades if one pair of hands has dropped" {
  var market = market_with([(0, :sell(spring(3))), (3, :buy(spring(3)))])
  links = loop_through(market, [3, 0])
  market.drop_tired_hands(99)
  expect market.refusal(links) is none
  market.drop_tired_hands(100)
  expect market.close(links) fails Refusal.changed(0)
  expect market.signal(3) == Signal.buy(spring(3), 7)
}

test "nobody trades if news has changed one price" {
  var market = market_with([(0, :sell(spring(3))), (3, :buy(spring(3)))])
  links = loop_through(market, [0, 3])
  market.tell(3, :radishes)
  expect market.close(links) fails Refusal.changed(3)
}

test "a loop can't be closed twice, or be empty" {
  var market = market_with([(0, :sell(spring(3))), (3, :buy(spring(3)))])
  links = loop_through(market, [0, 3])
  market.close(links)
  expect market.close(links) fails Refusal.changed(0)
  expect market.close(Loop()) fails Refusal.nobody
}

test "a deal is seen from the next seat on each side, and no further" {
  var market = market_with([(0, :sell(spring(2)))])
  market.close(loop_through(market, [0]))
  expect market.traders.map(it => Int(it.opinion.spring)) == [5, 5, 6, 6, 6, 6, 6, 6, 6, 5]
}

test "the bounty is 1 for two traders, 3 for three, 6 for four and 10 for five" {
  (buyers, bounty) = each((1, 1), (2, 3), (3, 6), (4, 10), (9, 45))
  wishes = List.filled_by(
    buyers + 1,
    seat => (Int(seat), if seat == 0 { Wish.sell(spring(buyers)) } else { Wish.buy(spring(1)) }),
  )
  var market = market_with(wishes)
  market.close(loop_through(market, wishes.map(it => it.0)))
  expect market.broker == Goods { coins: 20 + buyers * (7 - 5) + bounty }
}

test "winter turnips are counted apart from the others" {
  two_winter = Lot { count: 2, season: :winter }
  var market = market_with([(0, :sell(two_winter)), (4, :buy(two_winter)), (7, :buy(autumn(2)))])
  expect market.close(loop_through(market, [4])) fails Refusal.short_of_turnips(:winter, 2)
  expect market.close(loop_through(market, [0, 7])) fails Refusal.short_of_turnips(:autumn, 2)
  market.close(loop_through(market, [0]))
  expect market.broker == Goods { coins: 20 - 8, winter: 2 }
}

test "a resting trader takes up no wish, but still hears news and sees deals" {
  var market = market_with([(0, :sell(spring(2))), (1, :sell(autumn(2)))])
  market.drop_tired_hands(100)
  market.tell(0, :navy)
  market.close(loop_through(market, [1]))
  expect market.traders[0].opinion == Opinion { spring: 6, autumn: 2, winter: 8 }

  call = Call { wish: :buy(spring(1)), raised_at: 100, drops_at: 300 }
  for _ in 0..11 {
    market.raise_hands(0, call)
    expect market.signal(0) is none
    market.rest_for_a_tick()
  }

  market.raise_hands(0, call)
  expect market.signal(0) == Signal.buy(spring(1), 7)
}
