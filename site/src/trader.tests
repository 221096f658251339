const usual = Opinion { spring: 6, autumn: 4, winter: 8 }
const spring = Lot { count: 3, season: :spring }
const autumn = Lot { count: 2, season: :autumn }
const winter = Lot { count: 1, season: :winter }

fn wishing(wish: Wish, keenness: Keenness = 1) -> Trader {
  Trader { opinion: usual, keenness, call: Call { wish, raised_at: 0, drops_at: 100 } }
}

test "a keen trader bids above their opinion, and asks below it" {
  expect wishing(:buy(spring)).signal() == Signal.buy(spring, 7)
  expect wishing(:sell(autumn), keenness: 2).signal() == Signal.sell(autumn, 2)
  expect Trader { opinion: usual, keenness: 1 }.signal() is none
}

test "a price always fits on one hand" {
  expect wishing(:buy(winter), keenness: 2).signal() == Signal.buy(winter, 9)
  expect wishing(:sell(autumn)).after_news(:barge).signal() == Signal.sell(autumn, 1)
}

test "news moves the price of its own season alone" {
  expect wishing(:buy(spring)).after_news(:radishes).signal() == Signal.buy(spring, 5)
  expect wishing(:buy(spring)).after_news(:goats).signal() == Signal.buy(spring, 7)
}

test "a swapper backs out only when what they offer gets dearer" {
  swapper = wishing(:swap(autumn, spring))
  expect swapper.after_news(:goats).signal() is none
  expect swapper.after_news(:barge).signal() == swapper.signal()
  expect swapper.after_news(:frost).signal() == swapper.signal()
}

test "a witness moves one coin toward the prices that they saw" {
  seen = [Signal.sell(spring, 2), Signal.buy(spring, 7), Signal.buy(autumn, 9)]
  expect usual.after_deal(seen) == Opinion { spring: 5, autumn: 5, winter: 8 }
}

test "a witness learns nothing from a swap, or from prices that average their own" {
  seen = [Signal.sell(spring, 5), Signal.buy(spring, 7), Signal.swap(autumn, winter)]
  expect usual.after_deal(seen) == usual
}
