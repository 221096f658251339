const three_spring = Lot { count: 3, season: :spring }
const four_autumn = Lot { count: 4, season: :autumn }

test "a price is for each turnip" {
  expect Signal.buy(three_spring, 7).gain() == Goods { coins: -21, spring: 3 }
  expect Signal.sell(four_autumn, 2).gain() == Goods { coins: 8, autumn: -4 }
}

test "no money is part of a swap" {
  expect Signal.swap(four_autumn, three_spring).gain() == Goods { spring: 3, autumn: -4 }
}

test "a signal can be put in words" {
  expect Signal.buy(three_spring, 7).words() == "buys 3 spring at 7"
  expect Signal.sell(four_autumn, 2).words() == "sells 4 autumn at 2"
  expect Signal.swap(four_autumn, three_spring).words() == "gives 4 autumn for 3 spring"
}

test "the thumb counts five" {
  expect Fingers.of(4) == Fingers { raised: 4, has_thumb: false }
  expect Fingers.of(5) == Fingers { raised: 0, has_thumb: true }
  expect Fingers.of(9) == Fingers { raised: 4, has_thumb: true }
}
