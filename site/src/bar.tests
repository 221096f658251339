import ./market { fresh_start }

test "Monday's bar counts down to the next star, unless turnips stand in its way" {
  (broker, earned, wording) = each(
    (Goods { coins: 58, autumn: 2 }, 0, "4 to go"),
    (Goods { coins: 80 }, 1, "20 to go"),
    (Goods { coins: 80, autumn: 2 }, 1, "Empty the barrow"),
    (Goods { coins: 150, autumn: 2 }, 1, "Empty the barrow"),
    (Goods { coins: 150 }, 3, "Stars"),
  )

  expect reckoning.stars(:monday, fresh_start, broker) == earned
  expect goal(:monday, fresh_start, broker) == wording
}
