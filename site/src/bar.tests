import ./market { fresh_start }

test "Monday's bar counts down to the next star, unless turnips stand in its way" {
  (broker, earned, wording) = each(
    (Goods { coins: 58, autumn: 2 }, 0, "4 to go"),
    (Goods { coins: 80 }, 1, "20 to go"),
    (Goods { coins: 80, autumn: 2 }, 1, "Empty the barrow"),
    (Goods { coins: 150, autumn: 2 }, 1, "Empty the barrow"),
    (Goods { coins: 150 }, 3, "Stars"),
  )

  expect reckoning.stars(:monday, fresh_start, broker) == earned
  expect goal(:monday, fresh_start, broker) == wording
}

test "whatever the bar asks for is just what stands between the broker and the next star" (
  today: Day,
  morning_coins: u8,
  coins: u16,
  turnips: List<Season>,
) {
  opening = Goods { coins: morning_coins }
  var broker = Goods { coins: coins % 600 }
  for season in turnips { broker = broker.plus(Goods.of(season, 1)) }
  stars_with_more = List.filled_by(
    1000,
    extra => reckoning.stars(today, opening, broker.plus(Goods { coins: extra })),
  )
  (earned, most) = (stars_with_more[0], stars_with_more[999])
  wording = goal(today, opening, broker)
  if wording.strip_suffix(" to go")?.to_int() is some(count) {
    expect stars_with_more[count - 1] == earned and stars_with_more[count] == earned + 1
  } else {
    expect most == earned and wording == if earned == 3 { "Stars" } else { "Empty the barrow" }
  }
}
