import test_tabs { BoundingBox, css, wait }
import ./day { Day }
import ./goods { Goods }
import ./helpers { is_inside, shake_with, start, text, trade_a_pair, wait_until }
import ./market { fresh_start }

test "Monday's bar counts down to the next star, unless turnips stand in its way" {
  (broker, earned, wording) = each(
    (Goods { coins: 58, autumn: 2 }, 0, "4 to go"),
    (Goods { coins: 80 }, 1, "20 to go"),
    (Goods { coins: 80, autumn: 2 }, 1, "Empty the barrow"),
    (Goods { coins: 150, autumn: 2 }, 1, "Empty the barrow"),
    (Goods { coins: 150 }, 3, "Stars"),
  )

  expect reckoning.score(:monday, fresh_start, broker).stars == earned
  expect goal(reckoning.score(:monday, fresh_start, broker)) == wording
}

test "whatever the bar asks for is just what stands between the broker and the next star" (
  today: Day,
  morning_coins: u8,
  coins: u16,
  turnips: List<Season>,
) {
  opening = Goods { coins: morning_coins }
  var broker = Goods { coins: coins % 600 }
  for season in turnips { broker = broker.plus(Goods.of(season, 1)) }
  stars_with_more = List.filled_by(
    1000,
    extra => reckoning.score(today, opening, broker.plus(Goods { coins: extra })).stars,
  )
  (earned, most) = (stars_with_more[0], stars_with_more[999])
  wording = goal(reckoning.score(today, opening, broker))
  if wording.strip_suffix(" to go")?.to_int() is some(count) {
    expect stars_with_more[count - 1] == earned and stars_with_more[count] == earned + 1
  } else {
    expect most == earned and wording == if earned == 3 { "Stars" } else { "Empty the barrow" }
  }
}

test "the call to empty the barrow takes no room from the other figures, or from the pit"
    with test_tabs {
  set_time_limit(3m)
  screens = [(320, 454), (390, 800), (568, 270), (961, 700), (1280, 800)]
  tab = start("Monday")
  tab.set_reduced_motion(true)
  shake_with(tab, [8])
  var bars = List<BoundingBox>()
  for (width, height) in screens {
    tab.resize(width, height)
    bars.push(tab.bounding_box(css(".bar")))
  }

  while text(tab, ".bar .stars") == "☆☆☆" {
    expect text(tab, "#goal").ends_with("to go")
    _ = trade_a_pair(tab)
    wait(1s)
  }

  expect text(tab, "#goal, .bar .stars, #barrow") == "Empty the barrow | ★☆☆ | 3 spring"
  for at, (width, height) in screens {
    tab.resize(width, height)
    (bar, call) = (tab.bounding_box(css(".bar")), tab.bounding_box(css("#goal span")))
    expect bar == bars[at] and is_inside(call, bar)
    expect tab.bounding_box(css("#goal")).width == tab.bounding_box(css(".bar .stars")).width
    for other in tab.bounding_boxes(css(".bar dl > :not(:has(#goal)), .bar button")) {
      expect not call.overlaps(other)
    }
  }
}

test "the clock takes its warning color at 0:15" with test_tabs {
  tab = start("Monday")
  shake_with(tab, [8, 2])
  wait_until(tab, 16)
  wait(900ms)
  expect text(tab, "#clock") == "0:16" and tab.count(css(".closing")) == 0
  wait(100ms)
  expect text(tab, ".closing #clock") == "0:15"
}

test "the first star lights in the bar as the profit reaches 40" with test_tabs {
  tab = start("Monday")
  var profit = 0
  while profit < 40 {
    expect text(tab, "#goal, .bar .stars") == "{40 - profit} to go | ☆☆☆"
    profit += trade_a_pair(tab)
    wait(1s)
  }

  expect text(tab, "#goal, .bar .stars") == "{80 - profit} to go | ★☆☆"
}

test "the clock counts down to the bell" with test_tabs {
  tab = start("Wednesday")
  expect text(tab, "#clock, #purse, #goal, #barrow") == "1:40 | 20 | 60 to go | empty"
  wait(41s)
  expect text(tab, "#clock") == "0:59"
}
