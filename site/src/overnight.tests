import json
import test_tabs { css, wait }
import ./diary { Diary }
import ./goods { Goods }
import ./helpers {
  continue_week, open_quietly, pick, shake_with, start_week, text, wait_for_evening, week_after,
}

with test_tabs

test "the evening says what was paid, owed and eaten, and the next day opens with the rest" {
  tab = start_week()
  expect text(tab, "h1, #purse, #barrow") == "Monday | 20 | empty"
  shake_with(tab, [8])
  wait_for_evening(tab)
  expect text(tab, "h1") == "A delivery of 3 turnips" and tab.count(css(".pile .turnip")) == 3
  expect text(tab, ".sheet dd") == "5 | −20 | −3 | −18"
  expect text(tab, ".overnight li")
    == "Paid to the carter 3 coins | Still owed 0 coins | Eaten at supper 1 spring"
  expect text(tab, "#tomorrow") == "Tuesday opens with 2 coins and 2 spring."
  expect text(tab, "button") == "On to Tuesday | Front page"

  tab.click("On to Tuesday")
  expect text(tab, "h1, #purse, #barrow") == "Tuesday | 2 | 2 spring"
    and tab.count(css("#debt")) == 0
  shake_with(tab, [8])
  expect text(tab, "#verdict") == "No deal. You’re 10 coins short."
  pick(tab, [8])
  shake_with(tab, [3])
  expect text(tab, "#verdict") == "No deal. You’re 1 spring short."
}

test "an empty purse pays nothing, and the carting is added to the debt" {
  tab = continue_week(week_after([
    Goods { coins: 27 },
    Goods { coins: 30 },
    Goods { coins: 2, spring: 5, autumn: 1 },
  ]))
  expect text(tab, "#purse, #barrow, #debt") == "0 | 4 spring | You owe 4 coins"
  wait_for_evening(tab)
  expect text(tab, ".sheet dd") == "0 | 0 | −4 | −4"
  expect text(tab, ".overnight li b") == "0 coins | 8 coins | 1 spring"
  expect text(tab, "#tomorrow") == "Friday opens with 0 coins, 3 spring and 8 owed."
  tab.click("Front page")
  expect text(tab, "#offer") == "Friday opens with 0 coins, 3 spring and 8 owed."
}

test "three seasons are listed with a comma, and two without" {
  (wednesday, carting, supper) = each(
    (
      Goods { spring: 13, autumn: 13, winter: 13 },
      "Carting 12 spring, 12 autumn and 12 winter",
      "1 spring, 1 autumn and 1 winter",
    ),
    (Goods { spring: 3, winter: 4 }, "Carting 2 spring and 3 winter", "1 spring and 1 winter"),
  )

  tab = continue_week(week_after([Goods { coins: 27 }, Goods { coins: 30 }, wednesday]))
  wait_for_evening(tab)
  expect tab.is_visible("Thursday evening") and tab.is_visible(carting)
  expect text(tab, ".overnight li:last-child") == "Eaten at supper {supper}"
}

test "when two tabs trade the same day, only the first bell counts" {
  set_time_limit(120s)
  first = continue_week(week_after([Goods { coins: 27 }]))
  second = open_quietly()
  second.click("Continue the week")
  shake_with(first, [8, 0, 3])
  wait(each(100ms, 30s))
  shake_with(second, [8])
  wait_for_evening(second)
  expect first.count(css("#uncounted")) == 0 and second.count(css(".overnight li")) == 0
  expect text(second, "#uncounted b") == "This day didn’t count."
  for tab in [first, second] {
    expect text(tab, "#tomorrow") == "Wednesday opens with 39 coins and an empty barrow."
    tab.click("On to Wednesday")
    expect text(tab, "h1, #purse, #barrow") == "Wednesday | 39 | empty"
  }
}

test "a day doesn't count once another tab has started over" {
  first = start_week()
  shake_with(first, [8, 2])
  start_week().click("Start over")
  wait_for_evening(first)
  expect text(first, "#uncounted b, #tomorrow")
    == "This day didn’t count. | Monday opens with 20 coins and an empty barrow."
}

test "a tab that hasn't heard of another's Friday doesn't count it again" {
  bells = List.filled(5, Goods { coins: 50 })
  tab = continue_week(week_after(bells[..4]))
  finished = json.encode(Diary { latest: week_after(bells) })
  tab.store(:local, "weeks", finished, is_heard: false)
  wait_for_evening(tab)
  expect text(tab, "#uncounted b, button") == "This day didn’t count. | Front page"
  expect tab.stored(:local, "weeks") == finished
}

test "the carter doesn't collect until the bell" {
  set_time_limit(120s)
  tab = continue_week(week_after([Goods { spring: 4 }]))
  shake_with(tab, [3])
  expect text(tab, "#purse, #barrow, #debt b") == "21 | empty | 4 coins"
  wait_for_evening(tab)
  expect text(tab, ".total dd, .overnight li b") == "+21 | 4 coins | 0 coins | no turnips"
  expect text(tab, "#tomorrow") == "Wednesday opens with 17 coins and an empty barrow."
}

test "an evening that's left open doesn't offer a day that another tab has since counted" {
  set_time_limit(120s)
  first = start_week()
  shake_with(first, [8, 2])
  wait_for_evening(first)
  second = open_quietly()
  second.click("Continue the week")
  shake_with(second, [8, 0, 3])
  wait_for_evening(second)
  expect text(first, "button") == "On to Wednesday | Front page"
}

test "a week goes on in its tab if the browser has no room to keep it" {
  set_time_limit(120s)
  tab = open_quietly()
  tab.set_storage_full(each(true, false))
  tab.click("Start a week")
  tab.set_storage_full(true)
  shake_with(tab, [8, 2])
  wait_for_evening(tab)
  tab.click("On to Tuesday")
  shake_with(tab, [8, 0, 3])
  tab.click("Pause")
  expect text(tab, "#keeps strong") == "+12"
  tab.click("Back to the pit")
  wait_for_evening(tab)
  expect text(tab, "#tomorrow") == "Wednesday opens with 39 coins and an empty barrow."
}
