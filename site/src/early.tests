// What follows from going home early, on the page. The offer to go is tested in pause.tests, and
// the skipped time in session.tests.
import test_tabs { css, wait }
import ./helpers {
  go_home_early, open_quietly, pause_at, pick, roped, shake_with, start, start_week, text,
  trade_a_pair, wait_for_evening, wait_for_order, wait_for_seller, wait_until,
}

with test_tabs

// ---- On a single day ----

test "a loop that could have been closed is dropped on going home, and no key closes it" {
  tab = start("Monday")
  shake_with(tab, [8, 2])
  wait(2s)
  pick(tab, [wait_for_order(tab, it => it.is_selling and it.cost <= 27).seat])
  expect text(tab, "#verdict").starts_with("You’d be left with") and text(tab, "#clock") > "0:45"
  tab.click("Pause")
  expect text(tab, "#keeps strong") == "+7"
  tab.press_in("Go home early", each("enter", "space"))
  for key in ["enter", "p", "escape"] { tab.press(key) }
  expect roped(tab).is_empty() and text(tab, "#purse, #barrow, .bell") == "27 | empty | Hands down!"
  wait(2s)
  expect text(tab, "h1, .sheet dt, .sheet dd")
    == "Not a turnip in sight | Purse after 1 deal | 27 | What you came with | −20 | Profit | +7"
}

test "a day that's left early earns its stars" {
  tab = start("Monday")
  var profit = 0
  while profit < 40 {
    profit += trade_a_pair(tab)
    wait(1s)
  }

  tab.click("Pause")
  go_home_early(tab)
  expect text(tab, ".total dd, .stars") == "+{profit} | ★☆☆"
  tab.click("Choose a day")
  expect text(tab, "#record-monday .stars, #record-monday .best") == "★☆☆ | Best +{profit}"
}

test "the bell sends the newsboy home too" {
  tab = start("Friday")
  pause_at(tab, 95)
  expect tab.count(css(".newsboy")) == 1
  tab.click("Go home early")
  expect tab.count(css(".newsboy")) == 0 and text(tab, ".bell") == "Hands down!"
}

test "going home in the middle of Friday's first round lets the later news break, and trades nothing" {
  tab = start("Friday")
  wait_until(tab, 95)
  pick(tab, [wait_for_seller(tab)])
  tab.click("Pause")
  first = text(tab, ".headline")
  expect tab.count(css(".heard")) == 3 and roped(tab).size == 1
  tab.click("Go home early")
  expect text(tab, "#clock, .bell") == "0:00 | Hands down!" and text(tab, ".headline") != first
  wait(2s)
  expect text(tab, "h1, #early") == "Not a turnip in sight | You went home early, at 1:35."
  expect text(tab, ".sheet dt, .sheet dd")
    == "Purse after 0 deals | 20 | What you came with | −20 | Profit | 0"
}

// ---- In a week ----

test "an early day has the usual night, and its tip whether or not that had been told" {
  tab = start_week()
  shake_with(tab, [8])
  pause_at(tab, 60)
  go_home_early(tab)
  expect text(tab, "h1, #early, .total dd, .overnight li b")
    == "A delivery of 3 turnips | You went home early, at 1:00. | −18 | 3 coins | 0 coins | 1 spring"
  expect text(tab, "#tomorrow, .tip b")
    == "Tuesday opens with 2 coins and 2 spring. | Your tip for Tuesday"
  mondays_tip = text(tab, ".foretold")

  tab.click("On to Tuesday")
  tab.click("Pause")
  expect text(tab, "dialog button") == "Give up the day | Back to the pit"
  tab.click("Back to the pit")
  shake_with(tab, [8, 0, 3])
  wait_until(tab, 20)
  expect text(tab, ".headline, .tip b") == "{mondays_tip} | Your tip for tomorrow"
  told = text(tab, ".tip span, .foretold")
  pause_at(tab, 10)
  expect text(tab, "#purse, #barrow, #keeps strong") == "14 | 2 spring | +10"
  go_home_early(tab)
  expect text(tab, "#early, .total dd, .tip span, .foretold")
    == "You went home early, at 0:10. | +10 | {told}"
  tab.click("On to Wednesday")
  expect text(tab, "h1, #clock, #purse, #barrow") == "Wednesday | 1:40 | 12 | 1 spring"
}

test "an early day counts at its bell, and is saved just as if the clock had run out" {
  tab = start_week()
  morning = tab.stored(:local, "weeks") else panic("a week is kept from its start")
  shake_with(tab, [8])
  pause_at(tab, 60)
  tab.click("Go home early")
  expect text(tab, ".bell") == "Hands down!"
  tab.reload()
  expect text(tab, "#offer") == "Tuesday opens with 2 coins and 2 spring."
  expect tab.count(css(".best")) == 0 and tab.stored(:local, "records") is none
  early = tab.stored(:local, "weeks")

  tab.store(:local, "weeks", morning)
  tab.click("Continue the week")
  shake_with(tab, [8])
  wait_for_evening(tab)
  expect tab.stored(:local, "weeks") == early
}

test "when two tabs go home early from the same day, only the first counts" {
  first = start_week()
  second = open_quietly()
  second.click("Continue the week")
  shake_with(first, [8, 2])
  shake_with(second, [8])
  pause_at(first, 70)
  go_home_early(first)
  pause_at(second, 60)
  go_home_early(second)
  expect text(first, "#early, #uncounted") == "You went home early, at 1:10."
  expect text(second, "#early, #uncounted b")
    == "You went home early, at 1:00. | This day didn’t count."
  second.click("On to Tuesday")
  expect text(second, "h1, #purse, #barrow") == "Tuesday | 27 | empty"
}
