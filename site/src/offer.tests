import json
import test_tabs { css }
import ./diary { Diary }
import ./goods { Goods }
import ./helpers {
  open_quietly, shake_with, start_week, text, wait_for_evening, wait_until, week_after,
}

with test_tabs

test "a week is kept from its start" {
  tab = open_quietly()
  expect text(tab, ".offer button") == "Start a week" and tab.count(css("#best-week")) == 0
  tab.click("Start a week")
  tab.reload()
  expect text(tab, "#offer") == "Monday opens with 20 coins and an empty barrow."
}

test "a day counts at its bell, and no reload, giving up or single day changes the offer" {
  set_time_limit(120s)
  offer = "Tuesday opens with 2 coins and 2 spring."
  tab = start_week()
  shake_with(tab, [8])
  wait_until(tab, 0)
  expect text(tab, ".bell") == "Hands down!"
  tab.reload()
  expect text(tab, "#offer") == offer and tab.count(css(".best")) == 0
  saved = tab.stored(:local, "weeks")

  for gives_up in [false, true] {
    tab.click("Continue the week")
    shake_with(tab, [8, 0, 3])
    expect text(tab, "#purse, #barrow") == "14 | 2 spring"
    if gives_up {
      for button in ["Pause", "Give up the day"] { tab.click(button) }
    } else {
      tab.reload()
    }

    expect text(tab, "#offer") == offer
  }

  tab.click("Trade on Thursday")
  expect text(tab, "#purse, #barrow") == "20 | empty"
  wait_for_evening(tab)
  expect tab.count(css(".overnight")) == 0
  tab.click("Choose a day")
  expect text(tab, "#offer") == offer and text(tab, "#record-thursday .best") == "Best 0"

  for button in ["Start a week", "Keep my week"] { tab.click(button) }
  expect text(tab, "#offer") == offer and tab.stored(:local, "weeks") == saved
}

test "starting over asks first, even in a tab that hasn't heard of the week" {
  tab = open_quietly()
  saved = json.encode(Diary { latest: week_after([Goods { coins: 5, spring: 3 }]) })
  tab.store(:local, "weeks", saved, is_heard: each(true, false))
  tab.click("Start a week")
  expect tab.stored(:local, "weeks") == saved
  tab.click("Start over")
  expect text(tab, "h1, #purse, #barrow") == "Monday | 20 | empty"
}

test "bests and settings from before there were weeks are kept" {
  records = `{"bests":{"monday":{"profit":3,"stars":0}}}`
  tab = open_quietly()
  tab.store(:local, "records", records)
  tab.click("Start a week")
  expect tab.is_visible("Turn the sound on")
  shake_with(tab, [8, 2])
  wait_for_evening(tab)
  tab.reload()
  expect text(tab, ".best") == "Best +3" and tab.stored(:local, "records") == records
}
