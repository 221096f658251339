import test_tabs { css, wait }
import ./goods { Goods }
import ./helpers {
  continue_week, go_home_early, label, pause_at, shake_with, start_week, text, wait_for_evening,
  wait_until, week_after,
}

with test_tabs

test "Monday's tip comes at 0:20, stays in view, and breaks on Tuesday at 0:45" {
  set_time_limit(120s)
  tab = start_week()
  shake_with(tab, [8, 2])
  wait_until(tab, 21)
  wait(900ms)
  expect text(tab, "#clock") == "0:21" and tab.count(css(".tip")) == 0
  todays_news = text(tab, ".gazette p")
  wait(100ms)
  expect text(tab, "#clock") == "0:20" and text(tab, ".gazette p") == todays_news
  news = News.all.first_where(it => it.headline == text(tab, ".foretold")) else panic("no tip")
  direction = if news.shift > 0 { "up" } else { "down" }
  told = "{news.season.name} {direction} {news.shift.abs()} | {news.headline}"
  expect news.season != :winter and text(tab, ".tip p") == "Your tip for tomorrow {told}"
  wait(19_900ms)
  expect text(tab, ".tip p") == "Your tip for tomorrow {told}"
  wait_for_evening(tab)
  expect text(tab, ".tip p") == "Your tip for Tuesday {told}"

  tab.click("On to Tuesday")
  expect text(tab, ".tip p") == "Your tip for today {told}"
  expect label(tab, 8) == "Ida sells 4 autumn at 3" and label(tab, 3) == "Dudley buys 3 spring at 7"
  shake_with(tab, [8, 0, 3])
  wait(44_900ms)
  expect text(tab, ".tip p") == "Your tip for today {told}" and tab.count(css(".newsboy")) == 0
  wait(100ms)
  expect text(tab, "#clock, .headline") == "0:45 | {news.headline}"
  expect tab.count(css(".newsboy")) == 1 and tab.count(css(".tip")) == 0
}

test "the same story is due after a reload, or after giving up" {
  set_time_limit(120s)
  tab = continue_week(week_after([Goods { coins: 5, spring: 3 }], each(0..2)))
  due = text(tab, ".foretold")
  shake_with(tab, [8, 0, 3])
  if each(true, false) {
    tab.reload()
  } else {
    for button in ["Pause", "Give up the day"] { tab.click(button) }
  }

  tab.click("Continue the week")
  expect text(tab, ".foretold") == due
  shake_with(tab, [8, 0, 3])
  wait_until(tab, 45)
  expect text(tab, ".headline") == due
}

test "Friday has Thursday's tip, and gives no new one" {
  tab = continue_week(week_after(List.filled(4, Goods { coins: 20 })))
  expect text(tab, ".tip b") == "Your tip for today"
  wait_until(tab, 10)
  expect tab.count(css(".tip")) == 0
  wait_for_evening(tab)
  expect tab.count(css(".tip")) == 0
}

test "a single day has no tip, even while a week is under way" {
  tab = continue_week(week_after(List.filled(2, Goods { coins: 20 })))
  for button in ["Pause", "Give up the day", "Trade on Wednesday"] { tab.click(button) }
  expect tab.count(css(".tip")) == 0
  wait_until(tab, 10)
  expect tab.count(css(".tip")) == 0
  wait_for_evening(tab)
  expect tab.count(css(".tip")) == 0
}

test "the tip has come true by the bell, even if the broker goes home before it's due" {
  tab = start_week()
  shake_with(tab, [8, 2])
  tab.click("Pause")
  go_home_early(tab)
  told = text(tab, ".foretold")
  tab.click("On to Tuesday")
  shake_with(tab, [8, 0, 3])
  pause_at(tab, 80)
  expect text(tab, ".headline, .tip b") == "All quiet in the fields | Your tip for today"
  tab.click("Go home early")
  expect text(tab, "#clock, .headline, .tip b, .bell")
    == "0:00 | {told} | Your tip for tomorrow | Hands down!"
  wait(2s)
  expect text(tab, "#early, .sheet dt, .sheet dd")
    == "You went home early, at 1:20. | Purse after 1 deal | 39 | What you came with | −27 | Profit | +12"
}
