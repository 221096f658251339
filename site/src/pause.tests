import json
import test_tabs { css, wait }
import ./diary { Diary }
import ./goods { Goods }
import ./helpers {
  common_screens, continue_week, drag_through, expect_apart, go_home_early, is_inside, label,
  open_quietly, pause_at, pick, roped, shake_with, start, start_week, tab_to, text,
  wait_for_evening, week_after, window,
}

with test_tabs

// ---- What a pause stops, and what it keeps ----

test "a pause stops the clock and the trading, and keeps the loop" {
  tab = start("Tuesday")
  shake_with(tab, [8])
  pick(tab, [0, 3])
  wait(3s)
  tab.press("p")
  wait(5m)
  tab.press("a")
  expect text(tab, "#clock") == "1:27" and roped(tab) == [0, 3]

  // Enter here presses "Back to the pit", and nothing more.
  tab.press("enter")
  wait(2s)
  expect text(tab, "#clock") == "1:25" and roped(tab) == [0, 3]
}

test "the game pauses when its tab is hidden" {
  tab = start("Friday")
  tab.hide()
  wait(5m)
  tab.show()
  expect tab.is_visible("Paused") and text(tab, "#clock") == "2:00"
}

test "P ends a pause, in which nobody has rested" {
  tab = start("Monday")
  for key in ["i", "c", "enter", "p"] { tab.press(key) }
  wait(5s)
  expect tab.is_visible("Paused")
  tab.press("p")
  wait(900ms)
  expect not tab.is_visible("Paused")
  expect label(tab, 8) == "Ida is resting" and label(tab, 2) == "Cora is resting"
  wait(100ms)
  expect text(tab, "#clock") == "1:14"
}

test "a drag that's interrupted by a pause closes nothing" {
  tab = start("Monday")
  drag_through(tab, [8, 2, 8])
  tab.press("p")
  tab.press("escape")
  tab.pointer_up()
  expect roped(tab) == [2, 8] and text(tab, "#purse") == "20"
}

// ---- The keys and the focus ----

test "Enter, Escape and P each lead back to the pit, though going home is offered" {
  tab = start("Monday")
  for key in ["i", "c", "enter"] { tab.press(key) }
  for (key, clock) in [("enter", "1:14"), ("escape", "1:13"), ("p", "1:12")] {
    tab.click("Pause")
    expect tab.is_visible("Go home early") and tab.is_focused("Back to the pit")
    tab.press(key)
    wait(1s)
    expect text(tab, "#clock") == clock and tab.count(css("dialog, .bell")) == 0
  }
}

type Pausing = key | button | hiding

test "P ends any pause, wherever the focus is, and leaves the loop and the keys as they were" {
  set_time_limit(3m)
  tab = start("Monday")
  tab.press("i")
  key = each("p", "shift+p")
  for how in Pausing.all {
    for focused in ["dialog .primary", "dialog button:not(.primary)", "dialog input"] {
      match how {
        :key => tab.press(key)
        :button => tab.click("Pause")
        :hiding => {
          tab.hide()
          tab.show()
        }
      }

      for other in ["i", "shift+c", "ctrl+p"] { tab.press_in(css(focused), other) }
      expect tab.is_visible("Paused")
      tab.press(key)
      expect not tab.is_visible("Paused") and roped(tab) == [8]
    }
  }

  for next in ["c", "enter"] { tab.press(next) }
  expect text(tab, "#purse") == "27"
}

test "a P that's held down begins or ends a pause just once" {
  tab = start("Monday")
  for is_paused in [true, false] {
    tab.key_down("p")
    tab.key_repeat("p")
    tab.key_up("p")
    expect tab.is_visible("Paused") == is_paused
  }
}

test "Enter shakes after a pause that the mouse began and ended" {
  tab = start("Monday")
  pick(tab, [8, 2])
  for button in ["Pause", "Back to the pit"] { tab.click(button) }
  tab.press("enter")
  expect text(tab, "#purse") == "27" and not tab.is_visible("Paused")
}

test "Enter pauses for someone who has reached Pause by Tab, and then goes on without shaking" {
  tab = start("Monday")
  pick(tab, [8, 2])
  tab_to(tab, "Pause")
  for is_paused in [true, false, true] {
    tab.press("enter")
    expect tab.is_visible("Paused") == is_paused
    expect roped(tab) == [2, 8] and text(tab, "#purse") == "20"
  }
}

test "the Enter that ends a pause never shakes, even if it's held, wherever the focus goes back to" {
  set_time_limit(3m)
  tab = start("Monday")
  pick(tab, [8, 2])
  tab_to(tab, each(css("#seat-8"), "Shake on it", "Drop the rope", "Pause"))
  if each(true, false) { tab.press("p") } else { tab.click("Pause") }
  tab.key_down("enter")
  tab.key_repeat("enter")
  tab.key_up("enter")
  expect text(tab, "#purse") == "20" and roped(tab) == [2, 8] and not tab.is_visible("Paused")
}

// ---- The ways out, and the profit ----

test "a day that's given up leaves no record, and nothing for the next one" {
  tab = start("Monday")
  pick(tab, [8])
  tab.click("Pause")
  tab.click("Give up the day")
  wait(5m)
  expect tab.count(css(".days .best")) == 0
  tab.click("Trade on Monday")
  expect roped(tab).is_empty() and text(tab, "#clock") == "1:15"
}

test "going home early is offered after the lesson, rings the bell at once, and keeps the day" {
  tab = start("Monday")
  tab.click("Pause")
  expect text(tab, "dialog button") == "Give up the day | Back to the pit"
  expect tab.count(css("#keeps")) == 0
  tab.click("Back to the pit")
  shake_with(tab, [8, 2])
  pause_at(tab, 70)
  expect text(tab, "dialog button") == "Give up the day | Go home early | Back to the pit"
  expect text(tab, "#loses") == "Loses the day, and every deal that you’ve made in it."
  expect text(tab, "#keeps") == "Keeps the day, with a profit of +7 after carting."
  expect tab.count(css(".arm")) > 0

  wait(1m)
  tab.click("Go home early")
  expect text(tab, "#clock, .bell") == "0:00 | Hands down!" and tab.count(css("dialog, .arm")) == 0
  for seat in 0..10 { expect label(tab, seat).ends_with("is resting") }
  wait(2s)
  expect text(tab, "h1, #early, .total dd, .stars")
    == "Not a turnip in sight | You went home early, at 1:10. | +7 | ☆☆☆"
  tab.click("Choose a day")
  expect text(tab, "#record-monday .best") == "Best +7"
}

test "the pause's profit is after carting, and the next evening forgets the early night" {
  tab = start("Monday")
  shake_with(tab, [8])
  pause_at(tab, 60)
  expect text(tab, "#purse, #barrow, #keeps strong") == "5 | 3 spring | −18"
  go_home_early(tab)
  expect text(tab, "h1, #early, .total dd")
    == "A delivery of 3 turnips | You went home early, at 1:00. | −18"

  tab.click("Try Monday again")
  shake_with(tab, [8, 2])
  wait_for_evening(tab)
  expect text(tab, ".total dd") == "+7" and not tab.has_text(css("main"), "early")
}

test "the pause's profit leaves out an old debt, and an early Friday ends the week" {
  tab = continue_week(week_after(List.filled(3, Goods { coins: 20 }) + [Goods { spring: 5 }]))
  tab.click("Pause")
  expect text(tab, "#debt b, #keeps strong") == "5 coins | −4"
  go_home_early(tab)
  expect text(tab, "#early, .total dd, .overnight li b")
    == "You went home early, at 2:00. | −4 | 0 coins | 9 coins | 1 spring"
  expect tab.count(css(".tip")) == 0
  tab.click("The week’s account")
  expect text(tab, ".total dd") == "−29" and not tab.has_text(css("main"), "early")
}

// ---- A day that won't count ----

test "a pause stops promising the day once another tab has counted it" {
  first = start_week()
  second = open_quietly()
  second.click("Continue the week")
  shake_with(second, [8])
  second.click("Pause")
  expect text(second, "#keeps") == "Keeps the day, with a profit of −18 after carting."
  shake_with(first, [8, 2])
  first.click("Pause")
  go_home_early(first)
  expect not second.has_text(css("dialog"), "Keeps the day")
  expect text(second, "#wont-count")
    == "This day won’t count. Another tab has already counted it. Its profit is −18 after carting."
  expect text(second, "dialog button") == "Give up the day | Go home early | Back to the pit"
  go_home_early(second)
  expect text(second, "#uncounted b, #tomorrow")
    == "This day didn’t count. | Tuesday opens with 27 coins and an empty barrow."
}

// What may become of the saved week while this tab is trading.
table Meanwhile | reason: Str {
  nothing       | ""
  counted       | "Another tab has already counted it."
  finished      | "Another tab has already counted it."
  replaced      | "Another tab has replaced the week."
  overtaken     | "Another tab has replaced the week."
  erased        | "The saved week is gone."
}

fn diary_after(change: Meanwhile, days: Int) -> Diary {
  var diary = Diary { latest: week_after(List.filled(days, Goods { coins: 20 })) }
  if change == :erased { return Diary {} }
  if change is :replaced | :overtaken { diary.start_week(0) }
  while change is :counted | :finished | :overtaken {
    morning = diary.unfinished() else break
    expect diary.count_day(morning, Goods { coins: 20 }, 1)
    if change == :counted { break }
  }

  diary
}

// A tab that's frozen misses another's save.
type Timing = before_pause | during_pause | missed_before_pause | missed_while_hidden

test "whatever becomes of the week, and whenever, the pause and the evening agree that the day counts or not" {
  set_time_limit(3m)
  change = Meanwhile.all[each(0..Meanwhile.all.size)]
  timing = Timing.all[each(0..Timing.all.size)]
  tab = continue_week(week_after(List.filled(2, Goods { coins: 20 })))
  if timing == :during_pause { tab.click("Pause") }
  if timing == :missed_while_hidden { tab.hide() }
  is_heard = timing is :before_pause | :during_pause
  tab.store(:local, "weeks", json.encode(diary_after(change, 2)), is_heard: is_heard)
  if timing == :missed_while_hidden { tab.show() }
  if timing is :before_pause | :missed_before_pause { tab.click("Pause") }

  promise = text(tab, "#keeps, #wont-count")
  go_home_early(tab)
  has_counted = tab.count(css("#uncounted")) == 0
  expect has_counted == (change == :nothing)
  expect promise
    == if has_counted {
      "Keeps the day, with a profit of 0 after carting."
    } else {
      "This day won’t count. {change.reason} Its profit is 0 after carting."
    }
}

test "a lesson's pause says that the day won't count too, though it gives no profit" {
  tab = start_week()
  tab.click("Pause")
  expect tab.count(css("#keeps, #wont-count")) == 0
  start_week().click("Start over")
  expect text(tab, "#wont-count") == "This day won’t count. Another tab has replaced the week."
  expect text(tab, "dialog button") == "Give up the day | Back to the pit"
}

// ---- The layout ----

test "the pause's three buttons and its profit are in view without scrolling" {
  set_time_limit(3m)
  tab = start("Monday")
  shake_with(tab, [8, 2])
  for (width, height) in common_screens[..] + [(568, 320), (320, 568), (680, 900)] {
    tab.resize(width, height)
    tab.click("Pause")
    parts = "dialog h2, dialog button, #loses, #keeps"
    expect tab.count(css(parts)) == 6 and not tab.overflows_horizontally(css("dialog"))
    expect is_inside(tab.bounding_box(css("dialog")), window(width, height))
    expect_apart(tab, parts, tab.bounding_box(css("dialog")))
    tab.click("Back to the pit")
  }
}

test "so are the buttons and the reason, when the day won't count" {
  set_time_limit(3m)
  tab = start_week()
  shake_with(tab, [8])
  tab.click("Pause")
  start_week().click("Start over")
  for (width, height) in common_screens[..] + [(568, 270), (320, 454), (680, 900)] {
    tab.resize(width, height)
    parts = "dialog h2, dialog button, #loses, #wont-count"
    expect tab.count(css(parts)) == 6 and not tab.overflows_horizontally(css("dialog"))
    expect_apart(tab, parts, tab.bounding_box(css("dialog")))
  }
}
