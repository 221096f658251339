import test_tabs { css, open_tab, wait }
import ./helpers { start, wait_for_evening }

with test_tabs

test "the poster's fingers add up to the numbers on their gloves" {
  tab = open_tab("/")
  numbers = tab.texts(css(".poster .hand")).map(text => text.to_int() else panic("not a number"))
  expect numbers == [3, 4, 7, 5, 3, 7, 2, 4, 1, 6, 4, 3]
  expect tab.count(css(".finger.up")) + 5 * tab.count(css(".thumb.up")) == numbers.sum()
}

test "random presses break nothing" {
  set_time_limit(3m)
  tab = start("Friday")
  wait(20s)
  tab.run_random_steps(80)
}

test "every screen fits a small phone" {
  set_time_limit(3m)
  tab = open_tab("/")
  tab.resize(360, 640)
  expect not tab.overflows_horizontally(css("html"))
  tab.click("Trade on Monday")
  for key in ["i", "enter"] { tab.press(key) }
  expect not tab.overflows_horizontally(css("html")) and not tab.overflows_horizontally(css(".bar"))
  wait_for_evening(tab)
  expect tab.is_visible("A delivery of 3 turnips") and not tab.overflows_horizontally(css("html"))
}
