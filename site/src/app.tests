import test_tabs { BrowserTab, css, open_tab, wait }
import ./helpers {
  common_screens, continue_week, expect_apart, go_home_early, laden_thursday, pick, start, text,
  wait_for_evening,
}

with test_tabs

test "the poster's fingers add up to the numbers on their gloves" {
  tab = open_tab("/")
  numbers = tab.texts(css(".poster .hand")).map(text => text.to_int() else panic("not a number"))
  expect numbers == [3, 4, 7, 5, 3, 7, 2, 4, 1, 6, 4, 3]
  expect tab.count(css(".finger.up")) + 5 * tab.count(css(".thumb.up")) == numbers.sum()
}

test "README.md's first deal goes as it's shown" {
  tab = start("Monday")
  expect text(tab, "#purse") == "20"
  pick(tab, [8, 2])
  expect tab.texts(css(".ticket li")) == [
    "Ida sells 3 spring at 5 −15",
    "Cora buys 3 spring at 7 +21",
    "Bounty for 2 traders +1",
    "The difference +7",
  ]

  tab.click("Shake on it")
  expect text(tab, "#purse, #verdict") == "27 | Deal! You kept 7 coins."
}

test "random presses break nothing" {
  set_time_limit(3m)
  tab = start("Friday")
  wait(20s)
  tab.run_random_steps(80)
}

test "every screen fits a small phone" {
  set_time_limit(3m)
  tab = open_tab("/")
  tab.resize(360, 640)
  expect not tab.overflows_horizontally(css("html"))
  tab.click("Trade on Monday")
  for key in ["i", "enter"] { tab.press(key) }
  expect not tab.overflows_horizontally(css("html")) and not tab.overflows_horizontally(css(".bar"))
  wait_for_evening(tab)
  expect tab.is_visible("A delivery of 3 turnips") and not tab.overflows_horizontally(css("html"))
}

// These screens may scroll down, but not sideways.
fn expect_tidy_page(tab: BrowserTab, parts: Str) {
  for (width, height) in common_screens {
    tab.resize(width, height)
    expect not tab.overflows_horizontally(css("html"))
    expect_apart(tab, parts, tab.bounding_box(css("main")))
  }
}

test "nothing overlaps or is cut off in the evening, on the front page or in the account" {
  set_time_limit(8m)
  tab = continue_week(laden_thursday())
  tab.set_reduced_motion(true)
  wait_for_evening(tab)
  expect_tidy_page(tab, ".scene, h1, p, dt, dd, li, .stars, button")
  tab.click("Front page")
  expect_tidy_page(tab, ".poster, h1, h2, p, button")
  tab.click("Continue the week")
  wait_for_evening(tab)
  tab.click("The week’s account")
  expect_tidy_page(tab, "h1, p, table, dt, dd, .rating .stars, button")
  for (width, height) in common_screens {
    tab.resize(width, height)
    expect not tab.overflows_horizontally(css(":has(> table)"))
  }
}

test "nothing overlaps or is cut off in an early evening" {
  set_time_limit(3m)
  tab = continue_week(laden_thursday())
  tab.set_reduced_motion(true)
  tab.click("Pause")
  go_home_early(tab)
  expect text(tab, "#early") == "You went home early, at 1:50."
  expect_tidy_page(tab, ".scene, h1, p, dt, dd, li, .stars, button")
}
