// These measure the screens, mostly of a week, when there's the most to show.
import test_tabs { BoundingBox, BrowserTab, css, wait }
import ./goods { Goods }
import ./helpers {
  common_screens, continue_week, drag_through, expect_apart, go_home_early, rope_a_crowd, text,
  wait_for_evening, wait_until, week_after, window,
}
import ./week { Week }

with test_tabs

// It opens with a debt and a dozen of each season, and its tip has the longest headline.
fn laden_thursday() -> Week {
  bells = [Goods { coins: 27 }, Goods { coins: 30 }, Goods { spring: 13, autumn: 13, winter: 13 }]
  List.filled_by(99, seed => week_after(bells, seed)).first_where(it => it.tip() == :cellar)
    else panic("no seed gave that tip")
}

fn pit_on_each_screen(tab: BrowserTab) -> List<BoundingBox> {
  common_screens.map(((width, height)) => {
    tab.resize(width, height)
    tab.bounding_box(css(".pit"))
  })
}

test "a debt, a full barrow, a bulletin, a tip and a loop all fit, and the tip doesn't move the pit" {
  set_time_limit(5m)
  tab = continue_week(laden_thursday())
  tab.set_reduced_motion(true)
  pits = pit_on_each_screen(tab)
  wait_until(tab, 21)
  expect tab.count(css(".tip")) == 0 and pit_on_each_screen(tab) == pits
  wait(1s)
  rope_a_crowd(tab, 3)
  expect tab.count(css(".tip, .effect")) == 2 and pit_on_each_screen(tab) == pits
  expect text(tab, ".heap, #debt") == "12 spring | 12 autumn | 12 winter | You owe 39 coins"
  for (width, height) in common_screens[..] + [(961, 700), (768, 1024)] {
    tab.resize(width, height)
    parts = "#clock, #purse, #goal, .heap, #debt, .bar button, .pit, aside"
    expect_apart(tab, parts, window(width, height))
    expect_apart(tab, ".gazette, .tip, .ticket li, #verdict", tab.bounding_box(css("aside")))
  }
}

test "Tuesday's lesson leaves room for the tip and a long verdict" {
  set_time_limit(3m)
  tab = continue_week(
    List
        .filled_by(99, seed => week_after([Goods { coins: 27 }], seed))
        .first_where(it => it.story_due() == :glut)
      else panic("no seed gave that tip")
  )
  drag_through(tab, [8, 0, 8])
  tab.pointer_up()
  expect text(tab, "#verdict").ends_with("will make the deal.")
  for (width, height) in common_screens[..] + [(568, 320), (320, 568), (900, 500)] {
    tab.resize(width, height)
    expect_apart(tab, ".coach, .tip, #verdict", tab.bounding_box(css("aside")))
  }
}

// These screens may scroll down, but not sideways.
fn expect_tidy_page(tab: BrowserTab, parts: Str) {
  for (width, height) in common_screens {
    tab.resize(width, height)
    expect not tab.overflows_horizontally(css("html"))
    expect_apart(tab, parts, tab.bounding_box(css("main")))
  }
}

test "nothing overlaps or is cut off in the evening, on the front page or in the account" {
  set_time_limit(8m)
  tab = continue_week(laden_thursday())
  tab.set_reduced_motion(true)
  wait_for_evening(tab)
  expect_tidy_page(tab, ".scene, h1, p, dt, dd, li, .stars, button")
  tab.click("Front page")
  expect_tidy_page(tab, ".poster, h1, h2, p, button")
  tab.click("Continue the week")
  wait_for_evening(tab)
  tab.click("The week’s account")
  expect_tidy_page(tab, "h1, p, table, dt, dd, .rating .stars, button")
  for (width, height) in common_screens {
    tab.resize(width, height)
    expect not tab.overflows_horizontally(css(":has(> table)"))
  }
}

test "nothing overlaps or is cut off in an early evening" {
  set_time_limit(3m)
  tab = continue_week(laden_thursday())
  tab.set_reduced_motion(true)
  tab.click("Pause")
  go_home_early(tab)
  expect text(tab, "#early") == "You went home early, at 1:50."
  expect_tidy_page(tab, ".scene, h1, p, dt, dd, li, .stars, button")
}
