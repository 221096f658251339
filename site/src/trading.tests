// These measure the trading screen in a week, when there's the most to show.
import test_tabs { BoundingBox, BrowserTab, css, wait }
import ./goods { Goods }
import ./helpers {
  common_screens, continue_week, drag_through, expect_apart, laden_thursday, rope_a_crowd, text,
  wait_until, week_after, window,
}

with test_tabs

fn pit_on_each_screen(tab: BrowserTab) -> List<BoundingBox> {
  common_screens.map(((width, height)) => {
    tab.resize(width, height)
    tab.bounding_box(css(".pit"))
  })
}

test "a debt, a full barrow, a bulletin, a tip and a loop all fit, and the tip doesn't move the pit" {
  set_time_limit(5m)
  tab = continue_week(laden_thursday())
  tab.set_reduced_motion(true)
  pits = pit_on_each_screen(tab)
  wait_until(tab, 21)
  expect tab.count(css(".tip")) == 0 and pit_on_each_screen(tab) == pits
  wait(1s)
  rope_a_crowd(tab, 3)
  expect tab.count(css(".tip, .effect")) == 2 and pit_on_each_screen(tab) == pits
  expect text(tab, ".heap, #debt") == "12 spring | 12 autumn | 12 winter | You owe 39 coins"
  for (width, height) in common_screens[..] + [(961, 700), (768, 1024)] {
    tab.resize(width, height)
    parts = "#clock, #purse, #goal, .heap, #debt, .bar button, .pit, aside"
    expect_apart(tab, parts, window(width, height))
    expect_apart(tab, ".gazette, .tip, .ticket li, #verdict", tab.bounding_box(css("aside")))
  }
}

test "Tuesday's lesson leaves room for the tip and a long verdict" {
  set_time_limit(3m)
  tab = continue_week(
    List
        .filled_by(99, seed => week_after([Goods { coins: 27 }], seed))
        .first_where(it => it.story_due() == :glut)
      else panic("no seed gave that tip")
  )
  drag_through(tab, [8, 0, 8])
  tab.pointer_up()
  expect text(tab, "#verdict").ends_with("will make the deal.")
  for (width, height) in common_screens[..] + [(568, 320), (320, 568), (900, 500)] {
    tab.resize(width, height)
    expect_apart(tab, ".coach, .tip, #verdict", tab.bounding_box(css("aside")))
  }
}
