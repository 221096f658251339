import test_tabs { open_tab }
import ./helpers { shake_with, text, trade_through_monday }

with test_tabs

test "a whole day can be played with the sound on" {
  set_time_limit(3m)
  tab = open_tab("/")
  tab.click("Trade on Monday")
  shake_with(tab, [2])
  tab.click("Drop the rope")
  profit = trade_through_monday(tab)
  expect text(tab, ".total dd") == "+{profit}"
}
