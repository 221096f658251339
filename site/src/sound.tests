import test_tabs { open_tab }
import ./helpers { pick, text, trade_through_monday }

with test_tabs

test "a whole day can be played with the sound on" {
  set_time_limit(3m)
  tab = open_tab("/")
  tab.click("Trade on Monday")
  pick(tab, [2])
  tab.click("Shake on it")
  tab.click("Drop the rope")
  profit = trade_through_monday(tab)
  expect text(tab, ".total dd") == "+{profit}"
}
