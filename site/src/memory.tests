import test_tabs { css, open_tab, wait }
import ./helpers { pick, start, text, trade_through_monday }

with test_tabs

test "a day's best outlasts a reload and a worse try" {
  tab = start("Monday")
  profit = trade_through_monday(tab)
  stars = text(tab, ".stars")
  tab.click("Try Monday again")
  pick(tab, [8])
  tab.click("Shake on it")
  wait(77s)
  tab.reload()
  expect text(tab, "#record-monday > *") == "{stars} | Best +{profit}"
  expect text(tab, ".suggested strong") == "Tuesday" and tab.count(css(".best")) == 1
}

test "records that can't be read are left out" {
  tab = open_tab("/")
  tab.store(:local, "records", `{"bests":{"monday":{"profit":70,"stars":1}}}`)
  expect text(tab, ".best") == "Best +70"
  tab.store(:local, "records", `{"bests":{"monday":{"profit":70,"stars":9}}}`)
  tab.reload()
  expect tab.count(css(".best")) == 0 and text(tab, ".suggested strong") == "Monday"
}

test "the sound stays off once it's turned off" {
  tab = open_tab("/")
  tab.click("Trade on Monday")
  tab.click("Turn the sound off")
  tab.reload()
  tab.click("Trade on Monday")
  tab.click("Turn the sound on")
  expect tab.is_visible("Turn the sound off")
}
