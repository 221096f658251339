import test_tabs { css, open_tab }
import ./helpers { shake_with, start, text, trade_through_monday, wait_for_evening }

with test_tabs

test "a day's best outlasts a reload and a worse try" {
  set_time_limit(120s)
  tab = start("Monday")
  profit = trade_through_monday(tab)
  stars = text(tab, ".stars")
  tab.click("Try Monday again")
  shake_with(tab, [8])
  wait_for_evening(tab)
  tab.reload()
  expect text(tab, "#record-monday > *") == "{stars} | Best +{profit}"
  expect text(tab, ".suggested strong") == "Tuesday" and tab.count(css(".best")) == 1
}

test "the most profit and the most stars are kept apart, and other days are left alone" {
  set_time_limit(120s)
  tab = start("Monday")
  tab.store(
    :local,
    "records",
    `{"bests":{"monday":{"profit":-50,"stars":2},"friday":{"profit":90,"stars":0}}}`,
  )
  shake_with(tab, [8, 2])
  wait_for_evening(tab)
  tab.click("Choose a day")
  expect text(tab, "#record-monday > *") == "★★☆ | Best +7"
  expect text(tab, "#record-friday > *") == "☆☆☆ | Best +90"
}

test "the day still ends if the browser has no room for its record" {
  set_time_limit(120s)
  tab = start("Monday")
  tab.set_storage_full(true)
  shake_with(tab, [8])
  wait_for_evening(tab)
  expect text(tab, "h1") == "A delivery of 3 turnips"
}

test "records that can't be read are left out" {
  tab = open_tab("/")
  tab.store(:local, "records", `{"bests":{"monday":{"profit":70,"stars":1}}}`)
  expect text(tab, ".best") == "Best +70"
  tab.store(:local, "records", `{"bests":{"monday":{"profit":70,"stars":9}}}`)
  tab.reload()
  expect tab.count(css(".best")) == 0 and text(tab, ".suggested strong") == "Monday"
}

test "the sound stays off once it's turned off" {
  tab = open_tab("/")
  tab.click("Trade on Monday")
  tab.click("Turn the sound off")
  tab.reload()
  tab.click("Trade on Monday")
  tab.click("Turn the sound on")
  expect tab.is_visible("Turn the sound off")
}

fn records_with_a_star(days: [Day]) -> Text {
  json.encode(Records { bests: Map.of(days, it => (it.name, Best { profit: 90, stars: 1 })) })
}

test "the front page suggests the first day without a star, or none if each has one" {
  tab = open_tab("/")
  tab.store(:local, "records", records_with_a_star([:monday, :tuesday, :thursday, :friday]))
  expect text(tab, ".suggested strong") == "Wednesday"
  tab.store(:local, "records", records_with_a_star(Day.all))
  expect tab.count(css(".best")) == 5 and tab.count(css(".suggested")) == 0
}
