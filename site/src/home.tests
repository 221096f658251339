import test_tabs { css, wait }
import ./helpers {
  buy_a_lot, colored, continue_week, go_home_early, pick, shake_with, start, text,
  trade_through_monday, wait_for_evening, wait_for_seller, wait_until, week_after,
}

with test_tabs

test "a day of clean loops ends with no delivery, and the profit that its deals add up to" {
  tab = start("Monday")
  profit = trade_through_monday(tab)
  expect text(tab, "h1") == "Not a turnip in sight" and tab.count(css(".pile .turnip")) == 0
  expect text(tab, ".sheet dd") == "{20 + profit} | −20 | +{profit}"
  expect profit >= 40
  expect text(tab, ".stars")
    == ("★".repeat(min(profit / 40, 3)) + "☆".repeat(3 - min(profit / 40, 3)))

  tab.click("On to Tuesday")
  expect text(tab, "h1, #clock, #purse, #barrow") == "Tuesday | 1:30 | 20 | empty"
}

test "each unmatched turnip is delivered, and charged for" {
  tab = start("Tuesday")
  shake_with(tab, [8])
  wait_for_evening(tab)
  expect text(tab, "h1") == "A delivery of 4 turnips"
  expect tab.count(css(".pile .turnip")) == 4 and tab.count(css(".pile {colored("autumn")}")) == 4
  expect text(tab, ".sheet dt")
    == "Purse after 1 deal | What you came with | Carting 4 autumn | Profit"
  expect text(tab, ".sheet dd") == "8 | −20 | −4 | −16"
  expect text(tab, ".stars, #advice") == "☆☆☆ | A profit of 50 earns a star."
}

test "a loop that's still open at the bell comes to nothing" {
  tab = start("Friday")
  wait_until(tab, 8)
  pick(tab, [wait_for_seller(tab)])
  while not tab.has_text(css("main"), "Hands down!") { wait(100ms) }
  tab.press("enter")
  wait(2s)
  tab.press("enter")
  expect text(tab, ".sheet dd") == "20 | −20 | 0"
  expect tab.texts(css("button")) == ["Try Friday again", "Choose a day"]
}

test "the barrow and the pile keep the seasons apart" {
  tab = start("Tuesday")
  shake_with(tab, [8, 0, 3])
  autumn = buy_a_lot(tab, "autumn")
  spring = buy_a_lot(tab, "spring")
  expect text(tab, "#barrow > *") == "{spring} spring | {autumn} autumn"
  expect tab.count(css("#barrow > :first-child {colored("spring")}")) == 1
  expect tab.count(css("#barrow > :last-child {colored("autumn")}")) == 1
  wait_for_evening(tab)
  expect tab.count(css(".pile {colored("spring")}")) == spring
  expect tab.count(css(".pile {colored("autumn")}")) == autumn
  expect text(tab, "h1") == "A delivery of {spring + autumn} turnips"
}

test "winter turnips reach the barrow and the house too" {
  set_time_limit(120s)
  tab = start("Thursday")
  winter = buy_a_lot(tab, "winter")
  expect text(tab, "#barrow") == "{winter} winter"
  wait_for_evening(tab)
  expect tab.count(css(".pile .turnip")) == winter
    and tab.count(css(".pile {colored("winter")}")) == winter
  expect text(tab, ".sheet dt").contains("Carting {winter} winter")
}

test "the evening's story goes by the size of the delivery" {
  set_time_limit(120s)
  (turnips, beginning) = each(
    (1, "The carter sets it down"),
    (2, "It’s soup tonight"),
    (5, "It’s soup tonight"),
    (6, "Boiled, mashed, roasted"),
    (14, "Boiled, mashed, roasted"),
    (15, "The neighbors have come out"),
    (34, "The neighbors have come out"),
    (35, "Your house is believed"),
  )

  // Tuesday's night takes a coin for each turnip, and then one turnip for supper.
  tuesday = Goods { coins: 50 + turnips + 1, spring: turnips + 1 }
  tab = continue_week(week_after([Goods { coins: 20 }, tuesday]))
  expect text(tab, "h1, #purse, #barrow") == "Wednesday | 50 | {turnips} spring"
  tab.click("Pause")
  go_home_early(tab)
  expect text(tab, ".story").starts_with(beginning)
}
