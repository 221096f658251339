import test_tabs { BrowserTab, css }
import ./goods { Goods }
import ./helpers {
  continue_week, drag_through, go_home_early, shake_with, start_week, text, wait_for_evening,
  week_after,
}

with test_tabs

fn column(tab: BrowserTab, number: Int) -> Text { text(tab, "tbody td:nth-child({number})") }

fn idle_from_tuesday(tab: BrowserTab) {
  for button in ["On to Wednesday", "On to Thursday", "On to Friday", "The week’s account"] {
    wait_for_evening(tab)
    expect text(tab, "button") == "{button} | Front page"
    tab.click(button)
  }
}

test "a week ends with its account, and a worse week leaves the best as it was" {
  set_time_limit(5m)
  tab = start_week()
  shake_with(tab, [8, 2])
  wait_for_evening(tab)
  expect text(tab, ".total dd") == "+7"
  tab.click("On to Tuesday")
  expect text(tab, "#purse, #goal, #barrow") == "27 | 50 to go | empty"
  shake_with(tab, [8, 0, 3])
  expect text(tab, "#purse") == "39"
  idle_from_tuesday(tab)
  expect column(tab, 2) == "1 | 1 | 0 | 0 | 0" and column(tab, 4) == "+7 | +12 | 0 | 0 | 0"
  expect text(tab, "dd") == "39 | −20 | +19"
  expect text(tab, ".rating > *") == "☆☆☆ | A week’s profit of 310 earns a star."
  tab.click("Front page")
  expect text(tab, "#best-week > *") == "☆☆☆ | Best week +19"
  expect tab.count(css(".best")) == 0 and text(tab, ".offer button") == "Start a week"

  tab.click("Start a week")
  shake_with(tab, [8])
  wait_for_evening(tab)
  tab.click("On to Tuesday")
  shake_with(tab, [8, 0, 3])
  idle_from_tuesday(tab)
  expect column(tab, 3) == "3 | 2 | 1 | 0 | 0" and column(tab, 4) == "−18 | +10 | −1 | 0 | 0"
  expect text(tab, "dd") == "11 | −20 | −9"
  tab.reload()
  expect text(tab, "#best-week > *") == "☆☆☆ | Best week +19"
}

test "last night's turnips don't keep a drag that cancels out from making its deal" {
  set_time_limit(120s)
  tab = continue_week(week_after([Goods { coins: 5, spring: 3 }]))
  drag_through(tab, [8, 0, 3, 8])
  tab.pointer_up()
  expect text(tab, "#purse, #barrow") == "14 | 2 spring"
}

test "the account has each day's own stars, and the week's" {
  tab = continue_week(week_after([140, 240, 300, 700].map(coins => Goods { coins })))
  wait_for_evening(tab)
  expect tab.count(css("#tomorrow")) == 0
  tab.click("The week’s account")
  expect text(tab, "th") == "Day | Deals | Turnips delivered | Profit | Stars"
  expect column(tab, 1) == "Monday | Tuesday | Wednesday | Thursday | Friday"
  expect column(tab, 5) == "★★★ | ★★☆ | ★☆☆ | ★★★ | ☆☆☆"
  expect text(tab, ".rating > *") == "★★☆ | A week’s profit of 930 earns the next star."
  tab.click("Front page")
  expect text(tab, "#best-week > *") == "★★☆ | Best week +680"
}

test "a debt that's left on Friday comes out of the week's profit" {
  tab = continue_week(week_after(List.filled(3, Goods { coins: 20 }) + [Goods { winter: 6 }]))
  wait_for_evening(tab)
  tab.click("The week’s account")
  expect text(tab, "dt")
    == "Final purse | Owed to the carter | What you came with | The week’s profit"
  expect text(tab, "dd") == "0 | −11 | −20 | −31"
}

fn friday_after(thursday: Goods) -> BrowserTab {
  continue_week(week_after(List.filled(3, Goods { coins: 20 }) + [thursday]))
}

test "one turnip on Friday holds a rich week to one star, and the account says why" {
  tab = friday_after(Goods { coins: 1002, spring: 2 })
  expect text(tab, "h1, #purse, #barrow, #debt") == "Friday | 1000 | 1 spring"
  tab.click("Pause")
  go_home_early(tab)
  expect text(tab, ".total dd, .rating > *") == "−1 | ☆☆☆ | A profit of 90 earns a star."
  tab.click("The week’s account")
  expect text(tab, "dd") == "999 | −20 | +979"
  expect text(tab, ".rating > *")
    == "★☆☆ | It takes an empty barrow at Friday’s bell to earn more than one star."
}

test "with an empty barrow, that week earns all three" {
  tab = friday_after(Goods { coins: 1000 })
  tab.click("Pause")
  go_home_early(tab)
  tab.click("The week’s account")
  expect text(tab, "dd") == "1000 | −20 | +980"
  expect text(tab, ".rating > *") == "★★★ | They’ll speak of this week in the pit for years."
}
