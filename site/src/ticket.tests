import test_tabs { BrowserTab, css, wait }
import ./goods { Goods }
import ./helpers {
  continue_week, drag_through, is_inside, label, pick, rope_a_crowd, roped, shake_with, start, text,
  wait_for_buyer, wait_for_order, wait_for_seller, week_after, window,
}

with test_tabs

test "the ticket adds up a chain, and shaking on it pays the difference" {
  tab = start("Tuesday")
  pick(tab, [8, 0, 3])
  expect tab.texts(css(".ticket li")) == [
    "Ida sells 4 autumn at 3 −12",
    "Agnes gives 3 spring for 4 autumn 0",
    "Dudley buys 3 spring at 7 +21",
    "Bounty for 3 traders +3",
    "The difference +12",
  ]
  expect text(tab, "#verdict") == "Everything cancels out."
  expect text(tab, ".handshake[data-outlook=clean] strong") == "+12"
  expect text(tab, "#purse") == "20"

  tab.click("Shake on it")
  expect text(tab, "#purse, #goal, #barrow") == "32 | 38 to go | empty"
  expect text(tab, "#verdict") == "Deal! You kept 12 coins."
  expect roped(tab).is_empty() and tab.count(css(".pit .hand")) == 0
}

test "turnips that nobody takes go in the barrow, and can be sold from it" {
  tab = start("Tuesday")
  pick(tab, [8, 0])
  expect text(tab, "#verdict") == "You’d be left with 3 spring."
  expect text(tab, ".handshake[data-outlook=leftovers] strong") == "−12"
  tab.click("Shake on it")
  expect text(tab, "#purse, #barrow") == "8 | 3 spring"
  expect text(tab, "#verdict") == "Deal! You paid 12 coins. Your barrow took 3 spring."

  pick(tab, [3])
  expect text(tab, "#verdict") == "You’d be rid of 3 spring."
  tab.click("Shake on it")
  expect text(tab, "#purse, #barrow") == "29 | empty"
}

test "a loop that's short of turnips is refused, and can then be mended" {
  tab = start("Monday")
  pick(tab, [2])
  expect text(tab, ".handshake[data-outlook=refused] > *") == "3 | spring short"
  tab.click("Shake on it")
  expect text(tab, "#verdict") == "No deal. You’re 3 spring short."
  expect text(tab, "#purse") == "20" and label(tab, 2) == "Cora buys 3 spring at 7"

  shake_with(tab, [8])
  expect text(tab, "#purse") == "27"
}

test "a second tap lets a trader go, and a resting one can't be roped in" {
  tab = start("Tuesday")
  pick(tab, [8, 5, 0, 3, 0])
  expect roped(tab) == [3, 8]
  tab.click("Drop the rope")
  expect roped(tab).is_empty() and not tab.is_visible("Shake on it")
}

test "when one pair of hands drops, the whole deal is off" {
  tab = start("Wednesday")
  seller = wait_for_seller(tab)
  pick(tab, [seller])
  while not label(tab, seller).contains("resting") { wait(100ms) }
  name = text(tab, "#seat-{seller} .name")
  expect text(tab, "#verdict") == "{name}’s hands have dropped."

  buyer = wait_for_buyer(tab)
  pick(tab, [buyer])
  expect tab.count(css(".lasso.broken")) == 1 and tab.count(css("li.stale")) == 1
  expect text(tab, ".handshake[data-outlook=refused] span") == "Too late"
  tab.click("Shake on it")
  expect text(tab, "#verdict") == "No deal. {name}’s hands have dropped."
  expect text(tab, "#purse, #barrow") == "20 | empty"
  expect roped(tab).is_empty() and label(tab, buyer).contains("buys")
}

test "a refusal gives way to the news that a trader in the loop has gone" {
  tab = start("Wednesday")
  buyer = wait_for_buyer(tab)
  shake_with(tab, [buyer])
  expect text(tab, "#verdict").starts_with("No deal. You’re")
  while not label(tab, buyer).contains("resting") { wait(100ms) }
  expect text(tab, "#verdict").ends_with("hands have dropped.")
}

test "a trader who hears news while in the loop breaks it, until they're roped in again" {
  tab = start("Friday")
  for _ in 0..100 {
    if tab.is_visible("Drop the rope") { tab.click("Drop the rope") }
    for key in ["a", "b", "c", "d", "e", "f", "g", "h", "i", "j"] { tab.press(key) }
    said = List.filled_by(10, seat => label(tab, seat))
    wait(1s)
    seat = roped(tab).first_where(it => label(tab, it) != said[it]) else continue
    if label(tab, seat).contains("resting") or tab.count(css(".broken")) > 1 { continue }

    expect tab.count(css("#seat-{seat} .heard")) == 1
    expect text(tab, "#verdict") == "{text(tab, "#seat-{seat} .name")}’s signal has changed."
    pick(tab, [seat, seat])
    expect tab.count(css(".broken")) == 0
    expect tab.texts(css(".ticket li span")).has(label(tab, seat))
    return
  }

  panic("nobody in the loop changed their price")
}

test "a loop that the purse can't pay for says how many coins are missing" {
  tab = start("Tuesday")
  shake_with(tab, [8])
  expect text(tab, "#purse") == "8"
  seller = wait_for_order(tab, it => it.is_selling and it.cost > 9)
  pick(tab, [seller.seat])
  expect text(tab, ".handshake[data-outlook=refused] > *") == "{seller.cost - 8} | coins short"
  tab.click("Shake on it")
  expect text(tab, "#verdict") == "No deal. You’re {seller.cost - 8} coins short."
  expect text(tab, "#purse, #barrow") == "8 | 4 autumn" and roped(tab) == [seller.seat]
}

fn expect_in_view(tab: BrowserTab, selector: Str, width: Int, height: Int) {
  box = tab.bounding_box(css(selector))
  expect is_inside(box, window(width, height))
  expect is_inside(box, tab.bounding_box(css("aside")))
}

test "with nine in the loop, the total and the verdict are on the screen" {
  set_time_limit(3m)
  tab = start("Friday")
  rope_a_crowd(tab, 9)
  for (width, height) in [(844, 390), (1280, 800)] {
    tab.resize(width, height)
    expect_in_view(tab, ".total", width, height)
    expect_in_view(tab, "#verdict", width, height)
  }
}

const screens = [
  (568, 320), (667, 375), (844, 390), (900, 500), (1024, 620), (1280, 800),
  (320, 568), (390, 800), (768, 1024),
]

// An upright screen has the sum on the handshake, and no total on its ticket.
fn expect_outcome_on_every_screen(tab: BrowserTab) {
  for (width, height) in screens {
    tab.resize(width, height)
    expect_in_view(tab, "#verdict", width, height)
    if width > height { expect_in_view(tab, ".total", width, height) }
  }
}

test "the total and the verdict are in view on every screen, however many are in the loop" {
  set_time_limit(5m)
  tab = start("Friday")
  for size in 1..=10 {
    rope_a_crowd(tab, size)
    expect_outcome_on_every_screen(tab)
  }
}

test "the long verdict on a drag is in view too, under a lesson's coaching or the news" {
  set_time_limit(3m)
  tab = start("Tuesday")
  if each(true, false) {
    drag_through(tab, [8, 0, 8])
  } else {
    shake_with(tab, [8])
    drag_through(tab, [0, 3, 0])
  }

  tab.pointer_up()
  expect text(tab, "#verdict").ends_with("will make the deal.")
  expect_outcome_on_every_screen(tab)
}

test "lines that don't fit can be scrolled to, and Enter still shakes afterward" {
  set_time_limit(3m)
  tab = start("Friday")
  rope_a_crowd(tab, 9)
  tab.resize(568, 320)
  last_line = css(".ticket li:nth-child(9)")
  expect tab.bounding_box(last_line).y > tab.bounding_box(css(".total")).y
  tab.scroll_by(css(".ticket ul"), 0.0, 500.0)
  expect is_inside(tab.bounding_box(last_line), tab.bounding_box(css(".ticket ul")))
  expect not tab.bounding_box(last_line).overlaps(tab.bounding_box(css(".total")))

  // A list that scrolls can take the focus.
  tab.press_in(css(".ticket ul"), "enter")
  expect text(tab, "#verdict").lower_ascii().contains("deal")
}

test "a loop that's one coin short says so in the singular, and stays drawn" {
  tab = continue_week(week_after([Goods { coins: 11 }]))
  expect text(tab, "h1, #purse, #barrow") == "Tuesday | 11 | empty"
  pick(tab, [8])
  expect text(tab, ".handshake > *") == "1 | coin short"
  tab.press("enter")
  expect text(tab, "#verdict") == "No deal. You’re 1 coin short." and roped(tab) == [8]
}
