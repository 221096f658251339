import test_tabs { BrowserTab, css }
import ./helpers { pick, roped, start, text }

with test_tabs

fn point_at_trader(tab: BrowserTab, seat: Int) { tab.point_at(css("#seat-{seat}"), 95.0, 85.0) }

fn drag_through(tab: BrowserTab, seats: [Int]) {
  point_at_trader(tab, seats[0])
  tab.pointer_down()
  for seat in seats[1..] { point_at_trader(tab, seat) }
}

test "a drag that ends where it began closes the loop, once it's released" {
  tab = start("Tuesday")
  drag_through(tab, [8, 0, 3, 8])
  expect roped(tab) == [0, 3, 8] and text(tab, "#purse") == "20"
  tab.pointer_up()
  expect roped(tab).is_empty() and text(tab, "#purse") == "32"
}

test "a drag that ends elsewhere leaves the loop open, and another can finish it" {
  tab = start("Tuesday")
  drag_through(tab, [8, 0, 8, 5])
  tab.pointer_up()
  expect roped(tab) == [0, 8] and text(tab, "#purse") == "20"
  drag_through(tab, [0, 3, 8])
  tab.pointer_up()
  expect text(tab, "#purse") == "32"
}

test "a tap on the first trader lets them go, and closes nothing" {
  tab = start("Monday")
  pick(tab, [8, 2, 8])
  expect roped(tab) == [2] and text(tab, "#purse") == "20"
}

test "a drag through one trader alone buys nothing" {
  tab = start("Monday")
  drag_through(tab, [8, 5, 8])
  tab.pointer_up()
  expect roped(tab) == [8] and text(tab, "#purse") == "20"
}

test "Escape in the middle of a drag calls it off" {
  tab = start("Monday")
  drag_through(tab, [8, 2, 8])
  tab.press("escape")
  tab.pointer_up()
  expect roped(tab).is_empty() and text(tab, "#purse") == "20"
}

test "a finger can draw a loop on a phone" {
  tab = test_tabs.open_blank_tab()
  tab.resize(390, 800)
  tab.add_touch_screen()
  tab.visit("/")
  tab.tap("Trade on Monday")
  tab.finger_down(css("#seat-8"), 55.0, 50.0)
  tab.finger_move(css("#seat-2"), 55.0, 50.0)
  tab.finger_move(css("#seat-8"), 55.0, 50.0)
  tab.finger_up()
  expect text(tab, "#purse") == "27"
  expect not tab.overflows_horizontally(css("html"))
}

test "the rope runs through the traders in the order that they were roped in" {
  tab = start("Tuesday")
  pick(tab, [8, 3, 0])
  path = tab.attribute(css(".rope .hemp"), "d") else ""
  ends =
    path.split('Q').list().map(part => part.words().list().reversed()[..2].reversed().join(" "))
  expect ends == ["M-365 -215", "365 215", "125 -305", "-365 -215"]
}

test "a drag that's interrupted by a pause closes nothing" {
  tab = start("Monday")
  drag_through(tab, [8, 2, 8])
  tab.press("p")
  tab.press("escape")
  tab.pointer_up()
  expect roped(tab) == [2, 8] and text(tab, "#purse") == "20"
}

test "the rope's loose end follows the pointer" {
  tab = start("Monday")
  drag_through(tab, [8])
  pit = tab.bounding_box(css(".pit"))
  tab.point_at(css(".pit"), pit.width * 0.75, pit.height * 0.5)
  path = tab.attribute(css(".rope .hemp"), "d") else ""
  expect path.replace("-0", "0") == "M-365 -215 L290 0"
}
