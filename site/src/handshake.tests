import test_tabs { BrowserTab, css }
import ./goods { Goods }
import ./helpers {
  continue_week, is_inside, pick, rope_a_crowd, roped, start, start_week, text, week_after,
}
import ./stage { Point, Stage }

with test_tabs

type Pointer = finger | mouse

// The point is in the pit's drawing.
fn tap_at(tab: BrowserTab, at: Point, pointer: Pointer) {
  match pointer {
    :finger => {
      tab.finger_down(css(".pit > svg"), at.x, at.y)
      tab.finger_up()
    }
    :mouse => {
      tab.point_at(css(".pit > svg"), at.x, at.y)
      tab.pointer_down()
      tab.pointer_up()
    }
  }
}

// The inner edge of Cora's green glove, and Ida's corner that's nearest the middle of a tall pit.
const coras_glove = Point { x: 146.0, y: -26.0 }
const idas_corner = Point { x: -147.0, y: -117.0 }

test "on a small phone, a tap on the edge of Cora's glove ropes her in with Ida" {
  set_time_limit(3m)
  (width, height) = each((375, 553), (360, 560), (320, 454))
  pointer = each(Pointer.finger, Pointer.mouse)
  tab = start_week()
  tab.resize(width, height)
  for at in [Stage.tall.seat(8), coras_glove] { tap_at(tab, at, pointer) }
  expect text(tab, "#purse, #barrow") == "20 | empty" and roped(tab) == [2, 8]
  if pointer == :finger { tab.tap("Shake on it") } else { tab.click("Shake on it") }
  expect text(tab, "#purse, #barrow") == "27 | empty"
}

test "on the smallest phone, one touch on a trader only ropes them in" {
  set_time_limit(3m)
  (seat, at) = each((8, idas_corner), (2, coras_glove))
  tab = start_week()
  tab.resize(320, 454)
  tap_at(tab, at, :finger)
  expect text(tab, "#purse") == "20" and roped(tab) == [seat]
  expect not text(tab, "#verdict").contains("No deal")
}

// The smallest windows, square ones, and those on each side of a change in the layout.
fn windows() -> List<(Int, Int)> {
  var sizes = List<(Int, Int)>()
  for width in [320, 375, 454, 455, 568, 705, 961, 1280] {
    for height in [270, 320, 390, 454, 500, 553, 640, 800] {
      if width >= 568 or height >= 454 { sizes.push((width, height)) }
    }
  }

  sizes
}

// A week's pit is the smallest when there's a debt, which takes a line of the bar.
fn tuesday_in_debt() -> BrowserTab { continue_week(week_after([Goods { spring: 1 }])) }

test "in any window, the handshake is big enough to press and covers nobody, even under the mouse" {
  set_time_limit(8m)
  tab = if each(true, false) { start("Tuesday") } else { tuesday_in_debt() }
  tab.set_reduced_motion(true)
  for key in ["i", "a", "d", "enter"] { tab.press(key) }
  rope_a_crowd(tab, 10)
  for (width, height) in windows() {
    tab.resize(width, height)
    tab.hover(css("#purse"))
    resting = tab.bounding_box("Shake on it")
    expect resting.width >= 44.0 and resting.height >= 44.0
    tab.hover("Shake on it")
    hovered = tab.bounding_box("Shake on it")
    for trader in tab.bounding_boxes(css(".place")) {
      expect not resting.overlaps(trader) and not hovered.overlaps(trader)
    }
  }
}

test "in any window, the handshake's words are inside it, and large enough to read" {
  set_time_limit(8m)
  (seats, wording) = each(([8, 0, 3][..], "+12 | Shake on it"), ([0][..], "4 | autumn short"))
  tab = tuesday_in_debt()
  tab.set_reduced_motion(true)
  pick(tab, seats)
  expect text(tab, ".handshake > *") == wording
  for (width, height) in windows() {
    tab.resize(width, height)
    button = tab.bounding_box("Shake on it")
    for line in tab.bounding_boxes(css(".handshake > *")) {
      expect is_inside(line, button) and line.height >= 11.0
    }
  }
}

test "a touch that comes down on a trader makes no deal, even if the handshake ends up under it" {
  set_time_limit(3m)
  tab = start_week()
  tab.resize(390, 800)
  ida = tab.bounding_box(css("#seat-8 .reach"))
  tab.finger_down(css(".pit > svg"), idas_corner.x, idas_corner.y)
  tab.resize(240, 680)
  button = tab.bounding_box("Shake on it")
  expect button.overlaps(ida)
  tab.finger_up()
  expect text(tab, "#purse") == "20" and roped(tab) == [8]
}
