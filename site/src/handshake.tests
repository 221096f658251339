import test_tabs { BrowserTab, css }
import ./helpers { roped, start_week, text }
import ./stage { Point, Stage }

with test_tabs

type Pointer = finger | mouse

// The point is in the pit's drawing.
fn tap_at(tab: BrowserTab, at: Point, pointer: Pointer) {
  match pointer {
    :finger => {
      tab.finger_down(css(".pit > svg"), at.x, at.y)
      tab.finger_up()
    }
    :mouse => {
      tab.point_at(css(".pit > svg"), at.x, at.y)
      tab.pointer_down()
      tab.pointer_up()
    }
  }
}

// The inner edge of Cora's green glove, and Ida's corner that's nearest the middle of a tall pit.
const coras_glove = Point { x: 146.0, y: -26.0 }
const idas_corner = Point { x: -147.0, y: -117.0 }

test "on a small phone, a tap on the edge of Cora's glove ropes her in with Ida" {
  set_time_limit(3m)
  (width, height) = each((375, 553), (360, 560), (320, 454))
  pointer = each(Pointer.finger, Pointer.mouse)
  tab = start_week()
  tab.resize(width, height)
  for at in [Stage.tall.seat(8), coras_glove] { tap_at(tab, at, pointer) }
  expect text(tab, "#purse, #barrow") == "20 | empty" and roped(tab) == [2, 8]
  tap_at(tab, Point { x: 0.0, y: 0.0 }, pointer)
  expect text(tab, "#purse, #barrow") == "27 | empty"
}

test "on the smallest phone, one touch on a trader only ropes them in" {
  set_time_limit(3m)
  (seat, at) = each((8, idas_corner), (2, coras_glove))
  tab = start_week()
  tab.resize(320, 454)
  tap_at(tab, at, :finger)
  expect text(tab, "#purse") == "20" and roped(tab) == [seat]
  expect not text(tab, "#verdict").contains("No deal")
}
