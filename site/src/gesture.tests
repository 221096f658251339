import test_tabs { BrowserTab, css, wait }
import ./goods { Goods }
import ./helpers {
  continue_week, drag_through, label, pick, point_at_trader, rope_a_changing_price, roped,
  shake_with, start, text, wait_for_buyer, wait_for_order, week_after,
}
import ./stage { Stage }

with test_tabs

test "a drag that ends where it began closes the loop, once it's released" {
  tab = start("Tuesday")
  drag_through(tab, [8, 0, 3, 8])
  expect roped(tab) == [0, 3, 8] and text(tab, "#purse") == "20"
  tab.pointer_up()
  expect roped(tab).is_empty() and text(tab, "#purse") == "32"
}

test "a drag that only brushes the last trader's fingers buys nothing, and can be mended" {
  tab = start("Tuesday")
  drag_through(tab, [8, 0])
  tab.point_at(css(".pit > svg"), 445.0, 160.0)
  point_at_trader(tab, 8)
  tab.pointer_up()
  wait(5s)
  expect text(tab, "#clock, #purse, #barrow") == "1:30 | 20 | empty" and roped(tab) == [0, 8]
  expect text(tab, "#verdict") == "You’d be left with 3 spring. “Shake on it” will make the deal."

  pick(tab, [3])
  expect text(tab, "#verdict") == "Everything cancels out."
  tab.click("Shake on it")
  expect text(tab, "#purse, #barrow") == "32 | empty"
}

test "Enter makes the deal that letting go has left drawn" {
  tab = start("Tuesday")
  drag_through(tab, [8, 0, 8])
  tab.pointer_up()
  expect text(tab, "#purse, #barrow") == "20 | empty"
  tab.press("enter")
  expect text(tab, "#purse, #barrow") == "8 | 3 spring"
  pick(tab, [3])
  tab.press("enter")
  expect text(tab, "#purse, #barrow") == "29 | empty"
}

test "letting go takes nothing out of the barrow" {
  tab = start("Tuesday")
  shake_with(tab, [8])
  drag_through(tab, [0, 3, 0])
  tab.pointer_up()
  expect text(tab, "#purse, #barrow") == "8 | 4 autumn" and roped(tab) == [0, 3]
  expect text(tab, "#verdict") == "You’d be rid of 4 autumn. “Shake on it” will make the deal."

  // The clock runs on, and the loop breaks as any other would.
  wait(22s)
  expect text(tab, "#clock") == "1:08" and text(tab, "#verdict") == "Agnes’s hands have dropped."
}

test "a drag that's short of turnips is refused, and stays drawn" {
  tab = start("Tuesday")
  drag_through(tab, [0, 3, 0])
  tab.pointer_up()
  expect text(tab, "#verdict") == "No deal. You’re 4 autumn short." and roped(tab) == [0, 3]
}

test "a drag that begins on a glove closes the loop when it comes back to that glove" {
  tab = start("Monday")
  tab.point_at(css(".pit > svg"), -445.0, -250.0)
  tab.pointer_down()
  point_at_trader(tab, 2)
  tab.point_at(css(".pit > svg"), -445.0, -250.0)
  expect roped(tab) == [2, 8]
  tab.pointer_up()
  expect text(tab, "#purse") == "27"
}

// Agnes and Dudley can't trade alone, so each try is refused, and leaves the pit as it was.
test "a drag is back at the first trader wherever a tap would have roped them in, and only there" {
  set_time_limit(3m)
  tab = start("Tuesday")
  shape = each(Stage.wide, Stage.tall)
  if shape == :tall { tab.resize(390, 800) }
  var hits = 0
  for across in [-125.0, -100.0, 0.0, 100.0, 125.0] {
    for down in [-104.0, -84.0, 0.0, 100.0, 120.0] {
      (x, y) = (shape.seat(0).x + across, shape.seat(0).y + down)
      tab.point_at(css(".pit > svg"), x, y)
      tab.pointer_down()
      tab.pointer_up()
      is_on_her = tab.count(css("#seat-0 .lasso")) == 1
      if is_on_her { hits += 1 }
      tab.press("escape")

      tab.point_at(css(".pit > svg"), shape.seat(0).x, shape.seat(0).y)
      tab.pointer_down()
      tab.point_at(css(".pit > svg"), shape.seat(3).x, shape.seat(3).y)
      tab.point_at(css(".pit > svg"), x, y)
      tab.pointer_up()
      expect text(tab, "#verdict")
        == "{if is_on_her { "No deal. " } else { "" }}You’re 4 autumn short."
      tab.press("escape")
    }
  }

  expect hits == 9
}

test "a drag that ends elsewhere leaves the loop open, and another can finish it" {
  tab = start("Tuesday")
  drag_through(tab, [8, 0, 8, 5])
  tab.pointer_up()
  expect roped(tab) == [0, 8] and text(tab, "#purse") == "20"
  drag_through(tab, [0, 3, 8])
  tab.pointer_up()
  expect text(tab, "#purse") == "32"
}

test "a tap on the first trader lets them go, and closes nothing" {
  tab = start("Monday")
  pick(tab, [8, 2, 8])
  expect roped(tab) == [2] and text(tab, "#purse") == "20"
}

test "a drag through one trader alone buys nothing" {
  tab = start("Monday")
  drag_through(tab, [8, 5, 8])
  tab.pointer_up()
  expect roped(tab) == [8] and text(tab, "#purse") == "20"
}

test "Escape in the middle of a drag calls it off" {
  tab = start("Monday")
  drag_through(tab, [8, 2, 8])
  tab.press("escape")
  tab.pointer_up()
  expect roped(tab).is_empty() and text(tab, "#purse") == "20"
}

test "a drag that Escape has called off buys nothing, wherever the hand goes next" {
  tab = start("Tuesday")
  drag_through(tab, [8, 0])
  tab.press("escape")
  for seat in [8, 0, 8] { point_at_trader(tab, seat) }
  tab.pointer_up()
  expect text(tab, "#purse, #barrow") == "20 | empty" and roped(tab).is_empty()
}

// What the other hand can do in the middle of a drag from Ida through Agnes.
type Interruption = escape | enter | initial | space | drop_button | shake_button

fn interrupt(tab: BrowserTab, how: Interruption) {
  match how {
    :escape => tab.press("escape")
    :enter => tab.press("enter")
    :initial => tab.press("a")
    :space => tab.press_in(css("#seat-8"), "space")
    :drop_button => tab.press_in("Drop the rope", "enter")
    :shake_button => tab.press_in("Shake on it", "space")
  }
}

test "once anyone has left the loop, however that was, the rest of the drag does nothing" {
  set_time_limit(3m)
  tab = start("Tuesday")
  drag_through(tab, [8, 0])
  interrupt(tab, Interruption.all[each(0..Interruption.all.size)])
  (left, figures) = (roped(tab), text(tab, "#purse, #barrow"))
  expect left.size < 2
  for seat in [0, 3, 8, 3, 0] {
    point_at_trader(tab, seat)
    expect roped(tab) == left
  }

  tab.pointer_up()
  expect roped(tab) == left and text(tab, "#purse, #barrow") == figures

  // The next press is heard as usual.
  pick(tab, [3])
  expect roped(tab).has(3)
}

test "a drag goes on after a key that takes nobody out of the loop" {
  tab = start("Tuesday")
  drag_through(tab, [3])

  // One ropes in Agnes, and the other is refused for want of turnips.
  tab.press(each("a", "enter"))
  for seat in [0, 8, 3] { point_at_trader(tab, seat) }
  tab.pointer_up()
  expect text(tab, "#purse, #barrow") == "32 | empty"
}

test "a finger can draw a loop on a phone" {
  tab = test_tabs.open_blank_tab()
  tab.resize(390, 800)
  tab.add_touch_screen()
  tab.visit("/")
  tab.tap("Trade on Monday")
  tab.finger_down(css("#seat-8"), 55.0, 50.0)
  tab.finger_move(css("#seat-2"), 55.0, 50.0)
  tab.finger_move(css("#seat-8"), 55.0, 50.0)
  tab.finger_up()
  expect text(tab, "#purse") == "27"
  expect not tab.overflows_horizontally(css("html"))
}

test "the rope runs through the traders in the order that they were roped in" {
  tab = start("Tuesday")
  pick(tab, [8, 3, 0])
  path = tab.attribute(css(".rope .hemp"), "d") else ""
  ends =
    path.split('Q').list().map(part => part.words().list().reversed()[..2].reversed().join(" "))
  expect ends == ["M-365 -215", "365 215", "125 -305", "-365 -215"]
}

test "the rope's loose end follows the pointer" {
  tab = start("Monday")
  drag_through(tab, [8])
  pit = tab.bounding_box(css(".pit"))
  tab.point_at(css(".pit"), pit.width * 0.75, pit.height * 0.5)
  path = tab.attribute(css(".rope .hemp"), "d") else ""
  expect path.replace("-0", "0") == "M-365 -215 L290 0"
}

type Closing = drag | button | enter

// The seller could trade without the other, so a loop that lost its broken link would go through.
fn expect_no_deal(tab: BrowserTab, broken: Int, how: Closing, why: Str) {
  seller = wait_for_order(tab, it => it.is_selling and it.seat != broken and it.cost <= 20).seat
  offer = label(tab, seller)
  if how == :drag { drag_through(tab, [broken, seller, broken]) } else { pick(tab, [seller]) }
  expect roped(tab) == [broken, seller].sorted()
  match how {
    :drag => tab.pointer_up()
    :button => tab.click("Shake on it")
    :enter => tab.press("enter")
  }

  tab.press("enter")
  expect text(tab, "#verdict") == "No deal. {text(tab, "#seat-{broken} .name")}’s {why}."
  expect text(tab, "#purse, #barrow") == "20 | empty"
  expect roped(tab).is_empty() and label(tab, seller) == offer

  shake_with(tab, [seller])
  expect text(tab, "#verdict").starts_with("Deal!")
}

test "nobody trades once a price has changed, however the loop is closed" {
  set_time_limit(3m)
  tab = start("Friday")
  how = each(Closing.drag, Closing.button, Closing.enter)
  expect_no_deal(tab, rope_a_changing_price(tab), how, "signal has changed")
}

test "nobody trades if a drag closes a loop in which hands have dropped" {
  set_time_limit(3m)
  tab = start("Friday")
  buyer = wait_for_buyer(tab)
  pick(tab, [buyer])
  while not label(tab, buyer).contains("resting") { wait(500ms) }
  expect_no_deal(tab, buyer, :drag, "hands have dropped")
}

test "dragging over a roped trader doesn't take up their new price" {
  set_time_limit(3m)
  tab = start("Friday")
  changed = rope_a_changing_price(tab)
  agreed = text(tab, "li.stale span")
  expect agreed != "" and agreed != label(tab, changed)

  // The drag begins on them, crosses them again, and ends across the pit.
  across = (changed + 5) % 10
  drag_through(tab, [changed, across, changed, across])
  tab.pointer_up()
  expect text(tab, "li.stale span") == agreed and tab.count(css("#seat-{changed} .broken")) == 1
}

test "only the main button draws" {
  tab = start("Monday")
  tab.right_click(css("#seat-8"))
  expect roped(tab).is_empty()
  pick(tab, [8])
  expect roped(tab) == [8]
}

test "a drag that's cut off, or taken over by a second finger, closes nothing" {
  tab = start("Monday")
  tab.finger_down(css("#seat-8"), 95.0, 85.0)
  for seat in [2, 8] { tab.finger_move(css("#seat-{seat}"), 95.0, 85.0) }
  if each(false, true) {
    tab.cancel_touch()
  } else {
    tab.finger_down(css("#seat-5"), 95.0, 85.0, finger: 2)
    tab.finger_up()
    tab.finger_up(finger: 2)
  }

  expect roped(tab) == [2, 8] and text(tab, "#purse") == "20"
}

test "a press lets a roped trader go if it ends near them, and not if it's dragged away" {
  set_time_limit(3m)
  tab = start("Monday")
  tab.resize(1280, 800)
  pick(tab, [8])
  (pit, ida) = (tab.bounding_box(css(".pit")), tab.bounding_box(css("#seat-8 .reach")))
  (x, y) = (ida.x + ida.width / 2.0 - pit.x, ida.y + ida.height / 2.0 - pit.y)
  (end_x, end_y, stays) =
    each((x + 10.0, y, false), (x + 40.0, y, false), (pit.width / 2.0, pit.height / 2.0, true))
  tab.point_at(css(".pit"), x, y)
  tab.pointer_down()
  tab.point_at(css(".pit"), end_x, end_y)
  tab.pointer_up()
  expect roped(tab).has(8) == stays and text(tab, "#purse") == "20"
}

test "a loop outlasts turning the phone" {
  set_time_limit(3m)
  tab = start("Monday")
  tab.resize(390, 800)
  for seat in [8, 2] { tab.tap(css("#seat-{seat}")) }
  tab.resize(844, 390)
  expect roped(tab) == [2, 8]
  tab.tap("Shake on it")
  expect text(tab, "#purse") == "27"
}

test "a tap that wobbles toward a neighbor in the loop doesn't try to close it" {
  set_time_limit(5m)
  (shape, width, height) = each((Stage.tall, 320, 454), (Stage.wide, 568, 270))
  tab = continue_week(week_after(List.filled(4, Goods { spring: 1 })))
  tab.resize(width, height)
  tab.set_reduced_motion(true)
  pit = css(".pit > svg")
  wobble = 10.0 * shape.width / tab.bounding_box(pit).width
  wait(12s)
  calling =
    List.filled_by(10, seat => Int(seat)).filter(it => not label(tab, it).contains("resting"))
  expect calling.size >= 8
  for seat in calling {
    for neighbor in calling.filter(it => (it - seat).abs() is 1 | 9) {
      (from, to) = (shape.seat(seat), shape.seat(neighbor))
      (down, up) = (90.0 / from.distance(to), (90.0 + wobble) / from.distance(to))
      pick(tab, [neighbor])
      tab.point_at(pit, from.toward(to, down).x, from.toward(to, down).y)
      tab.pointer_down()
      tab.point_at(pit, from.toward(to, up).x, from.toward(to, up).y)
      tab.pointer_up()
      expect not text(tab, "#verdict").lower_ascii().contains("deal")
      expect roped(tab) == [seat, neighbor].sorted()
      tab.press("escape")
    }
  }
}
