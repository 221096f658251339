// What the tests of several files share.
import json
import test_tabs { BoundingBox, BrowserTab, css, open_tab, wait }
import ./diary { Diary }
import ./goods { Goods }
import ./signal { Lot }
import ./week { Week }

// ---- Values for a test to start from ----

pub fn spring(count: Int) -> Lot { Lot { count, season: :spring } }
pub fn autumn(count: Int) -> Lot { Lot { count, season: :autumn } }

// A week whose bells have found the broker with these goods, after one deal a day.
pub fn week_after(bells: [Goods], seed: Int = 0) -> Week {
  var week = Week(1, seed)
  for bell in bells { week.close_day(bell, 1) }
  week
}

// It opens with a debt and a dozen of each season, and its tip has the longest headline.
pub fn laden_thursday() -> Week {
  bells = [Goods { coins: 27 }, Goods { coins: 30 }, Goods { spring: 13, autumn: 13, winter: 13 }]
  List.filled_by(99, seed => week_after(bells, seed)).first_where(it => it.tip() == :cellar)
    else panic("no seed gave that tip")
}

// ---- Opening the page ----

// The sound is turned off, since it would move the test to Chromium, which is much slower.
pub fn open_quietly() -> BrowserTab {
  tab = open_tab("/")
  tab.store(:local, "is_muted", "true")
  tab
}

pub fn start(day_title: Str) -> BrowserTab {
  tab = open_quietly()
  tab.click("Trade on {day_title}")
  tab
}

pub fn start_week() -> BrowserTab {
  tab = open_quietly()
  tab.click("Start a week")
  tab
}

pub fn continue_week(week: Week) -> BrowserTab {
  tab = open_quietly()
  tab.store(:local, "weeks", json.encode(Diary { latest: week }))
  tab.click("Continue the week")
  tab
}

// ---- Reading it ----

pub fn text(tab: BrowserTab, selector: Str) -> Text { tab.texts(css(selector)).join(" | ") }

// Matches whatever is drawn in a season's color, or in the white of a price.
pub table colored(meaning: Str) -> Str {
  "spring" => "[fill='#62cf9a']"
  "autumn" => "[fill='#f7923a']"
  "winter" => "[fill='#93c2fa']"
  "price"  => "[fill='#fffdf6']"
  else     => panic("no color means that")
}

// What a screen reader would say of the trader, such as "Ida sells 3 spring at 5".
pub fn label(tab: BrowserTab, seat: Int) -> Text {
  tab.attribute(css("#seat-{seat}"), "aria-label") else panic("every seat has a label")
}

// The seats that have this drawn at them, in order.
pub fn seats_with(tab: BrowserTab, mark: Str) -> List<Int> {
  List.filled_by(10, seat => Int(seat)).filter(seat => tab.count(css("#seat-{seat} {mark}")) == 1)
}

pub fn roped(tab: BrowserTab) -> List<Int> { seats_with(tab, ".lasso") }

// What a buyer or a seller signals. `cost` is for the whole lot.
pub data Order { seat: Int, is_selling: Bool, count: Int, season: Text, cost: Int }

// Reads a label such as "Ida sells 3 spring at 5". A swapper has no order.
fn order(tab: BrowserTab, seat: Int) -> Order? {
  said = label(tab, seat)
  [_, verb, amount, season, "at", price] = said.words().list() else return none
  count = try amount.to_int()
  Order { seat, is_selling: verb == "sells", count, season, cost: count * (try price.to_int()) }
}

// ---- Waiting ----

// Lets the clock run down to so many seconds.
pub fn wait_until(tab: BrowserTab, seconds_left: Int) {
  [some(minutes), some(seconds)] = text(tab, "#clock").split(':').list().map(it => it.to_int())
    else panic("the clock has minutes and seconds")
  wait(1s * (60 * minutes + seconds - seconds_left))
}

pub fn wait_for_evening(tab: BrowserTab) {
  wait_until(tab, 0)
  wait(2s)
}

// Waits for a buyer or a seller whose order suits.
pub fn wait_for_order(tab: BrowserTab, suits: fn(Order) -> Bool) -> Order {
  for _ in 0..60 {
    for seat in 0..10 {
      if order(tab, seat) is some(found) and suits(found) { return found }
    }

    wait(1s)
  }

  panic("no trader suited")
}

pub fn wait_for_seller(tab: BrowserTab) -> Int { wait_for_order(tab, it => it.is_selling).seat }
pub fn wait_for_buyer(tab: BrowserTab) -> Int { wait_for_order(tab, it => not it.is_selling).seat }

// ---- Drawing a loop ----

pub fn pick(tab: BrowserTab, seats: [Int]) {
  for seat in seats { tab.click(css("#seat-{seat}")) }
}

pub fn point_at_trader(tab: BrowserTab, seat: Int) { tab.point_at(css("#seat-{seat}"), 95.0, 85.0) }

pub fn drag_through(tab: BrowserTab, seats: [Int]) {
  point_at_trader(tab, seats[0])
  tab.pointer_down()
  for seat in seats[1..] { point_at_trader(tab, seat) }
}

// Ropes in each trader as their hands go up, until the loop has so many. Some may drop meanwhile.
pub fn rope_a_crowd(tab: BrowserTab, size: Int) {
  for _ in 0..50 {
    for seat in 0..10 {
      if tab.count(css(".lasso")) == size { return }
      if tab.count(css("#seat-{seat} .lasso")) == 0 { tab.press("abcdefghij"[seat..seat + 1]) }
    }

    wait(2s)
  }

  panic("too few hands went up")
}

// Leaves one trader in the loop, whose price the news has just changed, and returns their seat.
pub fn rope_a_changing_price(tab: BrowserTab) -> Int {
  for _ in 0..200 {
    if tab.count(css(".newsboy")) == 0 {
      wait(1s)
      continue
    }

    for key in ["escape", "a", "b", "c", "d", "e", "f", "g", "h", "i", "j"] { tab.press(key) }
    wait(1400ms)
    changed =
      seats_with(tab, ".broken").first_where(seat => order(tab, seat) is not none) else continue

    pick(tab, roped(tab).filter(seat => seat != changed))
    return changed
  }

  panic("nobody in the loop changed their price")
}

// ---- Trading ----

pub fn shake_with(tab: BrowserTab, seats: [Int]) {
  pick(tab, seats)
  tab.click("Shake on it")
}

// Waits for a seller whom the purse can pay, buys their lot, and returns how many turnips it had.
pub fn buy_a_lot(tab: BrowserTab, season: Str) -> Int {
  purse = text(tab, "#purse").to_int() else panic("the purse is a number")
  seller = wait_for_order(tab, it => it.is_selling and it.season == season and it.cost <= purse)
  shake_with(tab, [seller.seat])
  seller.count
}

// Closes a loop between a seller and a buyer of the same lot, if there's a profit in one. Returns
// what that should have added to the purse.
pub fn trade_a_pair(tab: BrowserTab) -> Int {
  orders = List.filled_by(10, seat => order(tab, seat)).filter_map(it => it)
  for seller in orders.filter(it => it.is_selling) {
    for buyer in orders.filter(it => not it.is_selling) {
      if buyer.count == seller.count
          and buyer.season == seller.season
          and buyer.cost > seller.cost {
        shake_with(tab, [seller.seat, buyer.seat])
        return buyer.cost - seller.cost + 1
      }
    }
  }

  0
}

// Trades pairs until Monday's bell, and returns the profit that they should have made.
pub fn trade_through_monday(tab: BrowserTab) -> Int {
  var profit = 0
  for _ in 0..25 {
    profit += trade_a_pair(tab)
    wait(3s)
  }

  wait(2s)
  profit
}

// ---- The buttons ----

pub fn tab_to(tab: BrowserTab, target: Str) {
  for _ in 0..20 {
    tab.press("tab")
    if tab.is_focused(target) { return }
  }

  panic("Tab never got there")
}

pub fn pause_at(tab: BrowserTab, seconds_left: Int) {
  wait_until(tab, seconds_left)
  tab.click("Pause")
}

// Goes from the pause, through the bell, to the evening.
pub fn go_home_early(tab: BrowserTab) {
  tab.click("Go home early")
  wait(2s)
}

// ---- Measuring ----

pub const common_screens = [(1280, 800), (390, 800), (360, 640), (844, 390)]

pub fn window(width: Int, height: Int) -> BoundingBox {
  BoundingBox { x: 0.0, y: 0.0, width: F64(width), height: F64(height) }
}

pub fn is_inside(inner: BoundingBox, outer: BoundingBox) -> Bool {
  outer.x <= inner.x <= inner.x + inner.width <= outer.x + outer.width
    and outer.y <= inner.y <= inner.y + inner.height <= outer.y + outer.height
}

// The matches are all inside the bounds, and none overlaps another.
pub fn expect_apart(tab: BrowserTab, selector: Str, bounds: BoundingBox) {
  boxes = tab.bounding_boxes(css(selector)).filter(box => box.height > 0.0)
  expect boxes.size >= 2
  for at, box in boxes {
    expect is_inside(box, bounds)
    for other in boxes[..at] { expect not box.overlaps(other) }
  }
}
