import json
import test_tabs { BoundingBox, BrowserTab, css, open_tab, wait }
import ./diary { Diary }
import ./goods { Goods }
import ./week { Week }

// The sound is turned off, since it would move the test to Chromium, which is much slower.
pub fn open_quietly() -> BrowserTab {
  tab = open_tab("/")
  tab.store(:local, "is_muted", "true")
  tab
}

pub fn start(day_title: Str) -> BrowserTab {
  tab = open_quietly()
  tab.click("Trade on {day_title}")
  tab
}

pub fn text(tab: BrowserTab, selector: Str) -> Text { tab.texts(css(selector)).join(" | ") }

// Matches whatever is drawn in a season's color, or in the white of a price.
pub table colored(meaning: Str) -> Str {
  "spring" => "[fill='#62cf9a']"
  "autumn" => "[fill='#f7923a']"
  "winter" => "[fill='#93c2fa']"
  "price"  => "[fill='#fffdf6']"
  else     => panic("no color means that")
}

// What a screen reader would say of the trader, such as "Ida sells 3 spring at 5".
pub fn label(tab: BrowserTab, seat: Int) -> Text {
  tab.attribute(css("#seat-{seat}"), "aria-label") else panic("every seat has a label")
}

pub fn pick(tab: BrowserTab, seats: [Int]) {
  for seat in seats { tab.click(css("#seat-{seat}")) }
}

pub fn point_at_trader(tab: BrowserTab, seat: Int) { tab.point_at(css("#seat-{seat}"), 95.0, 85.0) }

pub fn drag_through(tab: BrowserTab, seats: [Int]) {
  point_at_trader(tab, seats[0])
  tab.pointer_down()
  for seat in seats[1..] { point_at_trader(tab, seat) }
}

// The seats of those who are in the loop, in the order of the seats.
pub fn roped(tab: BrowserTab) -> List<Int> {
  List.filled_by(10, seat => Int(seat)).filter(seat => tab.count(css("#seat-{seat} .lasso")) == 1)
}

// Waits for a trader whose label has these words, and returns their seat.
pub fn wait_for_trader(tab: BrowserTab, said: Str) -> Int {
  for _ in 0..60 {
    for seat in 0..10 {
      if label(tab, seat).contains(said) { return seat }
    }

    wait(1s)
  }

  panic("no trader said that")
}

// Reads a label such as "Ida sells 3 spring at 5" as ("sells", "3 spring", 15).
fn order(said: Str) -> (Text, Text, Int)? {
  [_, verb, count, season, "at", price] = said.words().list() else return none
  (verb, "{count} {season}", (try count.to_int()) * (try price.to_int()))
}

// Closes a loop between a seller and a buyer of the same lot, if there's a profit in one. Returns
// what that should have added to the purse.
pub fn trade_a_pair(tab: BrowserTab) -> Int {
  orders = List.filled_by(10, seat => order(label(tab, seat)))
  for seller, offer in orders {
    some(("sells", lot, cost)) = offer else continue
    for buyer, bid in orders {
      if bid is some(("buys", wanted, paid)) and wanted == lot and paid > cost {
        pick(tab, [seller, buyer])
        tab.click("Shake on it")
        return paid - cost + 1
      }
    }
  }

  0
}

// Trades pairs until Monday's bell, and returns the profit that they should have made.
pub fn trade_through_monday(tab: BrowserTab) -> Int {
  var profit = 0
  for _ in 0..25 {
    profit += trade_a_pair(tab)
    wait(3s)
  }

  wait(2s)
  profit
}

// Waits for a seller who suits, and returns their seat and the cost of their lot.
pub fn wait_for_seller(tab: BrowserTab, suits: fn(Int, Int) -> Bool) -> (Int, Int) {
  for _ in 0..60 {
    for seat in 0..10 {
      if order(label(tab, seat)) is some(("sells", _, cost)) and suits(seat, cost) {
        return (seat, cost)
      }
    }

    wait(1s)
  }

  panic("no seller suited")
}

// Leaves one trader in the loop, whose price the news has just changed, and returns their seat.
pub fn rope_a_changing_price(tab: BrowserTab) -> Int {
  for _ in 0..200 {
    if tab.count(css(".newsboy")) == 0 {
      wait(1s)
      continue
    }

    for key in ["escape", "a", "b", "c", "d", "e", "f", "g", "h", "i", "j"] { tab.press(key) }
    wait(1400ms)
    seats = roped(tab)
    changed = seats.first_where(
      seat => tab.count(css("#seat-{seat} .broken")) == 1 and order(label(tab, seat)) is not none
    ) else continue

    pick(tab, seats.filter(seat => seat != changed))
    return changed
  }

  panic("nobody in the loop changed their price")
}

// Waits for a seller whom the purse can pay, buys their lot, and returns how many turnips it had.
pub fn buy_a_lot(tab: BrowserTab, season: Str) -> Int {
  purse = text(tab, "#purse").to_int() else panic("the purse is a number")
  for _ in 0..70 {
    for seat in 0..10 {
      if order(label(tab, seat)) is some(("sells", lot, cost))
          and lot.ends_with(season)
          and cost <= purse {
        pick(tab, [seat])
        tab.click("Shake on it")
        return lot.cut(' ').0.to_int() else panic("a lot begins with its count")
      }
    }

    wait(1s)
  }

  panic("nobody sold any that cheaply")
}

// Ropes in each trader as their hands go up, until the loop has so many. Some may drop meanwhile.
pub fn rope_a_crowd(tab: BrowserTab, size: Int) {
  for _ in 0..50 {
    for seat in 0..10 {
      if tab.count(css(".lasso")) == size { return }
      if tab.count(css("#seat-{seat} .lasso")) == 0 { tab.press("abcdefghij"[seat..seat + 1]) }
    }

    wait(2s)
  }

  panic("too few hands went up")
}

pub fn is_inside(inner: BoundingBox, outer: BoundingBox) -> Bool {
  outer.x <= inner.x <= inner.x + inner.width <= outer.x + outer.width
    and outer.y <= inner.y <= inner.y + inner.height <= outer.y + outer.height
}

// A week whose bells have found the broker with these goods, after one deal a day.
pub fn week_after(bells: [Goods], seed: Int = 0) -> Week {
  var week = Week(1, seed)
  for bell in bells { week.close_day(bell, 1) }
  week
}

pub fn start_week() -> BrowserTab {
  tab = open_quietly()
  tab.click("Start a week")
  tab
}

pub fn continue_week(week: Week) -> BrowserTab {
  tab = open_quietly()
  tab.store(:local, "weeks", json.encode(Diary { latest: week }))
  tab.click("Continue the week")
  tab
}

pub fn shake_with(tab: BrowserTab, seats: [Int]) {
  pick(tab, seats)
  tab.click("Shake on it")
}

// Lets the clock run down to so many seconds.
pub fn wait_until(tab: BrowserTab, seconds_left: Int) {
  [some(minutes), some(seconds)] = text(tab, "#clock").split(':').list().map(it => it.to_int())
    else panic("the clock has minutes and seconds")
  wait(1s * (60 * minutes + seconds - seconds_left))
}

pub fn pause_at(tab: BrowserTab, seconds_left: Int) {
  wait_until(tab, seconds_left)
  tab.click("Pause")
}

// Goes from the pause, through the bell, to the evening.
pub fn go_home(tab: BrowserTab) {
  tab.click("Go home early")
  wait(2s)
}

pub fn wait_for_evening(tab: BrowserTab) {
  wait_until(tab, 0)
  wait(2s)
}
