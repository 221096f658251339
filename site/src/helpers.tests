import test_tabs { BrowserTab, css, open_tab, wait }

pub fn start(day_title: Str) -> BrowserTab {
  tab = open_tab("/")
  tab.click("Trade on {day_title}")
  tab
}

pub fn text(tab: BrowserTab, selector: Str) -> Text { tab.texts(css(selector)).join(" | ") }

// What a screen reader would say of the trader, such as "Ida sells 3 spring at 5".
pub fn label(tab: BrowserTab, seat: Int) -> Text {
  tab.attribute(css("#seat-{seat}"), "aria-label") else panic("every seat has a label")
}

pub fn pick(tab: BrowserTab, seats: [Int]) {
  for seat in seats { tab.click(css("#seat-{seat}")) }
}

// The seats of those who are in the loop, in the order of the seats.
pub fn roped(tab: BrowserTab) -> List<Int> {
  List.filled_by(10, seat => Int(seat)).filter(seat => tab.count(css("#seat-{seat} .lasso")) == 1)
}

// Waits for a trader whose label has these words, and returns their seat.
pub fn wait_for_trader(tab: BrowserTab, said: Str) -> Int {
  for _ in 0..60 {
    for seat in 0..10 {
      if label(tab, seat).contains(said) { return seat }
    }

    wait(1s)
  }

  panic("no trader said that")
}
