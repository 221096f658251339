import test_tabs { BrowserTab, css, open_tab }

pub fn start(day_title: Str) -> BrowserTab {
  tab = open_tab("/")
  tab.click("Trade on {day_title}")
  tab
}

pub fn text(tab: BrowserTab, selector: Str) -> Text { tab.texts(css(selector)).join(" | ") }

// What a screen reader would say of the trader, such as "Ida sells 3 spring at 5".
pub fn label(tab: BrowserTab, seat: Int) -> Text {
  tab.attribute(css("#seat-{seat}"), "aria-label") else panic("every seat has a label")
}
