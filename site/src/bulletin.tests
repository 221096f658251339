import test_tabs { css, wait }
import ./helpers { colored, label, seats_with, shake_with, start, text }
import ./opinion { News }
import ./stage { Stage }

with test_tabs

// The arrow is drawn pointing up, and is turned over to point down.
fn arrow(direction: Str) -> Text {
  "[transform='scale(1 {if direction == "up" { 1 } else { -1 }})']"
}

fn price(said: Str) -> Int? { said.cut_text(" at ").1?.to_int() }

test "the newsboy stops at each trader in turn, and their price moves as the headline says" {
  set_time_limit(120s)
  tab = start("Wednesday")
  wait(24s)
  expect text(tab, ".headline") == "All quiet in the fields" and tab.count(css(".newsboy")) == 0
  wait(1s)
  news = News.all.first_where(it => it.headline == text(tab, ".headline")) else panic("no news")
  direction = if news.shift > 0 { "up" } else { "down" }
  expect text(tab, ".effect")
    == "Those who hear it mark {news.season.name} {direction} {news.shift.abs()}."

  var revised = 0
  for heard in 1..=10 {
    wait(1300ms)
    (knew, said) = (seats_with(tab, ".heard"), List.filled_by(10, seat => label(tab, seat)))
    wait(100ms)
    expect tab.count(css(".heard {arrow(direction)}")) == heard
    seat = seats_with(tab, ".heard").first_where(it => not knew.has(it)) else panic("nobody heard")
    at = Stage.wide.seat(seat).scaled(0.5)
    expect (tab.attribute(css(".newsboy"), "style") else "").contains("({at.x}px, {at.y}px)")
    was = price(said[seat]) else continue
    moved = (price(label(tab, seat)) else continue) - was
    if said[seat].contains(news.season.name) {
      expect 0 <= moved * news.shift <= news.shift * news.shift
      revised += moved.abs()
    } else {
      expect moved == 0
    }
  }

  expect revised > 0
  wait(2s)
  expect tab.count(css(".newsboy, .heard")) == 0 and text(tab, ".headline") == news.headline
}

test "those who have heard are marked with the story's season and direction, whichever it is" {
  set_time_limit(3m)
  tab = start("Friday")
  var seen = Set<(Text, Text)>()
  for _ in 0..8 {
    // A bulletin comes every twenty seconds, and five seconds later he has reached three traders.
    wait(5s)
    for _ in 0..5 {
      wait(20s)
      news = News.all.first_where(it => it.headline == text(tab, ".headline")) else panic("no news")
      (season, direction) = (news.season.name, if news.shift > 0 { "up" } else { "down" })
      expect text(tab, ".effect")
        == "Those who hear it mark {season} {direction} {news.shift.abs()}."
      expect tab.count(css(".heard")) == 3
      expect tab.count(css(".heard {colored(season)}")) == 3
      expect tab.count(css(".heard {arrow(direction)}")) == 3
      seen.add((season, direction))
      if seen.size == 6 { return }
    }

    for button in ["Pause", "Give up the day", "Trade on Friday"] { tab.click(button) }
  }

  panic("some season never had news of both kinds")
}

test "a deal sends its turnips flying, and is seen by the neighbors of those in it" {
  tab = start("Tuesday")
  shake_with(tab, [8, 0, 3])
  expect seats_with(tab, ".saw") == [1, 2, 4, 7, 9]
  expect text(tab, ".gain") == "+12"
  expect tab.count(css(".outward {colored("autumn")}")) == 4
  expect tab.count(css(".outward {colored("spring")}")) == 3
  wait(2s)
  expect tab.count(css(".saw, .gain")) == 0
}
