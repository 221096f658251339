import test_tabs { BoundingBox, BrowserTab, becomes_true, css, wait }
import ./helpers { colored, is_inside, label, pick, rope_a_crowd, shake_with, start, text, window }

with test_tabs

// The first strokes of the sprout, the leaf, the snowflake and the coin.
const emblems: List<(Text, Text)> = [
  ("spring", "M0 10 V0 "), ("autumn", "M-9 9 L3 -3 "), ("winter", "M0 -10 V10 "),
  ("price", "M-9 0 a9 9 "),
]

// Reads a hand as a player would, by its fingers and its glove's color.
fn read_hand(tab: BrowserTab, arm: Str) -> (Int, Text) {
  number = tab.count(css("{arm} .finger.up")) + 5 * tab.count(css("{arm} .thumb.up"))
  glove = emblems.first_where(it => tab.count(css("{arm} .hand{colored(it.0)}")) == 1)
    else panic("the glove's color means nothing")
  (number, glove.0)
}

fn read_trader(tab: BrowserTab, seat: Int) -> Text {
  shout = text(tab, "#seat-{seat} .verb")
  if shout == "" { return "is resting" }
  (count, season) = read_hand(tab, "#seat-{seat} .arm.left")
  (number, glove) = read_hand(tab, "#seat-{seat} .arm:not(.left)")
  board = text(tab, "#seat-{seat} .what")
  if shout == "SWAP" {
    expect board == "gives {season} for {glove}"
    return "gives {count} {season} for {number} {glove}"
  }

  expect glove == "price" and board == season
  "{shout.lower_ascii()}s {count} {season} at {number}"
}

test "Tuesday opens with a seller, a swapper and a buyer, whose numbers are written out" {
  tab = start("Tuesday")
  expect read_trader(tab, 8) == "sells 4 autumn at 3"
  expect read_trader(tab, 0) == "gives 3 spring for 4 autumn"
  expect read_trader(tab, 3) == "buys 3 spring at 7"
  expect read_trader(tab, 5) == "is resting"
  expect text(tab, "#seat-8 .hand text") == "4 | 3"
}

test "on a loud day the fingers alone say what each trader wants" {
  tab = start("Friday")
  for _ in 0..4 {
    wait(13s)
    expect tab.count(css(".pit .hand")) >= 8 and tab.count(css(".pit .hand text")) == 0
    for seat in 0..10 {
      expect label(tab, seat) == "{text(tab, "#seat-{seat} .name")} {read_trader(tab, seat)}"
    }
  }
}

test "on a loud day every glove has the emblem that goes with its color" {
  tab = start("Friday")
  var seen = Set<Text>()
  for _ in 0..4 {
    wait(13s)
    for (meaning, strokes) in emblems {
      gloves = ".pit .hand{colored(meaning)}"
      expect tab.count(css("{gloves} .emblem[d^='{strokes}']")) == tab.count(css(gloves))
      if tab.count(css(gloves)) > 0 { seen.add(meaning) }
    }
  }

  expect seen.size == 4
}

test "a trader's patience runs down, warns when it's low, and ends as their hands drop" {
  tab = start("Monday")
  shake_with(tab, [8])

  // Cora has 22 seconds, and a full bar is 170 wide.
  wait(5500ms)
  expect tab.attribute(css("#seat-2 .patience"), "width") == "127.5"
  expect tab.count(css("#seat-2 .tiring")) == 0
  wait(16400ms)
  expect tab.attribute(css("#seat-2 .patience"), "width") == "0.8"
  expect tab.count(css("#seat-2 .tiring")) == 1
  wait(100ms)
  expect label(tab, 2) == "Cora is resting"
}

test "the numbers are written on the gloves until Wednesday" {
  (title, is_written) =
    each(("Monday", true), ("Tuesday", true), ("Wednesday", false), ("Thursday", false))
  tab = start(title)
  wait(3s)
  hands = tab.count(css(".pit .hand"))
  expect hands > 0 and tab.count(css(".pit .hand text")) == if is_written { hands } else { 0 }
}

fn expect_whole_lasso(tab: BrowserTab, seat: Int) {
  // The box goes through the middle of the rope, which is 13 thick round a coil that's 236 wide.
  coil = tab.bounding_box(css("#seat-{seat} .lasso .edge"))
  rope = coil.width * 13.0 / 236.0
  lasso = BoundingBox {
    x: coil.x - rope / 2.0,
    y: coil.y - rope / 2.0,
    width: coil.width + rope,
    height: coil.height + rope,
  }

  expect is_inside(lasso, tab.bounding_box(css(".pit > svg")))
}

test "the lasso round Fergus isn't cut off at the foot of the pit" {
  set_time_limit(3m)
  tab = start("Friday")
  tab.set_reduced_motion(true)
  tab.resize(1280, 800)
  expect becomes_true(100s, () => not label(tab, 5).contains("resting"))
  pick(tab, [5])
  expect_whole_lasso(tab, 5)
}

test "every trader's lasso is whole, in both shapes of the pit" {
  set_time_limit(5m)
  tab = start("Friday")
  tab.set_reduced_motion(true)
  rope_a_crowd(tab, 10)
  (width, height) = each((390, 800), (844, 390), (1280, 800))
  tab.resize(width, height)
  for seat in 0..10 { expect_whole_lasso(tab, seat) }
  expect is_inside(tab.bounding_box(css(".pit > svg")), window(width, height))
}
