import test_tabs { css, wait }
import ./helpers { label, shake_with, start, text }

with test_tabs

test "Monday's coaching matches the hands, and the clock waits for the first deal" {
  tab = start("Monday")
  wait(60s)
  expect text(tab, ".coach")
    .starts_with("Ida sells 3 spring turnips at 5 each, and Cora buys 3 at 7.")
  expect label(tab, 8) == "Ida sells 3 spring at 5" and label(tab, 2) == "Cora buys 3 spring at 7"
  expect text(tab, "#clock") == "1:15" and tab.count(css(".tracing")) == 1

  shake_with(tab, [8, 2])
  wait(5s)
  expect text(tab, "#clock") == "1:10" and tab.count(css(".tracing, .coach")) == 0
}

test "Tuesday's coaching matches the hands" {
  tab = start("Tuesday")
  expect text(tab, ".coach")
    .starts_with("Agnes takes Ida’s 4 autumn, and gives the 3 spring that Dudley wants.")
  expect label(tab, 0) == "Agnes gives 3 spring for 4 autumn"
  expect label(tab, 8) == "Ida sells 4 autumn at 3" and label(tab, 3) == "Dudley buys 3 spring at 7"
}

test "each hand on the code card shows its own number" {
  tab = start("Friday")
  for number in 1..=9 {
    hand = ".code li:nth-child({number})"
    expect text(tab, hand) == "{number}"
    expect tab.count(css("{hand} .finger.up")) + 5 * tab.count(css("{hand} .thumb.up")) == number

    // A folded finger is only a knuckle, and each of the others is drawn longer.
    for finger in 1..=4 {
      height = tab.attribute(css("{hand} .finger:nth-child({finger})"), "height")?.to_int()
        else panic("a finger has a height")
      expect if finger <= number % 5 { height > 40 } else { height < 20 }
    }
  }
}
