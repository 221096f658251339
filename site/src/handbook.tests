import test_tabs { css, open_tab, wait }
import ./helpers { pick, roped, shake_with, start, text, wait_for_seller }
import ./week { star_targets }

with test_tabs

test "a pause stops the clock and the trading, and keeps the loop" {
  tab = start("Tuesday")
  shake_with(tab, [8])
  pick(tab, [0, 3])
  wait(3s)
  tab.press("p")
  wait(5m)
  tab.press("a")
  expect text(tab, "#clock") == "1:27" and roped(tab) == [0, 3]

  // Enter here presses "Back to the pit", and nothing more.
  tab.press("enter")
  wait(2s)
  expect text(tab, "#clock") == "1:25" and roped(tab) == [0, 3]
}

test "the game pauses when its tab is hidden" {
  tab = start("Friday")
  tab.hide()
  wait(5m)
  tab.show()
  expect tab.is_visible("Paused") and text(tab, "#clock") == "2:00"
}

test "a day that's given up leaves no record, and nothing for the next one" {
  tab = start("Monday")
  pick(tab, [8])
  tab.click("Pause")
  tab.click("Give up the day")
  wait(5m)
  expect tab.count(css(".days .best")) == 0
  tab.click("Trade on Monday")
  expect roped(tab).is_empty() and text(tab, "#clock") == "1:15"
}

test "the numbers can be kept on the gloves for good" {
  tab = open_tab("/")
  tab.click("How to play")
  tab.click("Write the numbers on the gloves, even on loud days")
  tab.click("Got it")
  tab.reload()
  tab.click("Trade on Friday")
  seller = wait_for_seller(tab)
  expect tab.count(css("#seat-{seller} .hand text")) == 2
}

test "the rules say when letting go makes a deal, and P doesn't close them on the front page" {
  tab = open_tab("/")
  tab.click("How to play")
  tab.press("p")
  expect text(tab, ".handbook li:first-child")
    .contains("Letting go makes the deal only if the turnips cancel out in every season.")
}

test "the rules of a week are there too, with the targets that its stars really take" {
  tab = open_tab("/")
  tab.click("How to play")
  targets = "{star_targets[0]}, {star_targets[1]} and {star_targets[2]}"
  for rule in ["stays owed", "Supper", "At 0:20", targets, "goes back to that morning"] {
    expect text(tab, ".handbook dd").contains(rule)
  }
}

test "the rules say how to go home early, and what becomes of the tip" {
  tab = open_tab("/")
  tab.click("How to play")
  for rule in ["“Go home early” in the pause", "counts like any other", "told that evening"] {
    expect text(tab, ".handbook").contains(rule)
  }

  expect text(tab, ".handbook").contains("It always comes true, and no trader knows until")
}
