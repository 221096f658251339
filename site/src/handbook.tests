import test_tabs { css, open_tab }
import ./helpers { text, wait_for_seller }
import ./week { star_targets }

with test_tabs

test "the numbers can be kept on the gloves for good" {
  tab = open_tab("/")
  tab.click("How to play")
  tab.click("Write the numbers on the gloves, even on loud days")
  tab.click("Got it")
  tab.reload()
  tab.click("Trade on Friday")
  seller = wait_for_seller(tab)
  expect tab.count(css("#seat-{seller} .hand text")) == 2
}

test "the rules say when letting go makes a deal, and P doesn't close them on the front page" {
  tab = open_tab("/")
  tab.click("How to play")
  tab.press("p")
  expect text(tab, ".handbook li:first-child")
    .contains("Letting go makes the deal only if the turnips cancel out in every season.")
}

test "the rules of a week are there too, with the targets that its stars really take" {
  tab = open_tab("/")
  tab.click("How to play")
  targets = "{star_targets[0]}, {star_targets[1]} and {star_targets[2]}"
  for rule in ["stays owed", "Supper", "At 0:20", targets, "goes back to that morning"] {
    expect text(tab, ".handbook dd").contains(rule)
  }
}

test "the rules say how to go home early, and what becomes of the tip" {
  tab = open_tab("/")
  tab.click("How to play")
  for rule in ["“Go home early” in the pause", "counts like any other", "told that evening"] {
    expect text(tab, ".handbook").contains(rule)
  }

  expect text(tab, ".handbook").contains("It always comes true, and no trader knows until")
}
