import test_tabs { becomes_true, css, open_tab }
import ./helpers { label, roped, start, text }

with test_tabs

test "initials rope traders in, and Enter shakes on it, once" {
  tab = start("Tuesday")
  for key in ["i", "a", "d", "a", "a"] { tab.press(key) }
  expect roped(tab) == [0, 3, 8]
  tab.press("enter")
  tab.press("enter")
  expect text(tab, "#purse") == "32" and text(tab, "#verdict") == "Deal! You kept 12 coins."
}

test "Space ropes in the trader who has the focus, and Escape drops the rope" {
  tab = start("Monday")
  tab.press_in(css("#seat-8"), "space")
  expect tab.attribute(css("#seat-8"), "aria-checked") == "true"
  tab.press("escape")
  expect tab.attribute(css("#seat-8"), "aria-checked") == "false"
}

test "the keys leave the front page alone" {
  tab = open_tab("/")
  tab.press_in("Trade on Friday", "enter")
  expect text(tab, "h1") == "Friday"
}

test "each initial ropes in its own trader and no other, and lets them go, with Shift or without" {
  set_time_limit(3m)
  tab = start("Friday")
  held = each("", "shift+")
  for seat in 0..10 {
    expect becomes_true(100s, () => not label(tab, seat).contains("resting"))
    key = held + text(tab, "#seat-{seat} .name").first_bytes(1).lower_ascii()
    tab.press(key)
    expect roped(tab) == [seat]
    tab.press(key)
    expect roped(tab).is_empty()
  }
}

test "a key that's held down ropes its trader in just once" {
  tab = start("Monday")
  tab.key_down("i")
  tab.key_repeat("i")
  tab.key_up("i")
  expect roped(tab) == [8]
}

test "initials work with Shift held" {
  tab = start("Monday")
  for key in ["shift+i", "shift+c", "enter"] { tab.press(key) }
  expect text(tab, "#purse") == "27"
}
