import test_tabs { becomes_true, css, open_tab }
import ./helpers { label, pick, roped, start, tab_to, text }

with test_tabs

test "initials rope traders in, and Enter shakes on it, once" {
  tab = start("Tuesday")
  for key in ["i", "a", "d", "a", "a"] { tab.press(key) }
  expect roped(tab) == [0, 3, 8]
  tab.press("enter")
  tab.press("enter")
  expect text(tab, "#purse") == "32" and text(tab, "#verdict") == "Deal! You kept 12 coins."
}

test "Space ropes in the trader who has the focus, and Escape drops the rope" {
  tab = start("Monday")
  tab.press_in(css("#seat-8"), "space")
  expect tab.attribute(css("#seat-8"), "aria-checked") == "true"
  tab.press("escape")
  expect tab.attribute(css("#seat-8"), "aria-checked") == "false"
}

test "Enter on a button presses that button, and closes no deal" {
  tab = start("Monday")
  tab.press("i")
  tab.press_in("Drop the rope", "enter")
  expect roped(tab).is_empty() and text(tab, "#purse") == "20"
}

test "the keys leave the front page alone" {
  tab = open_tab("/")
  tab.press_in("Trade on Friday", "enter")
  expect text(tab, "h1") == "Friday"
}

test "each initial ropes in its own trader and no other, and lets them go, with Shift or without" {
  set_time_limit(3m)
  tab = start("Friday")
  held = each("", "shift+")
  for seat in 0..10 {
    expect becomes_true(100s, () => not label(tab, seat).contains("resting"))
    key = held + text(tab, "#seat-{seat} .name").first_bytes(1).lower_ascii()
    tab.press(key)
    expect roped(tab) == [seat]
    tab.press(key)
    expect roped(tab).is_empty()
  }
}

test "a key that's held down ropes its trader in just once" {
  tab = start("Monday")
  tab.key_down("i")
  tab.key_repeat("i")
  tab.key_up("i")
  expect roped(tab) == [8]
}

test "initials work with Shift held" {
  tab = start("Monday")
  for key in ["shift+i", "shift+c", "enter"] { tab.press(key) }
  expect text(tab, "#purse") == "27"
}

test "Enter shakes after a click on the sound button, and doesn't switch the sound back" {
  tab = start("Monday")
  pick(tab, [8, 2])
  tab.click("Turn the sound on")
  tab.press("enter")
  expect text(tab, "#purse") == "27" and tab.is_visible("Turn the sound off")
}

type Press = click | click_after_tab | slide_off

test "no button on the trading screen keeps Enter after the mouse has pressed it" {
  set_time_limit(3m)
  buttons = [".bar button:first-child", ".bar button:last-child", ".ticket button", ".handshake"]
  button = css(buttons[each(0..4)])
  tab = start("Monday")
  pick(tab, [8, 2])
  expect tab.count(css("button")) == buttons.size
  match Press.all[each(0..Press.all.size)] {
    :click => tab.click(button)
    :click_after_tab => {
      tab_to(tab, button)
      tab.click(button)
    }
    :slide_off => {
      tab.hover(button)
      tab.pointer_down()
      tab.point_at(css("#purse"), 2.0, 2.0)
      tab.pointer_up()
    }
  }

  if tab.is_visible("Paused") {
    tab.press(each("enter", "escape", "p"))
    expect text(tab, "#purse") == "20"
  }

  is_dropped = roped(tab).is_empty() and text(tab, "#purse") == "20"
  sound = tab.stored(:local, "is_muted")
  tab.press("enter")
  expect text(tab, "#purse") == if is_dropped { "20" } else { "27" }
  expect not tab.is_visible("Paused") and tab.stored(:local, "is_muted") == sound
}
