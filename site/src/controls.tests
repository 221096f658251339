import test_tabs { css }
import ./helpers { pick, roped, start, tab_to, text }

with test_tabs

test "Enter on a button presses that button, and closes no deal" {
  tab = start("Monday")
  tab.press("i")
  tab.press_in("Drop the rope", "enter")
  expect roped(tab).is_empty() and text(tab, "#purse") == "20"
}

test "Enter shakes after a click on the sound button, and doesn't switch the sound back" {
  tab = start("Monday")
  pick(tab, [8, 2])
  tab.click("Turn the sound on")
  tab.press("enter")
  expect text(tab, "#purse") == "27" and tab.is_visible("Turn the sound off")
}

type Press = click | click_after_tab | slide_off

test "no button on the trading screen keeps Enter after the mouse has pressed it" {
  set_time_limit(3m)
  buttons = [".bar button:first-child", ".bar button:last-child", ".ticket button", ".handshake"]
  button = css(buttons[each(0..4)])
  tab = start("Monday")
  pick(tab, [8, 2])
  expect tab.count(css("button")) == buttons.size
  match Press.all[each(0..Press.all.size)] {
    :click => tab.click(button)
    :click_after_tab => {
      tab_to(tab, button)
      tab.click(button)
    }
    :slide_off => {
      tab.hover(button)
      tab.pointer_down()
      tab.point_at(css("#purse"), 2.0, 2.0)
      tab.pointer_up()
    }
  }

  if tab.is_visible("Paused") {
    tab.press(each("enter", "escape", "p"))
    expect text(tab, "#purse") == "20"
  }

  is_dropped = roped(tab).is_empty() and text(tab, "#purse") == "20"
  sound = tab.stored(:local, "is_muted")
  tab.press("enter")
  expect text(tab, "#purse") == if is_dropped { "20" } else { "27" }
  expect not tab.is_visible("Paused") and tab.stored(:local, "is_muted") == sound
}
