import test_tabs { BrowserTab, becomes_true, css, open_tab, wait }
import ./helpers { label, pick, roped, start, text }

with test_tabs

test "initials rope traders in, and Enter shakes on it, once" {
  tab = start("Tuesday")
  for key in ["i", "a", "d", "a", "a"] { tab.press(key) }
  expect roped(tab) == [0, 3, 8]
  tab.press("enter")
  tab.press("enter")
  expect text(tab, "#purse") == "32" and text(tab, "#verdict") == "Deal! You kept 12 coins."
}

test "Space ropes in the trader who has the focus, and Escape drops the rope" {
  tab = start("Monday")
  tab.press_in(css("#seat-8"), "space")
  expect tab.attribute(css("#seat-8"), "aria-checked") == "true"
  tab.press("escape")
  expect tab.attribute(css("#seat-8"), "aria-checked") == "false"
}

test "Enter on a button presses that button, and closes no deal" {
  tab = start("Monday")
  tab.press("i")
  tab.press_in("Drop the rope", "enter")
  expect roped(tab).is_empty() and text(tab, "#purse") == "20"
}

test "the keys leave the front page alone" {
  tab = open_tab("/")
  tab.press_in("Trade on Friday", "enter")
  expect text(tab, "h1") == "Friday"
}

test "each initial ropes in its own trader and no other, and lets them go, with Shift or without" {
  set_time_limit(3m)
  tab = start("Friday")
  held = each("", "shift+")
  for seat in 0..10 {
    expect becomes_true(100s, () => not label(tab, seat).contains("resting"))
    key = held + text(tab, "#seat-{seat} .name").first_bytes(1).lower_ascii()
    tab.press(key)
    expect roped(tab) == [seat]
    tab.press(key)
    expect roped(tab).is_empty()
  }
}

test "a key that's held down ropes its trader in just once" {
  tab = start("Monday")
  tab.key_down("i")
  tab.key_repeat("i")
  tab.key_up("i")
  expect roped(tab) == [8]
}

test "initials work with Shift held" {
  tab = start("Monday")
  for key in ["shift+i", "shift+c", "enter"] { tab.press(key) }
  expect text(tab, "#purse") == "27"
}

test "P ends a pause, in which nobody has rested" {
  tab = start("Monday")
  for key in ["i", "c", "enter", "p"] { tab.press(key) }
  wait(5s)
  expect tab.is_visible("Paused")
  tab.press("p")
  wait(900ms)
  expect not tab.is_visible("Paused")
  expect label(tab, 8) == "Ida is resting" and label(tab, 2) == "Cora is resting"
  wait(100ms)
  expect text(tab, "#clock") == "1:14"
}

test "Enter, Escape and P each lead back to the pit, though going home is offered" {
  tab = start("Monday")
  for key in ["i", "c", "enter"] { tab.press(key) }
  for (key, clock) in [("enter", "1:14"), ("escape", "1:13"), ("p", "1:12")] {
    tab.click("Pause")
    expect tab.is_visible("Go home early") and tab.is_focused("Back to the pit")
    tab.press(key)
    wait(1s)
    expect text(tab, "#clock") == clock and tab.count(css("dialog, .bell")) == 0
  }
}

type Pausing = key | button | hiding

test "P ends any pause, wherever the focus is, and leaves the loop and the keys as they were" {
  set_time_limit(3m)
  tab = start("Monday")
  tab.press("i")
  key = each("p", "shift+p")
  for how in Pausing.all {
    for focused in ["dialog .primary", "dialog button:not(.primary)", "dialog input"] {
      match how {
        :key => tab.press(key)
        :button => tab.click("Pause")
        :hiding => {
          tab.hide()
          tab.show()
        }
      }

      for other in ["i", "shift+c", "ctrl+p"] { tab.press_in(css(focused), other) }
      expect tab.is_visible("Paused")
      tab.press(key)
      expect not tab.is_visible("Paused") and roped(tab) == [8]
    }
  }

  for next in ["c", "enter"] { tab.press(next) }
  expect text(tab, "#purse") == "27"
}

test "a P that's held down begins or ends a pause just once" {
  tab = start("Monday")
  for is_paused in [true, false] {
    tab.key_down("p")
    tab.key_repeat("p")
    tab.key_up("p")
    expect tab.is_visible("Paused") == is_paused
  }
}

test "Enter shakes after a pause that the mouse began and ended" {
  tab = start("Monday")
  pick(tab, [8, 2])
  for button in ["Pause", "Back to the pit"] { tab.click(button) }
  tab.press("enter")
  expect text(tab, "#purse") == "27" and not tab.is_visible("Paused")
}

test "Enter shakes after a click on the sound button, and doesn't switch the sound back" {
  tab = start("Monday")
  pick(tab, [8, 2])
  tab.click("Turn the sound on")
  tab.press("enter")
  expect text(tab, "#purse") == "27" and tab.is_visible("Turn the sound off")
}

fn tab_to(tab: BrowserTab, target: Str) {
  for _ in 0..20 {
    tab.press("tab")
    if tab.is_focused(target) { return }
  }

  panic("Tab never got there")
}

test "Enter pauses for someone who has reached Pause by Tab, and then goes on without shaking" {
  tab = start("Monday")
  pick(tab, [8, 2])
  tab_to(tab, "Pause")
  for is_paused in [true, false, true] {
    tab.press("enter")
    expect tab.is_visible("Paused") == is_paused
    expect roped(tab) == [2, 8] and text(tab, "#purse") == "20"
  }
}

type Press = click | click_after_tab | slide_off

test "no button on the trading screen keeps Enter after the mouse has pressed it" {
  set_time_limit(3m)
  buttons = [".bar button:first-child", ".bar button:last-child", ".ticket button", ".handshake"]
  button = css(buttons[each(0..4)])
  tab = start("Monday")
  pick(tab, [8, 2])
  expect tab.count(css("button")) == buttons.size
  match Press.all[each(0..Press.all.size)] {
    :click => tab.click(button)
    :click_after_tab => {
      tab_to(tab, button)
      tab.click(button)
    }
    :slide_off => {
      tab.hover(button)
      tab.pointer_down()
      tab.point_at(css("#purse"), 2.0, 2.0)
      tab.pointer_up()
    }
  }

  if tab.is_visible("Paused") {
    tab.press(each("enter", "escape", "p"))
    expect text(tab, "#purse") == "20"
  }

  is_dropped = roped(tab).is_empty() and text(tab, "#purse") == "20"
  sound = tab.stored(:local, "is_muted")
  tab.press("enter")
  expect text(tab, "#purse") == if is_dropped { "20" } else { "27" }
  expect not tab.is_visible("Paused") and tab.stored(:local, "is_muted") == sound
}

test "the Enter that ends a pause never shakes, even if it's held, wherever the focus goes back to" {
  set_time_limit(3m)
  tab = start("Monday")
  pick(tab, [8, 2])
  tab_to(tab, each(css("#seat-8"), "Shake on it", "Drop the rope", "Pause"))
  if each(true, false) { tab.press("p") } else { tab.click("Pause") }
  tab.key_down("enter")
  tab.key_repeat("enter")
  tab.key_up("enter")
  expect text(tab, "#purse") == "20" and roped(tab) == [2, 8] and not tab.is_visible("Paused")
}
