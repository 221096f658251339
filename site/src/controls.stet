// Holds buttons that stand beside the pit, and settles whether Enter is theirs or the pit's.
pub view Controls(children: view(), ...div) {
  <div on.keydown={keep_enter(event)} on.mousedown={pass_focus(event)} ...>children()</div>
}

// Enter presses a button that Tab has reached, and so mustn't close the loop as well.
fn keep_enter(event: KeyEvent) {
  if event.key == "Enter" { event.stop_propagation() }
}

// A press of the mouse gives the focus to the pit and not to the button, so that Enter still
// shakes.
fn pass_focus(event: PointerEvent) {
  event.prevent_default()
  Window.focus("pit")
}
