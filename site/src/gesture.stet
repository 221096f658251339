// Turns the pointer's events into moves on the loop. A press in the pit is a tap until it has moved
// too far to be one, and a drag from then on. Only a drag, or "Shake on it", can close the loop.
import ./deal { Seat }
import ./game
import ./goods { Season }
import ./market
import ./screen
import ./session { Session, moves_made }
import ./stage { Point }

// This is in the window's pixels, since a finger wobbles as far in a small pit as in a large one.
const tap_wobble_pixels = 15.0

// A tap knows where it came down in the window, and a drag where it has got to in the drawing.
type Motion = tap(down_at: Point) | drag(at: Point)

type Gesture {
  pointer: Int,
  motion: Motion,
  // The traders that the pointer has been over.
  visited: Set<Seat> = Set(),
  // The trader that it came down on, if they were in the loop already.
  to_let_go: Seat? = none,
  // Who was in the loop when the pointer last moved.
  roped: List<Seat> = [],
}

type Surface = pit | handshake

var held: Gesture? = none

// This outlasts the gesture, since a click comes after the release.
var last_pressed: Surface? = none

// The rope trails after a drag, until that's back at the trader whom the loop began with.
pub live loose_end: Point? = if @held?.motion is some(:drag(at)) and not is_back_at_start() {
  at
} else {
  none
}

pub fn press(event: PointerEvent, seat: Seat?) {
  claim moves_made() <= 1

  if event.button != 0 { return }
  @last_pressed = :pit
  @held = Gesture {
    pointer: event.id,
    motion: :tap(in_window(event)),
    to_let_go: if seat is some(it) and game.links.has(it) { it } else { none },
  }

  pass_over(seat)
}

pub fn move(event: PointerEvent) {
  claim moves_made() <= 1

  if @held?.pointer != event.id or event.width <= 0.0 { return }
  if @held is some(gesture) and gesture.is_still_a_tap(event) { return }
  at = screen.shape.point_at(event.x / event.width, event.y / event.height)
  if edit @held is some(gesture) { gesture.motion = :drag(at) }
  pass_over(screen.shape.seat_near(at))
}

pub fn release(event: PointerEvent) {
  claim moves_made() <= 1

  // Letting go never changes what's in the barrow, since any deal that it makes cancels out.
  claim before Session.close(session) {
    not market.can_close(session.pit, session.links)
      or every season: Season { deal.taken(session.links, :turnips(season)) == 0 }
  }

  gesture = copy @held else return
  if gesture.pointer != event.id { return }
  if is_back_at_start() {
    game.finish_drag()
  } else if gesture.to_let_go is some(seat) and gesture.has_stayed_with(seat) {
    game.let_go(seat)
  }

  cancel()
}

// An interrupted gesture leaves the loop as it is, and closes nothing.
pub fn cancel() { @held = none }

pub fn press_handshake() { @last_pressed = :handshake }

// A finger's click goes to whatever is under it as it lifts, even a button that has only just
// appeared. So a click whose press began in the pit is ignored. One from a key or a screen reader
// had no press, and has no count.
pub fn click_handshake(click: PointerEvent) {
  claim moves_made() <= 1

  if click.click_count > 0 and @last_pressed == :pit { return }
  game.shake()
}

fn pass_over(seat: Seat?) {
  if seat is some(it) { game.rope_in(it) }
  if edit @held is some(gesture) {
    gesture.roped = game.links.keys()
    if seat is some(it) { gesture.visited.add(it) }
  }
}

fn in_window(event: PointerEvent) -> Point { Point { x: event.client_x, y: event.client_y } }

fn Gesture.is_still_a_tap(self, event: PointerEvent) -> Bool {
  @motion is :tap(down_at) and down_at.distance(in_window(event)) <= tap_wobble_pixels
}

// A short drag lets a trader go as a tap does, if it meets nobody else and ends beside them.
fn Gesture.has_stayed_with(self, seat: Seat) -> Bool {
  match @motion {
    :tap(_) => true
    :drag(at) => @visited.size == 1 and screen.shape.is_beside(seat, at)
  }
}

fn is_back_at_start() -> Bool {
  gesture = @held else return false
  :drag(at) = gesture.motion else return false
  first = game.links.keys().first() else return false
  gesture.visited.size >= 2
    and game.links.size >= 2
    and gesture.visited.has(first)
    and screen.shape.is_in_reach(first, at)
}

// The pit may never hear of a release that comes during a pause, or after the bell.
task end_with_trading {
  run while game.phase != :trading

  cancel()
}

// A key or a button may take traders out of the loop while the pointer is down. If the gesture went
// on, the least wobble would rope them in again.
task end_with_loop {
  run while @held is some(gesture) and gesture.roped.any(seat => not game.links.has(seat))

  cancel()
}
