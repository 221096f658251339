// Turns presses and drags into changes to the loop.
import ./deal { Seat }
import ./game
import ./goods { Season }
import ./market
import ./screen
import ./session { Session, moves_made }
import ./stage { Point }

// A press is a tap until the pointer has gone this many pixels from where it came down.
const tap_wobble = 15.0

type Drag {
  pointer: Int,
  // Where it came down, in the window's pixels.
  pressed_at: Point,
  // Where it is in the drawing, once it's more than a tap.
  at: Point? = none,
  // The traders that the pointer has been over.
  visited: Set<Seat> = Set(),
  // A press on someone who was already in the loop lets them go, unless it turns into a drag.
  to_let_go: Seat? = none,
  // Who was in the loop when the pointer last moved.
  roped: List<Seat> = [],
}

var drag: Drag? = none
var was_pit_pressed_last = false

// The rope trails after the pointer, until that's back at the trader whom the loop began with.
pub live loose_end = if is_back_at_start() { none } else { @drag?.at }

fn is_back_at_start() -> Bool {
  held = @drag else return false
  first = game.links.keys().first() else return false
  at = held.at else return false
  held.visited.size >= 2
    and game.links.size >= 2
    and held.visited.has(first)
    and screen.shape.is_in_reach(first, at)
}

pub fn press(event: PointerEvent, seat: Seat?) {
  claim moves_made() <= 1

  if event.button != 0 { return }
  @was_pit_pressed_last = true
  @drag = Drag {
    pointer: event.id,
    pressed_at: in_window(event),
    to_let_go: if seat is some(it) and game.links.has(it) { it } else { none },
  }

  pass_over(seat)
}

fn in_window(event: PointerEvent) -> Point { Point { x: event.client_x, y: event.client_y } }

pub fn press_handshake() { @was_pit_pressed_last = false }

// A finger's click goes to whatever is under it as it lifts, even a button that has only just
// appeared. A click from a key or a screen reader has no count.
pub fn began_in_pit(click: PointerEvent) -> Bool { click.click_count > 0 and @was_pit_pressed_last }

pub fn move(event: PointerEvent) {
  claim moves_made() <= 1

  if @drag?.pointer != event.id or event.width <= 0.0 { return }
  if @drag is some(held) and held.is_still_a_tap(event) { return }
  at = screen.shape.point_at(event.x / event.width, event.y / event.height)
  if edit @drag is some(held) { held.at = at }
  pass_over(screen.shape.seat_near(at))
}

fn Drag.is_still_a_tap(self, event: PointerEvent) -> Bool {
  @at is none and @pressed_at.distance(in_window(event)) <= tap_wobble
}

fn pass_over(seat: Seat?) {
  if seat is some(it) { game.rope_in(it) }
  if edit @drag is some(held) {
    held.roped = game.links.keys()
    if seat is some(it) { held.visited.add(it) }
  }
}

pub fn release(event: PointerEvent) {
  claim moves_made() <= 1

  // Letting go never changes what's in the barrow, since any deal that it makes cancels out.
  claim before Session.close(session) {
    not market.can_close(session.pit, session.links)
      or every season: Season { deal.taken(session.links, :turnips(season)) == 0 }
  }

  held = copy @drag else return
  if held.pointer != event.id { return }
  if is_back_at_start() {
    game.finish_drag()
  } else if held.to_let_go is some(seat) and held.visited.size == 1 and held.is_near(seat) {
    game.let_go(seat)
  }

  cancel()
}

// A finger wobbles, and may have come down on the very edge of a trader.
fn Drag.is_near(self, seat: Seat) -> Bool {
  at = @at else return true
  at.distance(screen.shape.seat(seat)) < 160.0
}

// An interrupted drag leaves the loop as it is, and closes nothing.
pub fn cancel() { @drag = none }

// The pit may never hear of a release that comes during a pause, or after the bell.
task end_with_trading {
  run while game.phase != :trading

  cancel()
}

// A key or a button may take traders out of the loop while the pointer is down. If the drag went
// on, the least wobble would rope them in again.
task end_with_loop {
  run while @drag is some(held) and held.roped.any(seat => not game.links.has(seat))

  cancel()
}
