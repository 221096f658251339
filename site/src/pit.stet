// The pit while it's trading.
import ./bulletin { Heard, Newsboy, Saw }
import ./cast
import ./deal { Seat, seat_count }
import ./figure { Figure }
import ./floor { Floor }
import ./game
import ./gesture
import ./guide { Tracing }
import ./handshake { Handshake }
import ./memory
import ./payoff { Payoff }
import ./rope { Lasso, Rope }
import ./screen
import ./stage { reach }

pub view Pit() {
  <div class="pit" id="pit" tabindex="-1" style.--shape={screen.shape.width / screen.shape.height}>
    <svg
      viewBox={screen.shape.view_box()}
      role="group"
      aria-label="The pit"
      on.pointerdown={gesture.press(event, none)}
      on.pointermove={gesture.move(event)}
      on.pointerup={gesture.release(event)}
      on.pointercancel={gesture.cancel()}
    >
      <Floor stage={screen.shape}/>
      if game.current.is_in_lesson() { <Tracing/> }
      <Rope stage={screen.shape} seats={game.links.keys()} loose_end={gesture.loose_end}/>
      for seat in 0..seat_count { <Place seat={seat}/> }
      if game.current.spreading() is some(round) { <Newsboy round={round}/> }
      if game.current.recent_deal() is some(links) {
        <Payoff key={game.current.deals.size} links={links}/>
      }
    </svg>
    if not game.links.is_empty() { <Handshake/> }
  </div>
}

view Place(seat: Seat) {
  live trader = game.current.pit.traders[seat]
  live signal = @trader.signal()
  live recent = game.current.recent_deal()

  <g
    class="place"
    id="seat-{seat}"
    transform="translate({screen.shape.seat(seat).svg()})"
    role="checkbox"
    aria-checked={game.links.has(seat)}
    tabindex="0"
    on.pointerdown={
      event.stop_propagation()
      gesture.press(event, seat)
    }
    // With this, the pointer is followed outside the pit too.
    on.pointermove={}
    // A screen reader may click without a pointer.
    on.click={if event.click_count == 0 { game.toggle(seat) }}
    on.keydown.space.prevent={if not event.repeat { game.toggle(seat) }}
    aria-label="{cast.name(seat)} {@signal?.words() else "is resting"}"
  >
    <rect class="reach" x={reach.x} y={reach.y} width={reach.width} height={reach.height} rx="24"/>
    if game.links.has(seat) { <Lasso is_broken={game.is_stale(seat)}/> }
    <Figure
      regular={cast.at(seat)}
      signal={@signal}
      patience={@trader.call?.patience(game.current.now) else 0.0}
      shows_numbers={game.current.today.is_quiet() or memory.always_shows_numbers}
      is_pleased={@recent?.has(seat) else false}
    />
    if game.current.spreading() is some(round) and round.reaches(seat) <= game.current.now {
      <Heard round={round}/>
    }
    if @recent is some(links) and deal.is_witness(links, seat) and not links.has(seat) { <Saw/> }
  </g>
}
