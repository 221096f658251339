// The pit while it's trading.
import ./cast
import ./deal { Seat, seat_count }
import ./figure { Figure }
import ./floor { Floor }
import ./game
import ./screen

pub view Pit() {
  <div class="pit" style.--shape={screen.shape.width / screen.shape.height}>
    <svg viewBox={screen.shape.view_box()} role="group" aria-label="The pit">
      <Floor stage={screen.shape}/>
      for seat in 0..seat_count { <Place seat={seat}/> }
    </svg>
  </div>
}

view Place(seat: Seat) {
  live trader = game.current.pit.traders[seat]
  live signal = @trader.signal()

  <g
    class="place"
    id="seat-{seat}"
    transform="translate({screen.shape.seat(seat).svg()})"
    role="img"
    aria-label="{cast.name(seat)} {@signal?.words() else "is resting"}"
  >
    <Figure
      regular={cast.at(seat)}
      signal={@signal}
      patience={@trader.call?.patience(game.current.now) else 0.0}
      shows_numbers={game.current.today.is_quiet()}
    />
  </g>
}
