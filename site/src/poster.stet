// A picture of the pit in the middle of a deal, for the front page.
import ./cast
import ./deal { Seat, seat_count }
import ./figure { Figure }
import ./floor { Floor }
import ./rope { Lasso, Rope }
import ./signal { Lot, Signal }
import ./stage { Stage }

const roped: List<Seat> = [8, 0, 3]

table pose(seat: Seat) -> Signal? {
  0    => Signal.swap(Lot { count: 3, season: :spring }, Lot { count: 4, season: :autumn })
  1    => Signal.buy(Lot { count: 7, season: :winter }, 5)
  3    => Signal.buy(Lot { count: 3, season: :spring }, 7)
  5    => Signal.sell(Lot { count: 2, season: :winter }, 4)
  6    => Signal.buy(Lot { count: 1, season: :autumn }, 6)
  8    => Signal.sell(Lot { count: 4, season: :autumn }, 3)
  else => none
}

pub view Poster(stage: Stage) {
  <svg
    class="poster"
    viewBox={stage.view_box()}
    role="img"
    aria-label="Ten traders round a pit, signaling with their fingers"
  >
    <Floor stage={stage}/>
    <Rope stage={stage} seats={roped}/>
    for seat in 0..seat_count {
      <g transform="translate({stage.seat(seat).svg()})">
        if roped.has(seat) { <Lasso/> }
        <Figure regular={cast.at(seat)} signal={pose(seat)}/>
      </g>
    }
  </svg>
}
