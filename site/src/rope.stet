// The rope that's drawn through the traders in a loop.
import ./deal { Seat }
import ./stage { Point, Stage }

pub view Rope(stage: Stage, seats: [Seat]) {
  live path = route(seats.map(seat => stage.seat(seat)))

  <g class="rope" aria-hidden="true"><Strand path={@path}/></g>
}

// The turn of rope round one trader, who is at (0, 0).
pub view Lasso(is_broken: Bool = false) {
  <g class="lasso" class.broken={is_broken}>
    <path class="spotlight" d={coil}/>
    <Strand path={coil}/>
  </g>
}

const coil = "M-118 8 a118 108 0 1 0 236 0 a118 108 0 1 0 -236 0"

view Strand(path: Str) {
  <path class="edge" d={path}/>
  <path class="hemp" d={path}/>
  <path class="twist" d={path}/>
}

// Goes through each point in turn, and back to the first.
fn route(points: [Point]) -> Text {
  if points.size < 2 { return "" }
  var path = "M{points[0].svg()}"
  for i, from in points {
    to = points[(i + 1) % points.size]
    path.add(" Q{bend(from, to).svg()} {to.svg()}")
  }

  path
}

// A length of rope sags into the pit, clear of the traders between its ends. It also bows to its
// own left, so that two lengths between the same pair make a loop and not a line.
fn bend(from: Point, to: Point) -> Point {
  middle = from.toward(to, 0.5).scaled(0.45)
  Point { x: middle.x + (to.y - from.y) * 0.13, y: middle.y - (to.x - from.x) * 0.13 }
}
