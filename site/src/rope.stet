// The rope that's drawn through the traders in a loop.
import ./deal { Seat }
import ./stage { Point, Stage }

pub view Rope(stage: Stage, seats: [Seat], loose_end: Point? = none) {
  live path = route(seats.map(seat => stage.seat(seat)), loose_end)

  <g class="rope" aria-hidden="true"><Strand path={@path}/></g>
}

// The turn of rope round one trader, who is at (0, 0).
pub view Lasso(is_broken: Bool = false) {
  <g class="lasso" class.broken={is_broken}>
    <path class="spotlight" d={coil}/>
    <Strand path={coil}/>
  </g>
}

const coil = "M-118 8 a118 108 0 1 0 236 0 a118 108 0 1 0 -236 0"

view Strand(path: Str) {
  <path class="edge" d={path}/>
  <path class="hemp" d={path}/>
  <path class="twist" d={path}/>
}

// Goes through each point in turn, and then to the loose end or else back to the first.
pub fn route(points: [Point], loose_end: Point?) -> Text {
  first = points.first() else return ""
  var path = "M{first.svg()}"
  for i in 1..points.size { path.add(length(points[i - 1], points[i])) }
  if loose_end is some(end) {
    path.add(" L{end.svg()}")
  } else if points.size > 1 {
    path.add(length(points[points.size - 1], first))
  }

  path
}

// A length of rope sags into the pit, clear of the traders between its ends. It also bows to its
// own left, so that two lengths between the same pair make a loop and not a line.
fn length(from: Point, to: Point) -> Text {
  middle = from.toward(to, 0.5).scaled(0.45)
  bend = Point { x: middle.x + (to.y - from.y) * 0.2, y: middle.y - (to.x - from.x) * 0.2 }
  " Q{bend.svg()} {to.svg()}"
}
