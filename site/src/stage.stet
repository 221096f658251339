// Where things stand in the drawing of the pit. Its middle is at (0, 0).
import ./deal { Seat, seat_count }

pub data Point { x: F64, y: F64 }

pub fn Point.scaled(self, factor: F64) -> Point { Point { x: @x * factor, y: @y * factor } }

pub fn Point.toward(self, other: Point, share: F64) -> Point {
  Point { x: @x + (other.x - @x) * share, y: @y + (other.y - @y) * share }
}

pub fn Point.distance(self, other: Point) -> F64 { (@x - other.x).hypot(@y - other.y) }

pub fn Point.svg(self) -> Text { "{@x.to_fixed(0)} {@y.to_fixed(0)}" }

// The pit is wide on a desk, and tall on a phone. Each has just room for the outermost lassos.
// The clearing is a box in the middle that no trader or lasso comes into.
pub table Stage | width: F64 | height: F64 | clearing_width: F64 | clearing_height: F64 {
  wide          | 1160.0     | 856.0       | 340.0               | 340.0
  tall          | 740.0      | 1096.0      | 230.0               | 380.0
}

pub fn Stage.view_box(self) -> Text { "{-@width / 2.0} {-@height / 2.0} {@width} {@height}" }

// The first three seats, clockwise from the top. The other seven mirror them.
table quarter(stage: Stage) -> List<Point> {
  :wide => [Point { x: 125.0, y: -305.0 }, Point { x: 365.0, y: -215.0 }, Point { x: 455.0, y: 0.0 }]
  :tall => [Point { x: 120.0, y: -425.0 }, Point { x: 245.0, y: -215.0 }, Point { x: 245.0, y: 0.0 }]
}

pub fn Stage.seat(self, seat: Seat) -> Point {
  at = seat % 5
  point = quarter(self)[min(at, 4 - at)]
  on_right = Point { ..point, y: if at > 2 { -point.y } else { point.y } }
  if seat < 5 { on_right } else { on_right.scaled(-1.0) }
}

// A place such as 2.5 is halfway from one seat to the next, and the count goes on round the pit.
pub fn Stage.between_seats(self, place: F64) -> Point {
  passed = place.floor().to_int() else panic("a place is a small number")
  (from, to) = (passed.floor_mod(seat_count), (passed + 1).floor_mod(seat_count))
  @seat(from).toward(@seat(to), place - place.floor())
}

// The point that's at these shares of the drawing's width and height.
pub fn Stage.point_at(self, across: F64, down: F64) -> Point {
  Point { x: (across - 0.5) * @width, y: (down - 0.5) * @height }
}

// The box that a tap on a trader can land in, measured from their seat.
pub data Reach { x: F64, y: F64, width: F64, height: F64 }
pub const reach = Reach { x: -108.0, y: -92.0, width: 216.0, height: 200.0 }

pub fn Stage.is_in_reach(self, seat: Seat, point: Point) -> Bool {
  at = @seat(seat)
  0.0 <= point.x - at.x - reach.x <= reach.width and 0.0 <= point.y - at.y - reach.y <= reach.height
}

// A rope catches a smaller area than a tap does, so that it can pass between neighbors.
const catch_radius = 82.0

pub fn Stage.seat_near(self, point: Point) -> Seat? {
  for seat in 0..seat_count {
    if @seat(seat).distance(point) < catch_radius { return seat }
  }

  none
}

// This takes in the corners of a trader's reach, where a press may have come down.
const beside_radius = 160.0

pub fn Stage.is_beside(self, seat: Seat, point: Point) -> Bool {
  @seat(seat).distance(point) < beside_radius
}

// The outline of a step, as a share of the way out to the traders.
pub fn Stage.outline(self, share: F64) -> Text {
  List.filled_by(seat_count, seat => @seat(seat).scaled(share).svg()).join(" ")
}
