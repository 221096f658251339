// Stacks the delivered turnips in a pyramid, whose base is centered on (0, 0).
import ./stage { Point }

const across = 38.0
const upward = 30.0

// The number of turnips along the bottom of the smallest pyramid that holds them all.
fn base(count: Int) -> Int {
  var width = 0
  while width * (width + 1) / 2 < count { width += 1 }
  width
}

// Gives a place for each turnip, from the ground up.
pub fn places(count: Size) -> List<Point> {
  width = base(count)
  var found = List<Point>()
  for row in 0..width {
    for column in 0..width - row {
      x = (F64(column) - F64(width - row - 1) / 2.0) * across
      if found.size < count { found.push(Point { x, y: F64(-row) * upward }) }
    }
  }

  found
}

// A great pile is drawn with smaller turnips, so that it stays in the picture.
pub fn scale(count: Size) -> F64 { min(1.5, 15.0 / F64(max(base(count), 1))) }

test "every turnip has a place of its own, inside the picture" (count: u8) {
  found = places(count)
  expect Set.of(found.map(point => point.svg())).size == count
  expect found.all(
    point => point.x.abs() * scale(count) < 290.0 and -point.y * scale(count) < 450.0
  )
}
