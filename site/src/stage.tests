test "the seats go clockwise, and every figure has room inside the stage" (
  stage: Stage,
  seat: Seat,
) {
  (here, next) = (stage.seat(seat), stage.seat((seat + 1) % seat_count))
  expect here.x * next.y - here.y * next.x > 0.0
  expect (here.x - next.x).abs() >= 220.0 or (here.y - next.y).abs() >= 200.0
  expect here.x.abs() + 110.0 <= stage.width / 2.0 and here.y.abs() + 110.0 <= stage.height / 2.0
}
