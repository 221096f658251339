import ./goods { Goods }

fn lesson_loop(session: Session) -> Loop {
  var links = Loop()
  for (seat, _) in lesson.steps(session.today) {
    links[seat] = session.pit.signal(seat) else panic("the lesson's hands are up")
  }

  links
}

test "the clock waits for the lesson's deal" (seed: u16) {
  var session = Session(:tuesday, seed)
  session.tick()
  expect session.now == 0
  expect session.close(lesson_loop(session)) is none
  expect session.pit.broker == Goods { coins: 20 + 21 - 12 + 3 }
  session.tick()
  expect session.now == 1 and session.seconds_left() == 90
}

test "at the bell the clock stops, every hand drops, and nothing trades" {
  var session = Session(:wednesday, 1), links = Loop()
  for _ in 0..999 { session.tick() }
  for seat in 0..deal.seat_count {
    if session.pit.signal(seat) is some(signal) { links[seat] = signal }
  }

  expect not links.is_empty() and not session.is_over()
  for _ in 0..1000 { session.tick() }
  expect session.now == 1000 and session.is_over()
  expect session.pit.traders.all(trader => trader.signal() is none)
  expect session.close(links) == :too_late
}

test "every bulletin reaches every trader once, before the next one and before the bell" {
  today = each(Day.wednesday, Day.thursday, Day.friday)
  var session = Session(today, each(0..5)), visits = List.filled(deal.seat_count, 0)
  while not session.is_over() {
    session.tick()
    if session.round?.listener(session.now) is some(seat) { visits[seat] += 1 }
  }

  expect visits == List.filled(deal.seat_count, today.bulletins)
}

test "a raised signal changes only as the newsboy arrives" {
  var session = Session(:friday, each(0..8)), revisions = 0
  while not session.is_over() {
    before = copy session.pit
    session.tick()
    for seat in 0..deal.seat_count {
      was = before.signal(seat) else continue
      signal = session.pit.signal(seat) else continue
      if signal != was {
        expect session.round?.reaches(seat) == session.now
        revisions += 1
      }
    }
  }

  expect revisions > 0
}
