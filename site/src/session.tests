import ./early
import ./goods { Goods }
import ./helpers { autumn, spring }
import ./opinion { Opinion }
import ./trader { Call, Trader, Wish }
import ./words

fn close_lesson(edit session: Session) {
  for (seat, _) in lesson.steps(session.today) { expect session.rope_in(seat) }
  expect session.close() is none
}

test "the clock waits for the lesson's deal" (seed: u16) {
  var session = Session(:tuesday, seed)
  session.tick()
  expect session.now == 0
  close_lesson(edit session)
  expect session.pit.broker == Goods { coins: 20 + 21 - 12 + 3 }
  session.tick()
  expect session.now == 1 and session.seconds_left() == 90
}

test "at the bell the clock stops, every hand drops, and nothing trades" {
  var session = Session(:wednesday, 1)
  for _ in 0..999 { session.tick() }
  for seat in 0..deal.seat_count { _ = session.rope_in(seat) }
  expect not session.links.is_empty() and not session.is_over()
  for _ in 0..1000 { session.tick() }
  expect session.now == 1000 and session.is_over()
  expect session.pit.traders.all(trader => trader.signal() is none)
  expect session.close() == :too_late
}

test "going home early ends the day at any tick, and a loop that's drawn trades nothing" (
  today: Day,
  seed: u16,
  share: u8,
) {
  var session = Session(today, seed)
  if session.is_in_lesson() { close_lesson(edit session) }
  for _ in 0..(today.ticks() - 1) * share / 255 { session.tick() }
  _ = close_any_deal(edit session)
  for seat in 0..deal.seat_count { _ = session.rope_in(seat) }
  before = copy session
  early.end_day(edit session)
  session.tick()
  expect session.close() == :too_late
  expect session.seconds_left() == 0 and session.ended_early_at == before.seconds_left()
  expect session.pit.traders.all(trader => trader.signal() is none)
  expect session.pit.broker == before.pit.broker and session.deals == before.deals
  expect session.spreading() is none
  expect session.round?.began_at == [375, 450, 750, 732, 1000][Int(today)]
}

test "after going home in Friday's first round, all ten have heard all five bulletins, the tip first" {
  var session = Session(:friday, each(0..5), foretold: :navy)
  var full_day = copy session, stories = List<News>()
  while not full_day.is_over() {
    full_day.tick()
    if full_day.round is some(round) and round.began_at == full_day.now { stories.push(round.news) }
  }

  var opinions = session.pit.traders.map(trader => trader.opinion)
  for news in stories { opinions = opinions.map(opinion => opinion.after_news(news)) }
  for _ in 0..250 { session.tick() }
  early.end_day(edit session)
  expect stories.size == 5 and stories[0] == :navy and session.round?.news == stories[4]
  expect session.pit.traders.map(trader => trader.opinion) == opinions
}

test "the time of leaving is the one that the clock showed, even on the first and last ticks" {
  (ticks, seconds) = each((0, 100), (9, 100), (10, 99), (999, 1))
  var session = Session(:wednesday, 1)
  for _ in 0..ticks { session.tick() }
  early.end_day(edit session)
  expect session.ended_early_at == seconds
}

test "every bulletin reaches every trader once, before the next one and before the bell" {
  today = each(Day.wednesday, Day.thursday, Day.friday)
  var session = Session(today, each(0..5)), visits = List.filled(deal.seat_count, 0)
  while not session.is_over() {
    session.tick()
    if session.round?.listener(session.now) is some(seat) { visits[seat] += 1 }
  }

  expect visits == List.filled(deal.seat_count, today.bulletins)
}

test "a raised signal changes only as the newsboy arrives" {
  var session = Session(:friday, each(0..8)), revisions = 0
  while not session.is_over() {
    before = copy session.pit
    session.tick()
    for seat in 0..deal.seat_count {
      was = before.signal(seat) else continue
      signal = session.pit.signal(seat) else continue
      if signal != was {
        expect session.round?.reaches(seat) == session.now
        revisions += 1
      }
    }
  }

  expect revisions > 0
}

// Plays Friday with everyone roped in, until the newsboy changes a price. Returns whose it was.
fn break_a_loop(edit session: Session) -> Seat {
  while not session.is_over() {
    session.drop_rope()
    for seat in 0..deal.seat_count { _ = session.rope_in(seat) }
    session.tick()
    for seat, signal in session.links {
      if session.pit.signal(seat) is some(latest) and latest != signal { return seat }
    }
  }

  panic("nobody changed their price")
}

test "a changed price isn't taken up until its trader is let go and roped in again" {
  var session = Session(:friday, each(0..4))
  seat = break_a_loop(edit session)
  expect not session.rope_in(seat) and session.links.get(seat) != session.pit.signal(seat)
  session.let_go(seat)
  expect session.rope_in(seat) and session.links.get(seat) == session.pit.signal(seat)
}

test "a broken loop is dropped whole, so a second try closes nothing" {
  var session = Session(:friday, each(0..4))
  _ = break_a_loop(edit session)
  before = copy session.pit
  expect session.links.size >= 2
  expect session.close() is some(:changed(_))
  expect session.close() == :nobody
  expect session.pit == before
}

// Deals with the first trader who can be dealt with alone. Returns false if there's nobody.
fn close_any_deal(edit session: Session) -> Bool {
  for seat in 0..deal.seat_count {
    session.drop_rope()
    if session.rope_in(seat) and session.close() is none { return true }
  }

  false
}

test "deals that are made during his rounds don't keep the news from anyone" {
  today = each(Day.monday, Day.tuesday, Day.wednesday, Day.thursday, Day.friday)
  var session = Session(today, each(0..4)), visits = List.filled(deal.seat_count, 0)
  if session.is_in_lesson() { close_lesson(edit session) }
  var deals = 0
  while not session.is_over() {
    if session.spreading() is not none and close_any_deal(edit session) { deals += 1 }
    before = copy session.pit.traders
    session.tick()
    round = session.round else continue
    seat = round.listener(session.now) else continue
    (season, shift) = (round.news.season, round.news.shift)
    expect session.pit.traders[seat].opinion.worth(season)
      == (before[seat].opinion.worth(season) + shift).clamp(1, 9)
    visits[seat] += 1
  }

  expect deals > 0
  expect visits == List.filled(deal.seat_count, today.bulletins)
}

test "a swapper who backs out lowers their hands before they wish for anything else" {
  var back_outs = 0
  for seed in 0..12 {
    var session = Session(:friday, seed)
    while not session.is_over() {
      before = copy session.pit
      session.tick()
      round = session.round else continue
      seat = round.listener(session.now) else continue
      some(:swap(gives, _)) = before.signal(seat) else continue
      if gives.season == round.news.season and round.news.shift > 0 {
        expect session.pit.signal(seat) is none
        back_outs += 1
      }
    }
  }

  expect back_outs >= 3
}

test "nobody needs a rest at the opening" (today: Day, seed: u16) {
  expect Session(today, seed).pit.traders.all(trader => trader.rest == 0)
}

test "Ida and Cora rest for a second after Monday's lesson, whatever the crowd" (seed: u16) {
  var session = Session(:monday, seed)
  close_lesson(edit session)
  for _ in 0..10 {
    session.tick()
    expect session.pit.signal(8) is none and session.pit.signal(2) is none
  }
}

// Closes a loop between two traders whose wishes cancel out, if there are any.
fn close_any_pair(edit session: Session) {
  for first in 0..deal.seat_count {
    for second in 0..first {
      session.drop_rope()
      is_pair = session.rope_in(first) and session.rope_in(second)
      if is_pair and not session.needs_handshake() and session.close() is none { return }
    }
  }
}

// This watches only the hands, as a player would.
test "over whole days, hands stay down for over a second, and some for no longer than they must" {
  set_time_limit(120s)
  today = Day.all[each(0..Day.all.size)]
  var rests = List<Int>()
  for seed in 0..8 {
    var session = Session(today, seed), down_since = Map<Int, Int>()
    if session.is_in_lesson() { close_lesson(edit session) }
    while not session.is_over() {
      (before, began) = (copy session.pit, session.now)
      if seed > 0 and session.now % (3 * seed) == 0 { close_any_pair(edit session) }
      dealt = copy session.pit
      session.tick()
      for seat in 0..deal.seat_count {
        if before.signal(seat) is not none and dealt.signal(seat) is none {
          down_since[seat] = began
        }

        if session.pit.signal(seat) is none {
          if dealt.signal(seat) is not none { down_since[seat] = session.now }
        } else if down_since.swap_remove(seat) is some(since) {
          rests.push(session.now - since)
        }
      }
    }
  }

  expect rests.size > 100 and rests.min() == 11
}

// Everyone here bids 7 and asks 5 for spring turnips, and bids 5 and asks 3 for autumn ones.
fn session_with(wishes: [(Int, Wish)]) -> Session {
  var traders = List.filled(deal.seat_count, Trader { opinion: crowd.usual_opinion, keenness: 1 })
  for (seat, wish) in wishes {
    traders[seat].call = Call { wish, raised_at: 0, drops_at: 100 }
  }

  Session { ..Session(:wednesday, 0), pit: Market(traders) }
}

fn draw(edit session: Session, seats: [Int]) {
  session.drop_rope()
  for seat in seats { expect session.rope_in(seat) }
}

test "a loop that would empty the barrow needs a handshake, however well it pays" {
  var session = session_with([
    (0, :sell(spring(3))), (1, :sell(autumn(7))), (2, :buy(autumn(7))),
    (5, :sell(spring(1))), (7, :buy(spring(4))),
  ])
  for seats in [[0][..], [1, 2]] {
    draw(edit session, seats)
    expect session.close() is none
  }

  expect session.pit.broker == Goods { coins: 20, spring: 3 }
  draw(edit session, [5, 7])
  expect session.links.values().map(it => it.words())
    == ["sells 1 spring at 5", "buys 4 spring at 7"]
  expect session.needs_handshake()
  expect words.barrow_change(deal.proceeds(session.links)) == "You’d be rid of 3 spring."
  expect session.close() is none and session.pit.broker == Goods { coins: 43 }
}

test "an even swap of seasons needs a handshake, and a loop that's refused doesn't" {
  var session =
    session_with([(0, :sell(autumn(3))), (4, :swap(spring(3), autumn(3))), (7, :sell(spring(5)))])
  draw(edit session, [7])
  expect not session.needs_handshake() and session.close() == :short_of_coins(5)
  draw(edit session, [0])
  expect session.close() is none
  draw(edit session, [4])
  expect session.needs_handshake()
}

test "a broken loop holds again once its trader returns to the very same signal" {
  var session = session_with([(0, :sell(spring(3))), (4, :buy(spring(3)))])
  draw(edit session, [0, 4])
  session.pit.tell(4, :radishes)
  expect session.pit.refusal(session.links) == :changed(4)
  session.pit.tell(4, :duchess)
  expect session.close() is none and session.pit.broker == Goods { coins: 27 }
}

test "turnips that a day opens with are traded like any others" {
  var session = Session(:tuesday, 0, Goods { coins: 2, spring: 4 })
  draw(edit session, [8])
  expect session.close() == :short_of_coins(10)
  draw(edit session, [3])
  expect session.close() is none and session.pit.broker == Goods { coins: 23, spring: 1 }
}

test "a tip changes nothing in the pit until the newsboy reaches someone, and then comes true" {
  set_time_limit(120s)
  (today, seconds_left) =
    each((Day.tuesday, 45), (Day.wednesday, 75), (Day.thursday, 74), (Day.friday, 100))
  seed = each(0..News.all.size)
  tip = News.all[seed]
  var tipped = Session(today, seed, foretold: tip), plain = Session(today, seed)
  if plain.is_in_lesson() {
    close_lesson(edit tipped)
    close_lesson(edit plain)
  }

  while tipped.round?.listener(tipped.now) is none {
    expect tipped.pit == plain.pit
    if tipped.round?.began_at == tipped.now { expect tipped.seconds_left() == seconds_left }
    tipped.tick()
    plain.tick()
  }

  expect tipped.round?.news == tip
}

test "a tip comes true however dear its season is already, and later news is chosen as usual" {
  dear = Trader { opinion: Opinion { spring: 9, autumn: 4, winter: 5 }, keenness: 1 }
  var session = Session(:wednesday, each(0..5), foretold: :frost)
  session.pit = Market(List.filled(deal.seat_count, dear))
  for _ in 0..250 { session.tick() }
  expect session.round?.news == :frost
  for _ in 0..250 { session.tick() }
  expect session.round?.began_at == 500 and session.round?.news != :frost
}
