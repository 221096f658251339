import ./deal { Loop }

test "each set of wishes cancels out" (seed: u16, today: Day) {
  var crowd = Crowd(today, seed)
  for pattern in patterns(today) {
    var links = Loop()
    for seat, wish in crowd.matching_wishes(pattern) {
      trader = Trader {
        opinion: usual_opinion,
        keenness: 1,
        call: Call { wish, raised_at: 0, drops_at: 1 },
      }

      links[seat] = trader.signal() else panic("their hands are up")
    }

    expect links.size >= 2 and deal.difference(links).has_no_turnips()
  }
}

test "a stray buyer wants what's in the barrow, and no more than is there" (seed: u16) {
  var crowd = Crowd(:monday, seed)
  expect crowd.stray_wish(Goods { autumn: 3 }) == :buy(Lot { count: 3, season: :autumn })
  expect crowd.stray_wish(Goods { spring: 30 }) == :buy(Lot { count: 4, season: :spring })
}

test "hands go up until the pit is as crowded as the day allows" (seed: u16, today: Day) {
  var rng = random.new(seed)
  var pit = Market(gather(edit rng)), crowd = Crowd(today, seed)
  for now in 0..600 {
    if crowd.next_call(pit, now) is some((seat, call)) { pit.raise_hands(seat, call) }
  }

  expect pit.traders.count(trader => trader.call is not none) == today.crowding
}

test "swappers arrive on Tuesday and winter turnips on Thursday, and nobody is too hasty" {
  today = each(Day.monday, Day.tuesday, Day.wednesday, Day.thursday, Day.friday)
  var rng = random.new(1)
  pit = Market(gather(edit rng))
  var crowd = Crowd(today, 1), lots = List<Lot>(), swaps = 0
  for now in 0..2000 {
    (_, call) = crowd.next_call(pit, now) else continue
    expect call.raised_at == now and call.drops_at - now >= today.patience * 10
    match call.wish {
      :buy(lot) | :sell(lot) => lots.push(lot)
      :swap(gives, wants) => {
        expect gives.season != wants.season
        lots.extend([gives, wants])
        swaps += 1
      }
    }
  }

  expect (swaps > 0) == (today != :monday)
  expect lots.any(lot => lot.season == :winter) == (today is :thursday | :friday)
}
