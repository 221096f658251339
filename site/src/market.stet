// The traders and the broker, who is the player. Only this file can move goods or change a mind.
import ./deal { Loop, Seat, seat_count }
import ./goods { Good, Goods, Season, Stock }
import ./opinion { News }
import ./promises { has_settled, is_fair, is_same_mind, total }
import ./signal { Signal }
import ./trader { Call, Trader }

// What a single day opens with, and so does a week.
pub const fresh_start = Goods { coins: 20 }

pub type Refusal =
  | too_late
  | nobody
  | changed(Seat)
  | short_of_turnips(Season, Int)
  | short_of_coins(Int)

pub type Market {
  pub readonly traders: List<Trader>,
  // What the broker came with this morning.
  pub readonly opening: Stock,
  pub readonly broker: Goods,
  pub readonly bounties: Int,
}
  claim @traders.size == seat_count
  // No turnip is ever made or lost, and no coin is but for the bounties.
  claim every good: Good {
    @broker.amount(good) + total(@traders, good)
      == @opening.amount(good) + (if good == :coins { @bounties } else { 0 })
  }
  claim every method { @opening == old @opening }
  // The broker never owes anything.
  claim every good: Good { @broker.amount(good) >= 0 }
  // Only a deal moves goods, and only a deal or news changes a mind.
  claim every method except [close] { has_same_goods(old self, self) }
  claim every method except [close, tell] { has_same_minds(old self, self) }

pub spec fn has_same_goods(was: Market, now: Market) -> Bool {
  now.broker == was.broker
    and every seat: Seat { now.traders[seat].gains == was.traders[seat].gains }
}

pub spec fn has_same_minds(was: Market, now: Market) -> Bool {
  every seat: Seat { is_same_mind(was.traders[seat], now.traders[seat]) }
}

pub fn Market.new(traders: [Trader], opening: Stock = fresh_start) -> Market {
  require traders.size == seat_count

  Market {
    traders: traders.map(trader => Trader { ..trader, gains: Goods {} }),
    opening,
    broker: opening,
    bounties: 0,
  }
}

pub fn Market.signal(self, seat: Seat) -> Signal? { @traders[seat].signal() }

// A trader whose hands are already up keeps to what they're saying, and one who's resting waits.
pub fn Market.raise_hands(edit self, seat: Seat, call: Call) {
  if @traders[seat].is_ready() { @traders[seat].call = call }
}

pub fn Market.rest_for_a_tick(edit self) {
  for edit trader in @traders {
    if trader.rest > 0 { trader.rest -= 1 }
  }
}

pub fn Market.drop_tired_hands(edit self, now: Int) {
  for edit trader in @traders {
    if trader.call is some(call) and call.drops_at <= now { trader.lower_hands() }
  }
}

pub fn Market.tell(edit self, listener: Seat, news: News) {
  claim @traders[listener] == (old @traders)[listener].after_news(news)
  claim every seat: Seat { seat == listener or @traders[seat] == (old @traders)[seat] }

  @traders[listener] = @traders[listener].after_news(news)
}

// Says why the loop can't be closed, or returns none if it can.
pub fn Market.refusal(self, links: Loop) -> Refusal? {
  claim (result is none) == can_close(self, links)
  claim (result is some(:changed(_))) == is_broken(self, links)

  // What the player is told is true.
  claim match result {
    none => true
    some(:too_late) => false
    some(:nobody) => links.is_empty()
    some(:changed(seat)) => links.has(seat) and links.get(seat) != @traders[seat].signal()
    some(:short_of_turnips(season, count)) =>
      count > 0 and @broker.turnips(season) + count == deal.taken(links, :turnips(season))
    some(:short_of_coins(count)) =>
      count > 0 and @broker.coins + deal.bounty(links) + count == deal.taken(links, :coins)
  }

  if links.is_empty() { return :nobody }
  for seat, signal in links {
    if @signal(seat) != signal { return :changed(seat) }
  }

  left = @broker.plus(deal.proceeds(links))
  if left.spring < 0 { return :short_of_turnips(:spring, -left.spring) }
  if left.autumn < 0 { return :short_of_turnips(:autumn, -left.autumn) }
  if left.winter < 0 { return :short_of_turnips(:winter, -left.winter) }
  if left.coins < 0 { return :short_of_coins(-left.coins) }
  none
}

pub spec fn is_broken(market: Market, links: Loop) -> Bool {
  any seat, signal in links { market.traders[seat].signal() != signal }
}

// Everyone is still making the signal that they were roped in on, and the broker can make up
// whatever doesn't cancel out.
pub spec fn can_close(market: Market, links: Loop) -> Bool {
  proceeds = deal.proceeds(links)
  links.size > 0
    and (every seat, signal in links { market.traders[seat].signal() == signal })
    and market.broker.coins + proceeds.coins >= 0
    and every season: Season {
      market.broker.turnips(season) + proceeds.turnips(season) >= 0
    }
}

pub fn Market.close(edit self, links: Loop) fails Refusal {
  // The deal completes for everyone in it, or for nobody.
  claim succeeds == can_close(old self, links)
  claim if fails { identical(self, old self) }
  claim if succeeds {
    every seat: Seat {
      has_settled((old @traders)[seat], @traders[seat], links.get(seat))
    }
  }

  // The broker keeps the difference.
  claim if succeeds { @broker == (old @broker).plus(deal.proceeds(links)) }

  // Nobody does worse than their own hands said, whatever the loop says of them.
  claim every seat: Seat { is_fair((old @traders)[seat], @traders[seat]) }

  // Those who saw the deal learn from it, and nobody else does.
  claim every seat: Seat {
    was = (old @traders)[seat]
    @traders[seat].keenness == was.keenness
      and @traders[seat].opinion
        == if succeeds and deal.is_witness(links, seat) {
          was.opinion.after_deal(links.values())
        } else {
          was.opinion
        }
  }

  if @refusal(links) is some(reason) { fail reason }
  settle(edit @traders, links)
  spread_word(edit @traders, links)
  @broker = @broker.plus(deal.proceeds(links))
  @bounties += deal.bounty(links)
}

fn settle(edit traders: List<Trader>, links: Loop) {
  require traders.size == seat_count
  claim traders.size == seat_count
  claim every seat: Seat {
    has_settled((old traders)[seat], traders[seat], links.get(seat))
  }

  claim every seat: Seat { is_same_mind((old traders)[seat], traders[seat]) }
  claim every good: Good {
    total(traders, good) == total(old traders, good) + deal.taken(links, good)
  }

  (seats, signals) = (links.keys(), links.values())
  for at, seat in seats {
    invariant every other: Seat {
      has_settled(
        (old traders)[other],
        traders[other],
        if seats[..at].has(other) { links.get(other) } else { none },
      )
    }

    invariant every good: Good {
      total(traders, good)
        == total(old traders, good) + signals[..at].sum(it => it.gain().amount(good))
    }

    traders[seat].gains = traders[seat].gains.plus(signals[at].gain())
    traders[seat].lower_hands()
  }
}

fn spread_word(edit traders: List<Trader>, links: Loop) {
  require traders.size == seat_count
  claim traders.size == seat_count
  claim every seat: Seat {
    was = (old traders)[seat]
    traders[seat]
      == if deal.is_witness(links, seat) { was.after_seeing(links.values()) } else { was }
  }

  for seat in 0..seat_count {
    if deal.is_witness(links, seat) { traders[seat] = traders[seat].after_seeing(links.values()) }
  }
}
