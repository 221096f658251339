// Makes up the traders and their wishes. Most wishes come in sets that cancel out, so there's
// nearly always a loop to find. This only proposes: the market decides what a wish can do.
import random { Rng }
import ./day { Day, ticks_a_second }
import ./deal { Seat, seat_count }
import ./goods { Goods, Season }
import ./market { Market }
import ./opinion { Opinion }
import ./signal { Lot }
import ./trader { Call, Trader, Wish }

pub const usual_opinion = Opinion { spring: 6, autumn: 4, winter: 5 }

type Pattern = pair | split | swap_chain | swap_pair | long_chain | swap_ring

// A pattern that's listed twice comes up twice as often.
table patterns(today: Day) -> List<Pattern> {
  :monday                => [:pair, :pair, :split]
  :tuesday or :wednesday => [:pair, :pair, :split, :swap_chain, :swap_chain, :swap_chain, :swap_pair]
  :thursday or :friday   => [:pair, :split, :split, :swap_chain, :swap_chain, :swap_chain, :long_chain, :swap_ring]
}

pub fn gather(edit rng: Rng) -> List<Trader> {
  claim result.size == seat_count

  var traders = List<Trader>()
  for _ in 0..seat_count {
    opinion = Opinion {
      spring: usual_opinion.spring + rng.between(-1, 1),
      autumn: usual_opinion.autumn + rng.between(-1, 1),
      winter: usual_opinion.winter + rng.between(-1, 1),
    }

    traders.push(Trader { opinion, keenness: if rng.chance(0.3) { 2 } else { 1 } })
  }

  traders
}

pub type Crowd { today: Day, rng: Rng, waiting: List<Wish> = [] }

pub fn Crowd.new(today: Day, seed: Int) -> Crowd { Crowd { today, rng: random.new(seed) } }

// Returns who raises their hands at this tick, if anyone does.
pub fn Crowd.next_call(edit self, pit: Market, now: Int) -> (Seat, Call)? {
  var ready = List<Seat>()
  for seat in 0..seat_count {
    if pit.traders[seat].is_ready() { ready.push(seat) }
  }

  calling = pit.traders.count(trader => trader.call is not none)
  if calling >= @today.crowding { return none }

  // A thin pit fills quickly, so that a fast player isn't left waiting.
  if not @rng.chance(if calling < 4 { 0.25 } else { 0.08 }) { return none }
  if @waiting.is_empty() { @think_of_wishes(pit.broker) }
  seat = try @rng.choice(ready)
  wish = try @waiting.pop()
  patience = (@today.patience + @rng.below(7)) * ticks_a_second
  (seat, Call { wish, raised_at: now, drops_at: now + patience })
}

fn Crowd.think_of_wishes(edit self, barrow: Goods) {
  pattern = @rng.choice(patterns(@today)) else panic("every day has a pattern")
  @waiting = @matching_wishes(pattern)
  if @rng.chance(0.5) { @waiting.push(@stray_wish(barrow)) }
  @rng.shuffle(edit @waiting)
}

fn Crowd.matching_wishes(edit self, pattern: Pattern) -> List<Wish> {
  var seasons = @today.seasons()
  @rng.shuffle(edit seasons)
  count = @rng.between(2, @today.largest_lot)
  lots = seasons.map(season => Lot { count, season })
  (first, second, last) = (lots[0], lots[1], lots[lots.size - 1])
  match pattern {
    :pair => [:sell(first), :buy(first)]
    :split => @split(first)
    :swap_chain => swap_chain(first, second)
    :swap_pair => [:swap(first, second), :swap(second, first)]
    :long_chain => [:sell(first), :swap(second, first), :swap(last, second), :buy(last)]
    :swap_ring => [:swap(second, first), :swap(last, second), :swap(first, last)]
  }
}

// One trader's lot is shared between two others.
fn Crowd.split(edit self, whole: Lot) -> List<Wish> {
  part = Lot { ..whole, count: @rng.between(1, whole.count - 1) }
  rest = Lot { ..whole, count: whole.count - part.count }
  if @rng.chance(0.5) {
    [:sell(whole), :buy(part), :buy(rest)]
  } else {
    [:buy(whole), :sell(part), :sell(rest)]
  }
}

// A swapper who wants the dearer season throws in one more turnip.
fn swap_chain(wanted: Lot, other: Lot) -> List<Wish> {
  is_trading_up = usual_opinion.worth(wanted.season) > usual_opinion.worth(other.season)
  offered = Lot { ..other, count: other.count + (if is_trading_up { 1 } else { 0 }) }
  [:sell(wanted), :swap(offered, wanted), :buy(offered)]
}

// A wish with no partner. It's for what's in the broker's barrow, if anything is, so that one slip
// needn't spoil the day.
fn Crowd.stray_wish(edit self, barrow: Goods) -> Wish {
  if @rng.choice(Season.all.filter(season => barrow.turnips(season) > 0)) is some(season) {
    return :buy(Lot { count: min(barrow.turnips(season), @today.largest_lot), season })
  }

  season = @rng.choice(@today.seasons()) else panic("every day has a season")
  lot = Lot { count: @rng.between(1, @today.largest_lot), season }
  if @rng.chance(0.6) { :sell(lot) } else { :buy(lot) }
}
