// One day's trading, from the opening to the bell.
import random { Rng }
import ./crowd { Crowd }
import ./day { Day, ticks_a_second }
import ./deal { Loop, Seat }
import ./lesson
import ./market { Market, Refusal, has_same_goods }
import ./newsboy { Round }
import ./promises { has_settled, is_fair }

pub data Deal { links: Loop, closed_at: Int }

pub type Session {
  pub readonly today: Day,
  pub readonly pit: Market,
  pub readonly now: Int = 0,
  // The latest bulletin, which stays here after the newsboy has gone.
  pub readonly round: Round? = none,
  pub readonly deals: List<Deal> = [],
  crowd: Crowd,
  rng: Rng,
}

pub fn Session.new(today: Day, seed: Int) -> Session {
  var rng = random.new(seed)
  var traders = crowd.gather(edit rng)
  lesson.prepare(today, edit traders)
  Session { today, pit: Market(traders), crowd: Crowd(today, rng.below(1_000_000_000)), rng }
}

pub fn Session.is_over(self) -> Bool { @now >= @today.ticks() }

pub fn Session.is_in_lesson(self) -> Bool {
  @deals.is_empty() and not lesson.steps(@today).is_empty()
}

pub fn Session.seconds_left(self) -> Int { (@today.ticks() - @now).ceil_div(ticks_a_second) }

// The round that the newsboy is on, if he's in the pit.
pub fn Session.spreading(self) -> Round? {
  if @round is some(round) and not round.is_over(@now) { round } else { none }
}

// The latest deal, for as long as the pit is still talking about it.
pub fn Session.recent_deal(self) -> Loop? {
  latest = try @deals.last()
  if @now - latest.closed_at < 2 * ticks_a_second { latest.links } else { none }
}

pub fn Session.tick(edit self) {
  // Time moves no goods, and changes no mind but that of the trader whom the newsboy has just
  // reached.
  claim has_same_goods(old @pit, @pit)
  claim every seat: Seat {
    (was, trader) = ((old @pit).traders[seat], @pit.traders[seat])
    trader.keenness == was.keenness
      and (trader.opinion == was.opinion
        or (@round is some(round)
          and round.reaches(seat) == @now
          and trader.opinion == was.opinion.after_news(round.news)))
  }

  // So hands that stay up go on saying the same thing, until he gets there.
  claim every seat: Seat {
    (was, signal) = ((old @pit).signal(seat), @pit.signal(seat))
    was is none or signal is none or signal == was or @round?.reaches(seat) == @now
  }

  if @is_over() or @is_in_lesson() { return }
  @now += 1
  if newsboy.is_due(@today, @now) {
    @round = newsboy.set_out(@today, @pit.traders, @now, edit @rng)
  }

  if @round is some(round) and round.listener(@now) is some(seat) { @pit.tell(seat, round.news) }

  // Hands go up before others drop, so that nobody goes straight from one wish to another.
  if @crowd.next_call(@pit, @now) is some((seat, call)) { @pit.raise_hands(seat, call) }
  @pit.drop_tired_hands(if @is_over() { Int.max_value() } else { @now })
}

// Returns why the loop couldn't be closed, or none if it was.
pub fn Session.close(edit self, links: Loop) -> Refusal? {
  claim if result is not none { identical(self, old self) }
  claim (result is none) == (not (old self).is_over() and market.can_close(old @pit, links))

  // The page only has a session, so the market's promises are repeated for what it calls.
  claim every seat: Seat {
    (was, trader) = ((old @pit).traders[seat], @pit.traders[seat])
    result is not none
      or (has_settled(was, trader, links.get(seat))
        and trader.keenness == was.keenness
        and trader.opinion
          == if deal.is_witness(links, seat) {
            was.opinion.after_deal(links.values())
          } else {
            was.opinion
          })
  }

  claim every seat: Seat { is_fair((old @pit).traders[seat], @pit.traders[seat]) }

  if @is_over() { return :too_late }
  @pit.close(links) catch reason { return reason }
  @deals.push(Deal { links, closed_at: @now })
  none
}
