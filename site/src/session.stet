// One day's trading, from the opening to the bell. The claims are grouped under the names that
// README.md gives to the rules that they carry.
import random { Rng }
import ./crowd { Crowd }
import ./day { Day, ticks_a_second }
import ./deal { Loop, Seat }
import ./goods { Season, Stock }
import ./lesson
import ./market { Market, Refusal, fresh_start, has_same_goods }
import ./newsboy { Round }
import ./opinion { News }
import ./promises { backs_out, has_settled, is_fair }

pub data Deal { links: Loop, closed_at: Int }

pub type Session {
  pub readonly today: Day,
  pub readonly pit: Market,
  pub readonly now: Int = 0,
  // The seconds that the clock showed when the broker went home early.
  pub readonly ended_early_at: Int? = none,
  // The latest bulletin, which stays here after the newsboy has gone.
  pub readonly round: Round? = none,
  // The story that yesterday's tip promised for the first bulletin.
  pub readonly foretold: News?,
  pub readonly deals: List<Deal> = [],
  // The loop that's being drawn. Nothing is traded until it's closed.
  pub readonly links: Loop = Loop(),
  crowd: Crowd,
  rng: Rng,
}
  // ---- Only you change the loop ----
  // It changes only by these four moves, and so not by the clock.
  claim every method except [rope_in, let_go, drop_rope, close] { identical(@links, old @links) }
  // For as long as a trader is in it, it holds them to the signal that they were roped in on.
  claim every method {
    every seat, signal in old @links { not @links.has(seat) or @links.get(seat) == signal }
  }
  // Drawing it does nothing else.
  claim every method except [tick, close, note_early_end] {
    identical(self, Session { ..old self, links: @links })
  }

  // ---- Only a deal changes your purse or barrow ----
  // The rules of a deal are on `close`.
  claim every method except [close] { @pit.broker == old @pit.broker }
  // Profit is always measured from the same morning.
  claim every method { @pit.opening == old @pit.opening }

  // ---- The clock ----
  // The rules below are timed by it. It's always the same day's, and only a tick moves it.
  claim every method { @today == old @today }
  claim every method except [tick] { @now == old @now }
  // It stops at the bell, and waits for a lesson only at the opening.
  claim 0 <= @now <= @today.ticks()
  claim if @is_in_lesson() { @now == 0 }
  // Only one step says that the day ended early. "Going home makes no deal" is in early.stet.
  claim every method except [note_early_end] { @ended_early_at == old @ended_early_at }

  // ---- The newsboy reaches everyone ----
  // This takes three steps: he sets out with every bulletin, he finishes every round, and the day
  // doesn't end before he has.
  //
  // 1. Only a tick sends him out. There's no news until the first bulletin is due, and none is ever
  // overdue.
  claim every method except [tick] { @round == old @round }
  claim (@round is none) == (@now < newsboy.first_due(@today))
  claim if @round is some(round) {
    round.began_at == newsboy.last_due(@today) or @now < round.began_at + newsboy.first_due(@today)
  }
  // 2. He set out when a bulletin was due, with time to get round before the bell. Nothing ends his
  // round early, and nobody on it is passed over.
  claim if @round is some(round) {
    round.began_at <= @now
      and newsboy.is_due(@today, round.began_at)
      and every seat: Seat { round.began_at < round.reaches(seat) < @today.ticks() }
  }
  claim every method { carries_the_news(old self, self) }
  // 3. However the day ends, its last bulletin has broken, and he has taken it to everyone.
  claim if @is_over() {
    @round is some(round)
      and round.began_at == newsboy.last_due(@today)
      and every seat: Seat { round.reaches(seat) <= @now }
  }

  // ---- The tip comes true, and is yours alone ----
  // It never changes, and it's the first bulletin's story. The other half is `tip_is_secret`.
  claim every method { @foretold == old @foretold }
  claim if @foretold is some(news) and @now == newsboy.first_due(@today) {
    @round is some(round) and round.news == news and round.began_at == @now
  }

  // ---- Hands stay up for their time, and then rest ----
  // A rest lasts a full second of the clock. That hands stay up is claimed on `tick`.
  claim every method {
    every seat: Seat { gets_a_rest(old self, self, seat) }
  }

// However hands come down, a rest of over a second begins. Only the clock shortens it, and they
// stay down until it's over.
spec fn gets_a_rest(was: Session, session: Session, seat: Seat) -> Bool {
  (before, trader) = (was.pit.traders[seat], session.pit.traders[seat])
  if before.call is not none {
    return trader.call == before.call or (trader.call is none and trader.rest > ticks_a_second)
  }

  left = before.rest - (session.now - was.now)
  left <= 0 or (trader.call is none and trader.rest == left)
}

// Each trader who had yet to hear the news is either still waiting for it, or has just taken it in.
spec fn carries_the_news(was: Session, session: Session) -> Bool {
  round = was.round else return true
  every seat: Seat {
    round.reaches(seat) <= was.now
      or (session.round == round
        and (session.now < round.reaches(seat)
          or session.pit.traders[seat].opinion
            == was.pit.traders[seat].opinion.after_news(round.news)))
  }
}

pub fn Session.new(
  today: Day,
  seed: Int,
  opening: Stock = fresh_start,
  foretold: News? = none,
) -> Session {
  claim result.today == today and result.pit.opening == opening and result.pit.broker == opening
  claim result.foretold == foretold and result.ended_early_at is none

  var rng = random.new(seed)
  var traders = crowd.gather(edit rng)
  lesson.prepare(today, edit traders)
  pit = Market(traders, opening)
  Session { today, pit, foretold, crowd: Crowd(today, rng.below(1_000_000_000)), rng }
}

// The traders open the day just as they would have without the tip.
pub proof fn tip_is_secret(today: Day, seed: Int, opening: Stock, tip: News) {
  claim Session(today, seed, opening, tip).pit == Session(today, seed, opening, none).pit
}

pub fn Session.is_over(self) -> Bool {
  // The bell rings as the clock comes to 0:00, and no sooner.
  claim result == (@seconds_left() == 0)

  @now >= @today.ticks()
}

pub fn Session.is_in_lesson(self) -> Bool {
  @deals.is_empty() and not lesson.steps(@today).is_empty()
}

pub fn Session.seconds_left(self) -> Int { (@today.ticks() - @now).ceil_div(ticks_a_second) }

// The round that the newsboy is on, if he's in the pit.
pub fn Session.spreading(self) -> Round? {
  if @round is some(round) and not round.is_over(@now) { round } else { none }
}

// The latest deal, for as long as the pit is still talking about it.
pub fn Session.recent_deal(self) -> Loop? {
  latest = try @deals.last()
  if @now - latest.closed_at < 2 * ticks_a_second { latest.links } else { none }
}

pub fn Session.tick(edit self) {
  // ---- The clock ----
  spec is_waiting = (old self).is_over() or (old self).is_in_lesson()
  claim if is_waiting { identical(self, old self) } else { @now == old @now + 1 }

  // ---- Only a deal changes your purse or barrow ----
  // Time makes no deal, and moves no trader's goods either.
  claim @deals == old @deals
  claim has_same_goods(old @pit, @pit)

  // ---- The newsboy reaches everyone ----
  // He sets out on the very tick that a bulletin is due, and on no other.
  claim if not is_waiting and newsboy.is_due(@today, @now) {
    @round?.began_at == @now
  } else {
    @round == old @round
  }

  // ---- Traders revise their prices only from what they've witnessed ----
  // Time changes no mind but that of the trader whom the newsboy has just reached.
  claim every seat: Seat {
    (was, trader) = ((old @pit).traders[seat], @pit.traders[seat])
    trader.keenness == was.keenness
      and (trader.opinion == was.opinion
        or (@round is some(round)
          and round.reaches(seat) == @now
          and trader.opinion == was.opinion.after_news(round.news)))
  }

  // So hands that stay up go on saying the same thing, until he gets there.
  claim every seat: Seat {
    (was, signal) = ((old @pit).signal(seat), @pit.signal(seat))
    was is none or signal is none or signal == was or @round?.reaches(seat) == @now
  }

  // ---- Hands stay up for their time, and then rest ----
  // They stay up for as long as the patience bar said, unless the bell rings or a swapper backs
  // out. Then they come down, and don't go straight to another wish.
  claim is_waiting or every seat: Seat {
    was = (old @pit).traders[seat]
    is_put_off =
      @round is some(round) and round.reaches(seat) == @now and backs_out(was, round.news)
    if was.call is some(call) {
      @pit.traders[seat].call
        == if call.drops_at <= @now or @is_over() or is_put_off { none } else { was.call }
    }
  }

  // The bell brings every hand down, even one that has only just gone up.
  claim if not is_waiting and @is_over() {
    every seat: Seat { @pit.traders[seat].call is none }
  }

  if @is_over() or @is_in_lesson() { return }
  @now += 1
  if newsboy.is_due(@today, @now) {
    var bulletin = newsboy.set_out(@today, @pit.traders, @now, edit @rng)
    if @round is none and @foretold is some(news) { bulletin.news = news }
    @round = bulletin
  }

  @pit.rest_for_a_tick()
  if @crowd.next_call(@pit, @now) is some((seat, call)) { @pit.raise_hands(seat, call) }
  if @round is some(round) and round.listener(@now) is some(seat) { @pit.tell(seat, round.news) }
  @pit.drop_tired_hands(if @is_over() { Int.max_value() } else { @now })
  prove every seat: Seat {
    (was, trader) = ((old @pit).traders[seat], @pit.traders[seat])
    was.call is none or trader.call is none or trader.call == was.call
  }
}

// This is only the first step of going home early. The rest is `early.end_day`, which runs the
// clock down from outside this file, so that the skipped time can pass only by ticks.
pub fn Session.note_early_end(edit self) {
  claim identical(self, Session { ..old self, ended_early_at: (old self).seconds_left() })

  @ended_early_at = @seconds_left()
}

// Returns false if the trader is resting, or is in the loop already.
pub fn Session.rope_in(edit self, seat: Seat) -> Bool {
  claim result == (not (old @links).has(seat) and @pit.signal(seat) is not none)
  claim if result { @links.get(seat) == @pit.signal(seat) } else { identical(self, old self) }
  claim every other: Seat {
    other == seat or @links.get(other) == (old @links).get(other)
  }

  if @links.has(seat) { return false }
  @links[seat] = @pit.signal(seat) else return false
  true
}

pub fn Session.let_go(edit self, seat: Seat) {
  claim not @links.has(seat)
  claim every other: Seat {
    other == seat or @links.get(other) == (old @links).get(other)
  }

  @links.retain((other, _) => other != seat)
}

pub fn Session.drop_rope(edit self) {
  claim @links.is_empty()

  @links = Loop()
}

// A drag may miss a trader or catch a bystander, so letting go isn't enough for a deal that would
// change the barrow.
pub fn Session.needs_handshake(self) -> Bool {
  claim result
    == (market.can_close(@pit, @links)
      and any season: Season { deal.taken(@links, :turnips(season)) != 0 })

  @pit.refusal(@links) is none and not deal.difference(@links).has_no_turnips()
}

// Closes the loop that has been drawn. Returns why it couldn't be closed, or none if it was.
pub fn Session.close(edit self) -> Refusal? {
  spec links = old @links

  // ---- A deal completes for everyone in it, or for nobody ----
  claim (result is none) == (not (old self).is_over() and market.can_close(old @pit, links))
  claim if result is not none { identical(self, Session { ..old self, links: @links }) }

  // The reason is the market's own, which is true, unless the bell has rung.
  claim if (old self).is_over() { result == :too_late } else { result == (old @pit).refusal(links) }

  // It never leaves part of a loop for a second press to close.
  claim if result is none | some(:changed(_)) {
    @links.is_empty()
  } else {
    identical(@links, links)
  }

  claim if not (old self).is_over() and market.is_broken(old @pit, links) {
    result is some(:changed(_))
  }

  // The broker gets what the ticket said, and the deal is written down as it was drawn.
  claim if result is none {
    @pit.broker == (old @pit).broker.plus(deal.proceeds(links))
      and @deals == old @deals + [Deal { links, closed_at: @now }]
  }

  // ---- No trader pays more or receives less than they signaled ----
  // The page only has a session, so this rule and the next repeat the market's for what it calls.
  claim every seat: Seat {
    result is not none or has_settled((old @pit).traders[seat], @pit.traders[seat], links.get(seat))
  }

  claim every seat: Seat { is_fair((old @pit).traders[seat], @pit.traders[seat]) }

  // ---- Traders revise their prices only from what they've witnessed ----
  claim every seat: Seat {
    (was, trader) = ((old @pit).traders[seat], @pit.traders[seat])
    result is not none
      or (trader.keenness == was.keenness
        and trader.opinion
          == if deal.is_witness(links, seat) {
            was.opinion.after_deal(links.values())
          } else {
            was.opinion
          })
  }

  if @is_over() { return :too_late }
  @pit.close(@links) catch reason {
    // A loop that's only short of something can be mended. One that has lost a trader can't.
    if reason is :changed(_) { @links = Loop() }
    return reason
  }

  @deals.push(Deal { links: @links, closed_at: @now })
  @links = Loop()
  none
}

// How many times the function whose claim this is in has changed the loop, or tried to close it.
pub spec fn moves_made() -> Int {
  Session.rope_in.calls.size
    + Session.let_go.calls.size
    + Session.drop_rope.calls.size
    + Session.close.calls.size
}
