// Going home early. This is outside session.stet, so that it can change a day only by the session's
// own steps, each of which keeps the rules about the news.
import ./deal { Seat }
import ./market { has_same_goods }
import ./reckoning
import ./session { Session }

// The rest of the day passes at once, without the broker.
pub fn end_day(edit session: Session) {
  require not session.is_over() and not session.is_in_lesson()

  // The clock goes to 0:00, and every hand comes down.
  claim session.is_over() and session.seconds_left() == 0
  claim session.ended_early_at == (old session).seconds_left()
  claim every seat: Seat { session.pit.signal(seat) is none }

  // It's still the same day, and no deal is made, whatever loop is drawn.
  claim session.today == old session.today and session.foretold == old session.foretold
  claim has_same_goods(old session.pit, session.pit)
  claim session.deals == old session.deals and identical(session.links, old session.links)

  // So leaving costs nothing, and gains nothing.
  claim reckoning.profit(session.pit.opening, session.pit.broker)
    == reckoning.profit((old session.pit).opening, (old session.pit).broker)

  session.note_early_end()
  while not session.is_over() {
    invariant if session.is_over() {
      every seat: Seat { session.pit.traders[seat].call is none }
    }

    session.tick()
  }
}
