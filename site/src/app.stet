// Fingers in the Pit: a game of matching traders in a turnip market.
import widgets/dialog
import ./account { Account }
import ./early
import ./front { Front }
import ./game
import ./gesture
import ./handshake { Handshake }
import ./home { Home }
import ./keys
import ./memory
import ./offer
import ./overnight
import ./pause
import ./pit
import ./session { Session }
import ./ticket { Ticket }
import ./trading { Trading }

// The loop is changed and closed only by the player, in these few ways. Each of the functions
// claims to make one move at most, so nothing can alter a loop on the way to closing it.
claim never uses Session.rope_in except [game.toggle, gesture.press, gesture.move]
claim never uses Session.let_go except [game.toggle, gesture.release]
claim never uses Session.drop_rope except [keys.carry_out, Ticket, game.ring_bell]
claim never uses Session.close except [keys.carry_out, gesture.release, Handshake]
claim never uses game.toggle except [keys.carry_out, pit.Place]
claim never uses Session.tick except [game.keep_time, early.end_day]

// Only the pause can end a day early.
claim never uses Session.note_early_end except [early.end_day]
claim never uses early.end_day except [game.go_home_early]
claim never uses game.go_home_early except [pause.Pause]

// Beginning a day replaces the session, so only the screens between days may do it.
claim never uses game.begin except [front.DayButton, Home]
claim never uses game.continue_week except [offer.WeekOffer, offer.ask_to_start, overnight.WayOn]

// A single day never changes a week, and a week's day never changes a single day's best.
claim before memory.count_day(_, _, _) { game.morning is not none }
claim before memory.remember(_, _) { game.morning is none }

// An unfinished week is never replaced without asking.
claim before memory.start_week(_) {
  memory.look_up_week returned none or dialog.confirm returned true
}

view Page() {
  <main class="light" on.keydown={keys.press(event)}>
    match game.phase {
      :front => <Front/>
      :trading | :paused | :bell => <Trading/>
      :home => <Home/>
      :account => if game.evening is some(finished) { <Account finished={finished}/> }
    }
  </main>
}
