// The screen on which a day is played.
import ./bar { Bar }
import ./bulletin { Gazette }
import ./game
import ./keys
import ./pit { Pit }
import ./ticket { Ticket }

pub view Trading() {
  <div class="trading">
    <Bar><button on.click={game.leave()}>"Leave the pit"</button></Bar>
    <div class="hall"><Pit/></div>
    <aside on.keydown={keys.keep_enter(event)}><Gazette/><Ticket/></aside>
  </div>
}
