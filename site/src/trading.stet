// The screen on which a day is played.
import icons { Icon }
import ./bar { Bar }
import ./bulletin { Gazette }
import ./game
import ./guide { Coach, FingerCode }
import ./keys
import ./pit { Pit }
import ./ticket { Ticket }

pub view Trading() {
  <div class="trading">
    <Bar><button on.click={game.leave()}>"Leave the pit"</button></Bar>
    <div class="hall"><Pit/></div>
    <aside on.keydown={keys.keep_enter(event)}>
      if game.current.is_in_lesson() { <Coach today={game.current.today}/> } else { <Gazette/> }
      <Ticket/>
      <div class="reminder"><FingerCode/></div>
    </aside>
    if game.phase == :bell { <Bell/> }
  </div>
}

view Bell() {
  <div class="bell" role="alert">
    <span class="swinging"><Icon name={icons.bell_ring}/></span>
    "Hands down!"
  </div>
}
