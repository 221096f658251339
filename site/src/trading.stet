// The screen on which a day is played.
import icons { Icon }
import ./bar { Bar }
import ./bulletin { Gazette }
import ./game
import ./guide { Coach, FingerCode }
import ./memory
import ./pause { Pause }
import ./pit { Pit }
import ./ticket { Ticket }
import ./tip { Whisper }

pub view Trading() {
  <div class="trading" class.in-week={game.morning is not none}>
    <Bar>
      <button
        class="ghost icon"
        aria-label={if memory.is_muted { "Turn the sound on" } else { "Turn the sound off" }}
        on.click={memory.set_muted(not memory.is_muted)}
      >
        <Icon name={if memory.is_muted { icons.volume_x } else { icons.volume_2 }}/>
      </button>
      <button
        class="ghost icon"
        aria-label="Pause"
        title="Pause, and read the rules"
        on.click={game.pause()}
      >
        <Icon name={icons.pause}/>
      </button>
    </Bar>
    <div class="hall"><Pit/></div>
    <aside>
      <div class="papers">
        if game.current.is_in_lesson() { <Coach today={game.current.today}/> } else { <Gazette/> }
        <Whisper/>
        <Ticket/>
      </div>
      <div class="reminder"><FingerCode/></div>
    </aside>
    if game.phase == :paused { <Pause/> }
    if game.phase == :bell { <Bell/> }
  </div>
}

view Bell() {
  <div class="bell" role="alert">
    <span class="swinging"><Icon name={icons.bell_ring}/></span>
    "Hands down!"
  </div>
}
