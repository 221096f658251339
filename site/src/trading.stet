// The screen on which a day is played.
import icons { Icon }
import ./bar { Bar }
import ./bulletin { Gazette }
import ./diary { Obstacle }
import ./game
import ./guide { Coach, FingerCode }
import ./handbook { Handbook }
import ./keys
import ./memory
import ./pit { Pit }
import ./reckoning
import ./ticket { Ticket }
import ./tip { Whisper }
import ./words

pub view Trading() {
  <div class="trading" class.in-week={game.morning is not none}>
    <Bar>
      <button
        class="ghost icon"
        aria-label={if memory.is_muted { "Turn the sound on" } else { "Turn the sound off" }}
        on.click={memory.set_muted(not memory.is_muted)}
      >
        <Icon name={if memory.is_muted { icons.volume_x } else { icons.volume_2 }}/>
      </button>
      <button
        class="ghost icon"
        aria-label="Pause"
        title="Pause, and read the rules"
        on.click={game.pause()}
      >
        <Icon name={icons.pause}/>
      </button>
    </Bar>
    <div class="hall"><Pit/></div>
    <aside>
      <div class="papers">
        if game.current.is_in_lesson() { <Coach today={game.current.today}/> } else { <Gazette/> }
        <Whisper/>
        <Ticket/>
      </div>
      <div class="reminder"><FingerCode/></div>
    </aside>
    if game.phase == :paused { <Pause/> }
    if game.phase == :bell { <Bell/> }
  </div>
}

// A key never leaves a dialog, so the page's own handler wouldn't hear P.
view Pause() {
  live profit = reckoning.profit(game.current.pit.opening, game.current.pit.broker)
  live obstacle = if game.morning is some(morning) { memory.obstacle(morning) } else { none }

  <Handbook title="Paused" on.close={game.resume()} on.keydown={keys.press(event)}>
    <div class="ways-out">
      <div>
        <button aria-describedby="loses" on.click={game.show_front_page()}>
          "Give up the day"
        </button>
        <p id="loses"><b>"Loses the day,"</b> " and every deal that you’ve made in it."</p>
      </div>
      if not game.current.is_in_lesson() {
        <div>
          <button
            aria-describedby={if @obstacle is none { "keeps" } else { "wont-count" }}
            on.click={game.go_home_early()}
          >
            "Go home early"
          </button>
          if @obstacle is some(obstacle) {
            <WontCount obstacle={obstacle} profit={@profit}/>
          } else {
            <p id="keeps">
              <b>"Keeps the day,"</b>
              " with a profit of "
              <strong>{words.signed(@profit)}</strong>
              " after carting."
            </p>
          }
        </div>
      } else if @obstacle is some(obstacle) {
        <WontCount obstacle={obstacle} profit={none}/>
      }
      <button class="primary" autofocus on.click={game.resume()}>"Back to the pit"</button>
    </div>
  </Handbook>
}

view WontCount(obstacle: Obstacle, profit: Int?) {
  <p id="wont-count">
    <b>"This day won’t count."</b>
    " {reason(obstacle)}"
    if profit is some(coins) {
      " Its profit is "
      <strong>{words.signed(coins)}</strong>
      " after carting."
    }
  </p>
}

table reason(obstacle: Obstacle) -> Str {
  :counted  => "Another tab has already counted it."
  :replaced => "Another tab has replaced the week."
  :erased   => "The saved week is gone."
}

view Bell() {
  <div class="bell" role="alert">
    <span class="swinging"><Icon name={icons.bell_ring}/></span>
    "Hands down!"
  </div>
}
