// The pause: the ways out of a day, over the rules.
import ./diary { Obstacle }
import ./game
import ./handbook { Handbook }
import ./keys
import ./memory
import ./words

// A key never leaves a dialog, so the page's own handler wouldn't hear P.
pub view Pause() {
  <Handbook title="Paused" on.close={game.resume()} on.keydown={keys.press(event)}>
    <div class="ways-out">
      <div>
        <button aria-describedby="loses" on.click={game.show_front_page()}>
          "Give up the day"
        </button>
        <p id="loses"><b>"Loses the day,"</b> " and every deal that you’ve made in it."</p>
      </div>
      <WayHome/>
      <button class="primary" autofocus on.click={game.resume()}>"Back to the pit"</button>
    </div>
  </Handbook>
}

// Says whether the day will count. Once any lesson is done, it also offers to go home early, and
// gives the profit.
view WayHome() {
  live can_go = not game.current.is_in_lesson()
  live obstacle = if game.morning is some(morning) { memory.obstacle(morning) } else { none }

  if not @can_go and @obstacle is none { return }

  note: HtmlName = if @obstacle is none { "keeps" } else { "wont-count" }

  <div>
    if @can_go {
      <button aria-describedby={note} on.click={game.go_home_early()}>"Go home early"</button>
    }
    <p id={note}>
      if @obstacle is some(obstacle) {
        <b>"This day won’t count."</b>
        " {reason(obstacle)}"
      } else {
        <b>"Keeps the day,"</b>
      }
      if @can_go {
        if @obstacle is none { " with a profit of " } else { " Its profit is " }
        <strong>{words.signed(game.score.profit)}</strong>
        " after carting."
      }
    </p>
  </div>
}

table reason(obstacle: Obstacle) -> Str {
  :counted  => "Another tab has already counted it."
  :replaced => "Another tab has replaced the week."
  :erased   => "The saved week is gone."
}
