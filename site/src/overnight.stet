// What a week adds to the evening's screen.
import ./game
import ./memory
import ./night { Night }
import ./tip { Tip }
import ./week { Week }
import ./words

pub view Overnight(morning: Week) {
  live night = Night.after(game.current.pit.broker, morning.debt)

  <div class="overnight">
    if game.evening is none {
      <p id="uncounted">
        <b>"This day didn’t count."</b>
        " Another tab had already counted it, or replaced the week."
      </p>
    } else {
      <ul aria-label="Overnight">
        <li>"Paid to the carter " <b>{@night.paid.with_noun("coin", "coins")}</b></li>
        <li>"Still owed " <b>{@night.debt.with_noun("coin", "coins")}</b></li>
        <li>
          "Eaten at supper "
          <b>
            {if @night.eaten.has_no_turnips() { "no turnips" } else { words.turnips(@night.eaten) }}
          </b>
        </li>
      </ul>
    }
    // This and the button follow the saved week, since another tab may take it further.
    if not has_ended_week()
        and memory.unfinished_week is some(saved)
        and saved.today() is some(next) {
      <p id="tomorrow">"{next.title} opens with {words.holdings(saved.stock, saved.debt)}."</p>
      if saved.story_due() is some(news) { <Tip news={news} when={next.title}/> }
    }
  </div>
}

pub view WayOn() {
  if has_ended_week() {
    <button class="primary" on.click={game.show_account()}>"The week’s account"</button>
  } else if memory.unfinished_week?.today() is some(next) {
    <button class="primary" on.click={game.continue_week()}>"On to {next.title}"</button>
  }
  <button class="link" on.click={game.show_front_page()}>"Front page"</button>
}

fn has_ended_week() -> Bool { game.evening is some(counted) and counted.today() is none }
