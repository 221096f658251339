// The front page's offer to start a week, or to go on with one.
import widgets/dialog
import ./game
import ./memory
import ./stars { StarRow }
import ./words

pub view WeekOffer() {
  <section class="offer" aria-label="A whole week">
    if memory.unfinished_week is some(week) and week.today() is some(today) {
      <p id="offer">"{today.title} opens with {words.holdings(week.stock, week.debt)}."</p>
      <div class="row">
        <button class="primary" aria-describedby="offer" on.click={game.continue_week()}>
          "Continue the week"
        </button>
        <button class="link" on.click={ask_to_start()}>"Start a week"</button>
      </div>
    } else {
      <p>"Trade from Monday to Friday, and live with your turnips."</p>
      <button class="primary" on.click={ask_to_start()}>"Start a week"</button>
    }
    if memory.best_week is some(best) {
      <p id="best-week">
        <StarRow earned={best.stars}/>
        <span>"Best week {words.signed(best.profit)}"</span>
      </p>
    }
  </section>
  <dialog.ConfirmDialog/>
}

action ask_to_start() {
  skip if running

  if memory.look_up_week() is not none {
    is_sure = await dialog.confirm(
      "Start a new week?",
      detail: "The week that you haven’t finished will be lost.",
      accept: "Start over",
      decline: "Keep my week",
      is_destructive: true,
    )

    if not is_sure { return }
  }

  game.start_week()
}
