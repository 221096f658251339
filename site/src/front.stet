// The front page, where a day is chosen.
import ./day { Day, blurb }
import ./game
import ./poster { Poster }

pub view Front() {
  <div class="front">
    <header>
      <p class="kicker">"The Royal Turnip Exchange presents"</p>
      <h1>"Fingers " <i>"in the"</i> " Pit"</h1>
      <p>
        "Read the traders’ hands. Draw a loop through wishes that cancel out, and keep the "
        "difference. Any turnips you hold at the bell are delivered to your house."
      </p>
    </header>
    <div class="picture"><Poster stage={:wide}/></div>
    <ol class="week" aria-label="The trading week">
      for today in Day.all {
        <li><DayButton today={today}/></li>
      }
    </ol>
  </div>
}

view DayButton(today: Day) {
  <button
    class="plain day"
    class.suggested={today == :monday}
    aria-label="Trade on {today.title}"
    on.click={game.begin(today)}
  >
    <strong>{today.title}</strong>
    <span class="blurb">{blurb(today)}</span>
  </button>
}
