// The front page, where a week or a single day is chosen.
import icons { Icon }
import ./day { Day, blurb }
import ./game
import ./handbook { Handbook }
import ./memory
import ./offer { WeekOffer }
import ./poster { Poster }
import ./stars { StarRow }
import ./words

pub view Front() {
  var is_reading = false

  <div class="front">
    <header>
      <p class="kicker">"The Royal Turnip Exchange presents"</p>
      <h1>"Fingers " <i>"in the"</i> " Pit"</h1>
      <p>
        "Read the traders’ hands. Draw a loop through wishes that cancel out, and keep the "
        "difference. Any turnips you hold at the bell are delivered to your house."
      </p>
      <button class="link" on.click={@is_reading = true}>"How to play"</button>
    </header>
    <div class="picture"><Poster stage={:wide}/></div>
    <WeekOffer/>
    <h2 class="kicker">"Or trade a single day"</h2>
    <ol class="days" aria-label="Single days">
      for today in Day.all {
        <li><DayButton today={today}/></li>
      }
    </ol>
    if @is_reading {
      <Handbook title="How to play" on.close={@is_reading = false}>
        <button class="primary" on.click={@is_reading = false}>"Got it"</button>
      </Handbook>
    }
  </div>
}

view DayButton(today: Day) {
  <button
    class="plain day"
    class.suggested={today == memory.suggested_day()}
    aria-label="Trade on {today.title}"
    aria-describedby="record-{today.name}"
    on.click={game.begin(today)}
  >
    <strong>{today.title}</strong>
    <span class="blurb">{blurb(today)}</span>
    <span class="record" id="record-{today.name}">
      if memory.best(today) is some(best) {
        <StarRow earned={best.stars}/>
        <span class="best">"Best {words.signed(best.profit)}"</span>
      } else {
        <Icon name={icons.arrow_right}/>
      }
    </span>
  </button>
}
