// The end of the day: what was delivered to the house, and what the day came to.
import ./cottage { Cottage }
import ./game
import ./goods { Goods }
import ./overnight { Overnight, WayOn }
import ./reckoning { Score }
import ./stars { StarRow }
import ./words

pub view Home() {
  live today = game.current.today
  live opening = game.current.pit.opening
  live broker = game.current.pit.broker

  <div class="home">
    <Cottage delivery={reckoning.delivery(@broker)}/>
    <section class="sheet">
      <p class="kicker">"{@today.title} evening"</p>
      // The focus isn't put on a button, which an Enter meant for one last deal would press.
      <h1 tabindex="-1" autofocus>{heading(@broker)}</h1>
      <p class="story">{story(@broker.all_turnips())}</p>
      if game.current.ended_early_at is some(seconds) {
        <p id="early">"You went home early, at {words.clock(seconds)}."</p>
      }
      <Sums opening={@opening} broker={@broker} deal_count={game.current.deals.size}/>
      <div class="rating">
        <StarRow earned={game.score.stars}/>
        <p id="advice">{advice(game.score)}</p>
      </div>
      if game.morning is some(morning) {
        <Overnight morning={morning}/>
        <footer><WayOn/></footer>
      } else {
        <footer>
          if @today.next() is some(tomorrow) {
            <button class="primary" on.click={game.begin(tomorrow)}>
              "On to {tomorrow.title}"
            </button>
          }
          <button on.click={game.begin(@today)}>"Try {@today.title} again"</button>
          <button class="link" on.click={game.show_front_page()}>"Choose a day"</button>
        </footer>
      }
    </section>
  </div>
}

view Sums(opening: Goods, broker: Goods, deal_count: Int) {
  <dl>
    <div>
      <dt>"Purse after {deal_count.with_noun("deal", "deals")}"</dt><dd>"{broker.coins}"</dd>
    </div>
    <div><dt>"What you came with"</dt><dd>{words.signed(-opening.coins)}</dd></div>
    if not broker.has_no_turnips() {
      <div>
        <dt>"Carting {words.turnips(broker)}"</dt>
        <dd>{words.signed(-reckoning.carting(broker))}</dd>
      </div>
    }
    <div class="total">
      <dt>"Profit"</dt><dd>{words.signed(game.score.profit)}</dd>
    </div>
  </dl>
}

fn heading(broker: Goods) -> Text {
  if broker.has_no_turnips() { return "Not a turnip in sight" }
  "A delivery of {broker.all_turnips().with_noun("turnip", "turnips")}"
}

table story(turnips: Int) -> Str {
  0       => "The cart rolls past without slowing. The cat sleeps on. Supper is anything you like."
  1       => "The carter sets it down with great ceremony, and waits to be paid."
  2..=5   => "It’s soup tonight, then. The cat has seen, and will not forget."
  6..=14  => "Boiled, mashed, roasted, and boiled again. You’ll be using the back door."
  15..=34 => "The neighbors have come out to look. One of them has brought a sketchbook."
  else    => "Your house is believed to be behind them. The mapmakers have been told."
}

fn advice(score: Score) -> Text {
  match score.next_star {
    :needs_profit(target) =>
      "A profit of {target} earns {if score.stars == 0 { "a" } else { "the next" }} star."
    :needs_empty_barrow => "It takes an empty barrow to earn more than one star."
    :all_earned => "They’ll speak of this day in the pit for years."
  }
}
