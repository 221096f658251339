// The end of the day: what was delivered to the house, and what the day came to.
import ./cottage { Cottage }
import ./game
import ./goods { Goods }
import ./overnight { Overnight, WayOn }
import ./reckoning
import ./sheet { Sheet, SumLine, Sums }
import ./words

pub view Home() {
  live today = game.current.today
  live broker = game.current.pit.broker

  <div class="home">
    <Cottage delivery={reckoning.delivery(@broker)}/>
    <Sheet class="evening" kicker="{@today.title} evening" heading={heading(@broker)}>
      <p class="story">{story(@broker.all_turnips())}</p>
      if game.current.ended_early_at is some(seconds) {
        <p id="early">"You went home early, at {words.clock(seconds)}."</p>
      }
      <DaySums broker={@broker}/>
      if game.morning is some(morning) {
        <Overnight morning={morning}/>
        <footer><WayOn/></footer>
      } else {
        <footer>
          if @today.next() is some(tomorrow) {
            <button class="primary" on.click={game.begin(tomorrow)}>
              "On to {tomorrow.title}"
            </button>
          }
          <button on.click={game.begin(@today)}>"Try {@today.title} again"</button>
          <button class="link" on.click={game.show_front_page()}>"Choose a day"</button>
        </footer>
      }
    </Sheet>
  </div>
}

view DaySums(broker: Goods) {
  live deals = game.current.deals.size.with_noun("deal", "deals")

  <Sums score={game.score} period={:day}>
    <SumLine label="Purse after {@deals}" amount="{broker.coins}"/>
    <SumLine label="What you came with" amount={words.signed(-game.current.pit.opening.coins)}/>
    if not broker.has_no_turnips() {
      <SumLine
        label="Carting {words.turnips(broker)}"
        amount={words.signed(-reckoning.carting(broker))}
      />
    }
  </Sums>
}

fn heading(broker: Goods) -> Text {
  if broker.has_no_turnips() { return "Not a turnip in sight" }
  "A delivery of {broker.all_turnips().with_noun("turnip", "turnips")}"
}

table story(turnips: Int) -> Str {
  0       => "The cart rolls past without slowing. The cat sleeps on. Supper is anything you like."
  1       => "The carter sets it down with great ceremony, and waits to be paid."
  2..=5   => "It’s soup tonight, then. The cat has seen, and will not forget."
  6..=14  => "Boiled, mashed, roasted, and boiled again. You’ll be using the back door."
  15..=34 => "The neighbors have come out to look. One of them has brought a sketchbook."
  else    => "Your house is believed to be behind them. The mapmakers have been told."
}
