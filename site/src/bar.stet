// The figures along the top of the trading screen.
import ./controls { Controls }
import ./floor { Turnip }
import ./game
import ./goods { Season }
import ./reckoning { Score }
import ./stars { StarRow }
import ./words

pub view Bar(children: view()) {
  live broker = game.current.pit.broker
  live seconds = game.current.seconds_left()

  <header class="bar">
    <h1>{game.current.today.title}</h1>
    <dl>
      <div class.closing={@seconds <= 15}>
        <dt>"Bell in"</dt><dd id="clock">{words.clock(@seconds)}</dd>
      </div>
      <div><dt>"Purse"</dt><dd id="purse">"{@broker.coins}"</dd></div>
      <div>
        <dt id="goal" class.held={game.score.next_star == :needs_empty_barrow}>
          <span>{goal(game.score)}</span>
        </dt>
        <dd><StarRow earned={game.score.stars}/></dd>
      </div>
      <div class.laden={not @broker.has_no_turnips()}>
        <dt>"Barrow"</dt>
        <dd id="barrow">
          if @broker.has_no_turnips() { "empty" }
          for season in Season.all if @broker.turnips(season) > 0 {
            <Heap season={season} count={@broker.turnips(season)}/>
          }
        </dd>
      </div>
    </dl>
    if game.morning?.debt is some(debt) and debt > 0 {
      <p id="debt">"You owe " <b>{debt.with_noun("coin", "coins")}</b></p>
    }
    <Controls class="buttons">children()</Controls>
  </header>
}

view Heap(season: Season, count: Int) {
  <span class="heap">
    <svg viewBox="-24 -48 48 78" aria-hidden="true"><Turnip season={season}/></svg>
    "{count}"
    <span class="season">" {season.name}"</span>
  </span>
}

fn goal(score: Score) -> Text {
  match score.next_star {
    :needs_profit(target) => "{target - score.profit} to go"
    :needs_empty_barrow => "Empty the barrow"
    :all_earned => "Stars"
  }
}
