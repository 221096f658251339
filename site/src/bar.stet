// The figures along the top of the trading screen.
import ./day { Day }
import ./floor { Turnip }
import ./game
import ./goods { Goods, Season }
import ./keys
import ./reckoning
import ./stars { StarRow }
import ./words

pub view Bar(children: view()) {
  live opening = game.current.pit.opening
  live broker = game.current.pit.broker
  live is_held = reckoning.is_held_to_one_star(game.current.today, @opening, @broker)
  live seconds = game.current.seconds_left()

  <header class="bar">
    <h1>{game.current.today.title}</h1>
    <dl>
      <div class.closing={@seconds <= 15}>
        <dt>"Bell in"</dt><dd id="clock">{words.clock(@seconds)}</dd>
      </div>
      <div><dt>"Purse"</dt><dd id="purse">"{@broker.coins}"</dd></div>
      <div>
        <dt id="goal" class.held={@is_held}>
          <span>{goal(game.current.today, @opening, @broker)}</span>
        </dt>
        <dd><StarRow earned={reckoning.stars(game.current.today, @opening, @broker)}/></dd>
      </div>
      <div class.laden={not @broker.has_no_turnips()}>
        <dt>"Barrow"</dt>
        <dd id="barrow">
          if @broker.has_no_turnips() { "empty" }
          for season in Season.all if @broker.turnips(season) > 0 {
            <Heap season={season} count={@broker.turnips(season)}/>
          }
        </dd>
      </div>
    </dl>
    if game.morning?.debt is some(debt) and debt > 0 {
      <p id="debt">"You owe " <b>{debt.with_noun("coin", "coins")}</b></p>
    }
    <div class="buttons" on.keydown={keys.keep_enter(event)} on.mousedown={keys.pass_focus(event)}>
      children()
    </div>
  </header>
}

view Heap(season: Season, count: Int) {
  <span class="heap">
    <svg viewBox="-24 -48 48 78" aria-hidden="true"><Turnip season={season}/></svg>
    "{count}"
    <span class="season">" {season.name}"</span>
  </span>
}

fn goal(today: Day, opening: Goods, broker: Goods) -> Text {
  if reckoning.is_held_to_one_star(today, opening, broker) { return "Empty the barrow" }
  profit = reckoning.profit(opening, broker)
  target = reckoning.targets(today).first_where(it => it > profit) else return "Stars"
  "{target - profit} to go"
}
