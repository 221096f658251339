// The broker's ticket, which spells out the loop as it's drawn.
import ./cast
import ./controls { Controls }
import ./deal
import ./game
import ./words

pub view Ticket() {
  <section class="ticket" aria-label="Your ticket">
    <Controls class="top">
      <h2>"Your ticket"</h2>
      if not game.links.is_empty() {
        <button class="link" on.click={game.drop_rope()}>"Drop the rope"</button>
      }
    </Controls>
    if not game.links.is_empty() { <Lines/> }
    <p id="verdict" role="status">{verdict()}</p>
  </section>
}

view Lines() {
  live bounty = deal.bounty(game.links)

  <ul>
    for seat, signal in game.links key seat {
      <li class.stale={game.is_stale(seat)}>
        <span>"{cast.name(seat)} {signal.words()}"</span> " "
        <b>{words.signed(-signal.gain().coins)}</b>
      </li>
    }
    if @bounty > 0 {
      <li class="bounty">
        <span>"Bounty for {game.links.size} traders"</span> " " <b>{words.signed(@bounty)}</b>
      </li>
    }
    <li class="total">
      <span>"The difference"</span> " " <b>{words.signed(game.proceeds.coins)}</b>
    </li>
  </ul>
}

fn verdict() -> Text {
  // A trader who has gone matters more than whatever the last try came to.
  if game.notice != "" and game.refusal is not some(:changed(_)) { return game.notice }
  match game.refusal {
    none => words.barrow_change(game.proceeds)
    some(:nobody) => "Draw through some traders, or tap them one by one."
    some(reason) => words.refusal(reason, game.current.pit)
  }
}
