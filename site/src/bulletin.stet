// The news as the player sees it: the headline, and the boy who carries it round.
import ./colors
import ./game
import ./newsboy { Round }
import ./screen
import ./words

pub view Gazette() {
  live round = game.current.round

  <section class="gazette" class.fresh={game.current.spreading() is not none} aria-label="The news">
    <h2>"The Daily Root"</h2>
    <div role="status">
      if @round is some(latest) {
        <p class="headline" key={latest.began_at}>{latest.news.headline}</p>
        <p class="effect">"Those who hear it mark {words.price_move(latest.news)}."</p>
      } else {
        <p class="headline">"All quiet in the fields"</p>
      }
    </div>
  </section>
}

pub view Newsboy(round: Round) {
  live at = screen.shape.between_seats(round.place(game.current.now)).scaled(0.5)

  <g class="newsboy" style.transform="translate({@at.x}px, {@at.y}px)" aria-hidden="true">
    <g class="body">
      <path class="leg" d="M0 14 V38 h8"/>
      <path class="leg other" d="M0 14 V38 h8"/>
      <path class="leg arm" d="M6 -4 L22 -22"/>
      <path fill="#c8402f" d="M-12 20 Q-14 -10 0 -10 Q14 -10 12 20 Z"/>
      <circle cy="-21" r="13" fill="#f2c9a6"/>
      <path fill="#55606e" d="M-17 -25 Q-17 -40 0 -39 Q17 -40 17 -25 Z"/>
      <path d="M-5 -21 v1 M5 -21 v1 M0 -15 v2" stroke-width="3.5"/>
      <g transform="translate(32 -42) rotate(10)">
        <rect x="-29" y="-19" width="58" height="38" fill="#fffdf6"/>
        <text y="-2">"NEWS"</text>
        <path d="M-21 5 H21 M-21 11 H10" stroke-width="2"/>
      </g>
    </g>
  </g>
}

// These two are shown over a trader who has just heard the news, or just seen a deal.
pub view Heard(round: Round) {
  <g class="mark heard" transform="translate(-38 -78)">
    <circle r="15" fill={colors.of(round.news.season)}/>
    <path
      transform="scale(1 {if round.news.shift > 0 { 1 } else { -1 }})"
      d="M0 -9 L8 1 H3 V8 H-3 V1 H-8 Z"
    />
  </g>
}

pub view Saw() {
  <g class="mark saw" transform="translate(38 -78)">
    <path d="M-16 0 Q0 -18 16 0 Q0 18 -16 0 Z" fill="#fffdf6"/>
    <circle r="4.5" fill="#24151c"/>
  </g>
}
