// The note on which the broker is told a headline before it's news.
import ./game
import ./opinion { News }
import ./words

const seconds_left_at_tip = 20

// The tip that's in view while trading, if any is. Today's story breaks before tomorrow's is told.
pub view Whisper() {
  <div class="whisper" role="status">
    if game.current.round is none and game.current.foretold is some(news) {
      <Tip news={news} when="today"/>
    } else if game.current.seconds_left() <= seconds_left_at_tip
        and game.morning?.tip() is some(news) {
      <Tip news={news} when="tomorrow"/>
    }
  </div>
}

pub view Tip(news: News, when: Str) {
  <div class="tip">
    <p class="label">
      <b>"Your tip for {when}"</b> " " <span>"{words.price_move(news)}"</span>
    </p>
    <p class="foretold">{news.headline}</p>
  </div>
}
