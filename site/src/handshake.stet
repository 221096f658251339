// The button in the middle of the pit, which shows what the loop is worth and closes it.
import ./game
import ./gesture
import ./goods { Season }
import ./screen
import ./words

type Outlook = clean | leftovers | refused

pub view Handshake() {
  live face = wording()

  <button
    class="plain handshake"
    data-outlook={outlook().name}
    aria-label="Shake on it"
    style.--clearing-width={screen.shape.clearing_width / screen.shape.width}
    style.--clearing-height={screen.shape.clearing_height / screen.shape.height}
    on.pointerdown={gesture.press_handshake()}
    on.click={gesture.click_handshake(event)}
  >
    <strong>{@face.0}</strong>
    <span>{@face.1}</span>
  </button>
}

fn outlook() -> Outlook {
  if game.refusal is not none { return :refused }
  if Season.all.any(season => game.proceeds.turnips(season) > 0) { :leftovers } else { :clean }
}

fn wording() -> (Text, Text) {
  match game.refusal {
    none => (words.signed(game.proceeds.coins), "Shake on it")
    some(:short_of_turnips(season, count)) => ("{count}", "{season.name} short")
    some(:short_of_coins(count)) =>
      ("{count}", if count == 1 { "coin short" } else { "coins short" })
    some(:changed(_) | :too_late | :nobody) => ("✕", "Too late")
  }
}
