// Fingers in the Pit: a game of matching traders in a turnip market.
import ./front { Front }
import ./game
import ./home { Home }
import ./keys
import ./trading { Trading }

view Page() {
  <main class="light" on.keydown={keys.press(event)}>
    match game.phase {
      :front => <Front/>
      :trading | :paused | :bell => <Trading/>
      :home => <Home/>
    }
  </main>
}
