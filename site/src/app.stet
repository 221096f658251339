// Fingers in the Pit: a game of matching traders in a turnip market.
import ./front { Front }
import ./game
import ./home { Home }
import ./keys
import ./trading { Trading }

view Page() {
  <main on.keydown={keys.press(event)}>
    match game.phase {
      :front => <Front/>
      :trading | :bell => <Trading/>
      :home => <Home/>
    }
  </main>
}
