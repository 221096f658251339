// Fingers in the Pit: a game of matching traders in a turnip market.
import ./front { Front }
import ./game
import ./trading { Trading }

view Page() {
  <main>
    match game.phase {
      :front => <Front/>
      :trading => <Trading/>
    }
  </main>
}
