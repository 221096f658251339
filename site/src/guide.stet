// What teaches the game: the finger code, and the coaching for a lesson.
import ./day { Day }
import ./game
import ./hand { Hand }
import ./lesson
import ./rope
import ./screen

pub view FingerCode() {
  <section class="code" aria-label="The finger code">
    <p><b>"A finger is one. The thumb is five."</b></p>
    <ol>
      for number in 1..=9 {
        <li>
          <svg viewBox="-56 -82 94 92" role="img" aria-label="{number}">
            <Hand number={number} season={none} shows_number={true}/>
          </svg>
        </li>
      }
    </ol>
    <p>"A colored glove counts turnips. A white one is the price of each."</p>
  </section>
}

pub view Coach(today: Day) {
  <p class="coach">{coaching(today)} " " <i>"The clock waits for your first deal."</i></p>
}

fn coaching(today: Day) -> Str {
  if today == :monday {
    "Ida sells 3 spring turnips at 5 each, and Cora buys 3 at 7. Drag from Ida to Cora and back."
  } else {
    "Agnes takes Ida’s 4 autumn, and gives the 3 spring that Dudley wants. Loop all three."
  }
}

// A dotted line that shows where the lesson's loop goes.
pub view Tracing() {
  live seats = lesson.steps(game.current.today).map(step => screen.shape.seat(step.0))

  <path class="tracing" d={rope.route(@seats, none)}/>
}
