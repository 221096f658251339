// The rules and the settings, which are shown from the front page and during a pause.
import widgets/dialog { Dialog }
import widgets/shortcuts { KeyCaps }
import ./guide { FingerCode }
import ./keys
import ./memory

// The children are the dialog's buttons.
pub view Handbook(title: Str, on.close, children: view(), ...dialog) {
  <Dialog class="handbook" aria-label={title} on.close={on.close()} ...>
    <header>
      <h2>{title}</h2>
      <div class="row">children()</div>
    </header>
    <div class="chart"><FingerCode/></div>
    <Rules/>
    <p class="keys">
      <span>"A trader’s initial ropes them in"</span>
      for command in keys.general key command.label {
        <span><KeyCaps keys={command.keys}/> " {command.label}"</span>
      }
    </p>
    <label>
      <input
        type="checkbox"
        role="switch"
        checked={memory.always_shows_numbers}
        on.change={memory.set_numbers(checked)}
      />
      "Write the numbers on the gloves, even on loud days"
    </label>
    <WeekRules/>
  </Dialog>
}

view Rules() {
  <ul>
    <li>
      <b>"Draw a loop."</b>
      " Drag through traders and back to the first, or tap them and shake on it. Each gets exactly"
      " what they signaled, and you keep the difference. Letting go makes the deal only if the"
      " turnips cancel out in every season. If your barrow would change, the loop stays drawn until"
      " you press “Shake on it”."
    </li>
    <li>
      <b>"Make it cancel out."</b>
      " Then the Exchange adds a bounty: 1 coin for two traders, 3 for three, 6 for four, 10 for"
      " five, and so on."
    </li>
    <li>
      <b>"Be quick."</b>
      " The bar under a trader is their patience. If one drops their hands or changes their price,"
      " nobody in the loop trades."
    </li>
    <li>
      <b>"Outrun the newsboy."</b>
      " Prices move only when a trader hears news, or sees a deal of their own or a neighbor’s."
      " Until he’s been all the way round, some are out of date."
    </li>
    <li>
      <b>"Swappers take no money."</b>
      " They give what’s on the left glove for what’s on the right, and so join one season to another."
    </li>
    <li>
      <b>"End with nothing."</b>
      " Spare turnips go in your barrow, and a later loop can use them. At the bell they’re carted to"
      " your house for a coin each, and hold you to one star."
    </li>
    <li>
      <b>"Leave when you like."</b>
      " Once any lesson is done, “Go home early” in the pause rings the bell at once. A loop that’s"
      " still drawn is dropped, and the day counts like any other, at no extra cost. “Give up the day”"
      " loses it instead."
    </li>
  </ul>
}

view WeekRules() {
  <h3>"A whole week"</h3>
  <dl>
    <div>
      <dt>"Monday to Friday, each day once."</dt>
      <dd>
        "Monday opens with 20 coins and an empty barrow. Single days never change a week, and a"
        " week’s days never change their bests."
      </dd>
    </div>
    <div>
      <dt>"Pay the carter."</dt>
      <dd>
        "Every evening he delivers your whole barrow at a coin a turnip, even those he’s carried"
        " before. He takes that, and anything you owe, from your purse. What it can’t cover stays"
        " owed, without interest, until the next bell."
      </dd>
    </div>
    <div>
      <dt>"Live with your turnips."</dt>
      <dd>
        "Supper then uses up one of each season that was delivered. The next day opens with the"
        " coins and turnips that remain, and the traders start afresh."
      </dd>
    </div>
    <div>
      <dt>"Use your tip."</dt>
      <dd>
        "At 0:20, from Monday to Thursday, you’re told tomorrow’s first headline, about a season"
        " that’s traded today. If you leave sooner, you’re told that evening. It always comes true,"
        " and no trader knows until the newsboy gets there."
      </dd>
    </div>
    <div>
      <dt>"Count your profit."</dt>
      <dd>
        "A day’s profit is your purse at the bell, less that morning’s purse, less that evening’s"
        " carting, paid or not. An old debt doesn’t count again. Profits of 310, 620 and 930 earn the"
        " week’s stars, but any turnip at Friday’s bell holds the week to one."
      </dd>
    </div>
    <div>
      <dt>"Come back to it."</dt>
      <dd>
        "The browser keeps your week, and a day counts as its bell rings, unless another tab has"
        " counted it or started over. Reloading or giving up goes back to that morning."
      </dd>
    </div>
  </dl>
}
