// The rules and the settings, which are shown from the front page and during a pause.
import widgets/dialog { Dialog }
import widgets/shortcuts { KeyCaps }
import ./guide { FingerCode }
import ./keys
import ./memory

// The children are the dialog's buttons.
pub view Handbook(title: Str, on.close, children: view(), ...dialog) {
  <Dialog class="handbook" aria-label={title} on.close={on.close()} ...>
    <header>
      <h2>{title}</h2>
      <div class="row">children()</div>
    </header>
    <div class="chart"><FingerCode/></div>
    <Rules/>
    <p class="keys">
      <span>"A trader’s initial ropes them in"</span>
      for command in keys.general key command.label {
        <span><KeyCaps keys={command.keys}/> " {command.label}"</span>
      }
    </p>
    <label>
      <input
        type="checkbox"
        role="switch"
        checked={memory.always_shows_numbers}
        on.change={memory.set_numbers(checked)}
      />
      "Write the numbers on the gloves, even on loud days"
    </label>
  </Dialog>
}

view Rules() {
  <ul>
    <li>
      <b>"Draw a loop."</b>
      " Drag through traders and back to the first, or tap them and shake on it. Each gets exactly"
      " what they signaled, and you keep the difference. Letting go makes the deal only if the"
      " turnips cancel out in every season. If your barrow would change, the loop stays drawn until"
      " you press “Shake on it”."
    </li>
    <li>
      <b>"Make it cancel out."</b>
      " Then the Exchange adds a bounty: 1 coin for two traders, 3 for three, 6 for four, 10 for"
      " five, and so on."
    </li>
    <li>
      <b>"Be quick."</b>
      " The bar under a trader is their patience. If one drops their hands or changes their price,"
      " nobody in the loop trades."
    </li>
    <li>
      <b>"Outrun the newsboy."</b>
      " Prices move only when a trader hears news, or sees a deal of their own or a neighbor’s."
      " Until he’s been all the way round, some are out of date."
    </li>
    <li>
      <b>"Swappers take no money."</b>
      " They give what’s on the left glove for what’s on the right, and so join one season to another."
    </li>
    <li>
      <b>"End with nothing."</b>
      " Spare turnips go in your barrow, and a later loop can use them. At the bell they’re carted to"
      " your house for a coin each, and hold you to one star."
    </li>
  </ul>
}
