// A trader from the waist up, behind a board that says what they're shouting.
import ./cast { Regular }
import ./face { Face }
import ./hand { Hand }
import ./signal { Signal }

// `patience` is the share of their time that's left before their hands drop.
pub view Figure(
  regular: Regular,
  signal: Signal?,
  patience: F64 = 1.0,
  shows_numbers: Bool = true,
  is_pleased: Bool = false,
) {
  <g
    class="figure"
    class.idle={signal is none and not is_pleased}
    class.tiring={signal is not none and patience < 0.25}
    style.--offbeat="{Int(regular) * -137}ms"
  >
    if signal is some(shown) {
      <Arm regular={regular} signal={shown} is_left={true} shows_number={shows_numbers}/>
      <Arm regular={regular} signal={shown} is_left={false} shows_number={shows_numbers}/>
    }
    <path fill={regular.coat} d="M-44 50 Q-46 4 -14 -2 H14 Q46 4 44 50 Z"/>
    <path class="shirt" d="M-14 -2 L0 30 L14 -2 Z"/>
    <g transform="translate(0 -28)">
      <Face
        regular={regular}
        mood={if signal is not none { :shouting } else if is_pleased { :pleased } else { :idle }}
      />
    </g>
    if signal is some(shown) {
      <Board signal={shown} patience={patience}/>
    } else {
      <rect class="rail" x="-56" y="42" width="112" height="10" rx="4"/>
    }
    <text class="name" y={if signal is none { 72 } else { 106 }}>
      {regular.called}
    </text>
  </g>
}

view Arm(regular: Regular, signal: Signal, is_left: Bool, shows_number: Bool) {
  live side = if is_left { -1 } else { 1 }
  live shown = signal.hand(is_left)

  <g class="arm" class.left={is_left}>
    <path class="sleeve outline" d="M{@side * 30} 18 L{@side * 68} 30 L{@side * 78} 0"/>
    <path
      class="sleeve"
      stroke={regular.coat}
      d="M{@side * 30} 18 L{@side * 68} 30 L{@side * 78} 0"
    />
    <g transform="translate({@side * 78} -6)">
      // A new key plays the flourish again, which draws the eye to a changed price.
      <g class="flourish" key={@shown.0}>
        <Hand number={@shown.0} season={@shown.1} is_left={is_left} shows_number={shows_number}/>
      </g>
    </g>
  </g>
}

view Board(signal: Signal, patience: F64) {
  live shout = match signal {
    :buy(lot, _) => ("BUY", "{lot.season.name}")
    :sell(lot, _) => ("SELL", "{lot.season.name}")
    :swap(gives, wants) => ("SWAP", "gives {gives.season.name} for {wants.season.name}")
  }

  <g class="board" data-shout={@shout.0}>
    <rect x="-92" y="34" width="184" height="54" rx="7"/>
    <text class="verb" y="57">{@shout.0}</text>
    <text class="what" y="74">{@shout.1}</text>
    <rect
      class="patience"
      x="-85"
      y="79"
      width={(170.0 * patience).to_fixed(1)}
      height="4.5"
      rx="2"
    />
  </g>
}
