// A gloved hand that shows a number. Its wrist is at (0, 0).
import ./colors
import ./goods { Season }
import ./signal { Digit, Fingers }

// The glove is the color of its season, or white for a price. A left hand is on the viewer's left.
pub view Hand(number: Digit, season: Season?, is_left: Bool = false, shows_number: Bool = false) {
  live fingers = Fingers.of(number)

  <g class="hand" fill={if season is some(it) { colors.of(it) } else { colors.price }}>
    <g transform="scale({if is_left { -1 } else { 1 }} 1)">
      for i, length in [33, 38, 35, 28] key i {
        is_up = i < @fingers.raised
        reach = if is_up { length } else { 5 }
        <rect
          class="finger"
          class.up={is_up}
          x={i * 11 - 22}
          y={-38 - reach}
          width="11"
          height={reach + 14}
          rx="5.5"
          transform="rotate({if is_up { i * 8 - 12 } else { 0 }} {i * 11 - 16} -32)"
        />
      }
      if @fingers.has_thumb {
        <rect
          class="thumb up"
          x="-22"
          y="-50"
          width="14"
          height="42"
          rx="7"
          transform="rotate(-52 -15 -12)"
        />
      }
      <path d="M-22 -35 H22 V-16 Q22 -2 11 0 H-11 Q-22 -2 -22 -16 Z" class="palm"/>
      <rect class="cuff" x="-15" y="-2" width="30" height="9" rx="3"/>
    </g>
    if shows_number {
      <text y="-9">"{number}"</text>
    } else {
      <path class="emblem" d={emblem(season)} transform="translate(0 -19)"/>
    }
  </g>
}

// A sprout, a leaf, a snowflake or a coin, so that no glove is known by its color alone.
table emblem(season: Season?) -> Str {
  some(:spring) => "M0 10 V0 M0 2 Q-11 2 -10 -7 Q0 -7 0 2 M0 0 Q0 -10 10 -9 Q11 0 0 0"
  some(:autumn) => "M-9 9 L3 -3 M-6 6 Q-11 -8 9 -9 Q8 11 -6 6"
  some(:winter) => "M0 -10 V10 M-9 -5 L9 5 M-9 5 L9 -5"
  none          => "M-9 0 a9 9 0 1 0 18 0 a9 9 0 1 0 -18 0 M-4 0 a4 4 0 1 0 8 0 a4 4 0 1 0 -8 0"
}
